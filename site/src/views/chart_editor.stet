// The choices for the chart that's on the field.
import ./survey_form
import ../director
import ../rules/chart { Chart, Shape }

pub view ChartEditor() {
  <section class="panel">
    <h2>"On the field"</h2>
    if director.running.current_act() is some(act) {
      <Choices edited={act.chart}/>
    } else {
      <p class="muted">"Choose a chart from the show to change its question or its shape."</p>
    }
  </section>
}

view Choices(edited: Chart) {
  <div class="segmented" role="group" aria-label="Shape">
    for shape in Shape.all {
      reshaped = edited.with_shape(shape, director.asked)
      <button
        aria-pressed={edited.shape() == shape}
        disabled={not reshaped.suits(director.asked)}
        on.click={director.change_chart(reshaped)}
      >
        {shape.label}
      </button>
    }
  </div>
  for slot, question in edited.questions() key slot {
    <div class="question">
      <label>
        if slot == 0 { "Question" } else { "Crossed with" }
        <select
          value={question}
          on.change={director.change_chart(edited.with_question(slot, value))}
        >
          for i, choice in director.asked.questions key i {
            <option value={i}>{choice.title}</option>
          }
        </select>
      </label>
      if not director.is_example {
        <button
          aria-label="Regroup the answers to {director.asked.questions[question].title}"
          on.click={survey_form.regroup(question)}
        >
          "Regroup"
        </button>
      }
    </div>
  }
}
