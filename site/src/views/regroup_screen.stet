// What the form shows while a question is being regrouped.
import ./regroup_panel { RegroupPanel }
import ../drafting
import ../rules/columns { Column }
import ../rules/question { Question }
import ../rules/regrouping
import ../rules/survey

pub view RegroupScreen(column: Column, on.done, on.back) {
  live asked =
    Question(column.title, column.cells, regrouping.at(drafting.regroupings, column.position))

  <div class="regrouper">
    <header class="row">
      <h2>"Regroup “{column.title}”"</h2>
      <button class="ghost end" autofocus on.click={on.back()}>"Back to the survey"</button>
      <button class="primary" disabled={not drafting.is_ready} on.click={on.done()}>
        "Take the field"
      </button>
    </header>
    <div class="fit" role="status">
      count = @asked.labels().size
      <p class.warning={count > survey.most_answers}>
        "It has {count.with_noun("group", "groups")}, and the field has room for {survey.most_answers}."
      </p>
      for i, warning in drafting.at_stake.warnings() key i { <p class="warning">{warning}</p> }
    </div>
    <RegroupPanel asked={@asked} on.regroup={drafting.regroup(column.position, value)}/>
  </div>
}
