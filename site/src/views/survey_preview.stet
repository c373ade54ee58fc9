// What the band makes of the form's text: its warnings, and the groups of each question.
import ../drafting
import ../rules/columns { Column }
import ../rules/question { Question }
import ../rules/survey { Origin }

pub view SurveyPreview(notice: Text?) {
  <div class="preview" role="status">
    if notice is some(why) { <p class="warning">{why}</p> }
    match drafting.reading {
      :nothing => <p class="muted">"What the band makes of it will show here."</p>
      :problem(advice) => <p class="warning">{advice}</p>
      :ready(found) => {
        <strong>{found.summary()}</strong>
        for i, warning in drafting.at_stake.warnings(notes: found.notes) key i {
          <p class="warning">{warning}</p>
        }
      }
    }
    <ul>
      for column in drafting.offered {
        <li>
          <span class="question">
            "{column.title} " <span class="muted">{answers_in(column)}</span>
          </span>
          <button
            type="button"
            class="small"
            id="regroup-{column.position}"
            aria-label="Regroup {column.title}"
            on.click={drafting.open_column(column.position)}
          >
            "Regroup"
          </button>
        </li>
        for i, asked in choices_in(column) key i {
          <li class="choice">
            <span class="question">
              "{asked.title} " <span class="muted">{groups_in(asked)}</span>
            </span>
          </li>
        }
      }
    </ul>
  </div>
}

fn answers_in(column: Column) -> Text {
  if drafting.reading is :ready(found)
      and found.origins.find(Origin { position: column.position }) is some(i) {
    groups_in(found.questions[i])
  } else {
    "Too many answers to chart"
  }
}

fn groups_in(asked: Question) -> Text { asked.answers.map(answer => answer.label()).join(" · ") }

fn choices_in(column: Column) -> List<Question> {
  :ready(found) = drafting.reading else return []
  List
    .filled_by(found.origins.size, i => i)
    .filter(
      i => found.origins[i].position == column.position and found.origins[i].choice is not none
    )
    .map(i => found.questions[i])
}
