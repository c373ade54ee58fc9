// The dialog that a survey is pasted into.
import icons { Icon }
import uploads
import widgets/dialog
import ../director
import ../rules/survey { Survey }

const hint =
  "Name, Favorite fruit, Left or right handed?\nAda, Mango, Left\nBo, Apple, Right\nCy, , Right"

type Reading = nothing | problem(Text) | ready(Survey)

var is_open = false

// This outlasts the dialog, so that a stray click outside doesn't lose what's been typed.
var draft = ""
var unedited = ""
var is_file_unreadable = false

live reading = read(@draft)

// Another tab's survey doesn't replace what's been typed here, but forgetting one erases that too.
task follow_the_survey {
  restart on director.pasted

  if @draft == @unedited or director.pasted.is_empty() { @draft = director.pasted }
  @unedited = director.pasted
}

fn read(text: Str) -> Reading {
  if text.is_blank() { return :nothing }
  Reading.ready(survey.read(text)) catch problem { Reading.problem(problem.advice()) }
}

action open_file(file: File) {
  restart if running

  text = await Files.read_text(file)
  @is_file_unreadable = text is none
  @draft = text else return
}

fn close() {
  @is_open = false
  @is_file_unreadable = false
}

fn submit() {
  if @reading is not :ready(_) { return }
  director.load(@draft) catch _ { panic("it has just been read") }
  close()
}

action forget() {
  skip if running

  detail =
    "Its answers and charts will be erased from this browser, and the example will come back."
  if await dialog.confirm(
    "Forget your survey?",
    detail: detail,
    accept: "Forget the survey",
    is_destructive: true,
  ) {
    director.forget_survey()
  }
}

pub view SurveyForm() {
  <button on.click={@is_open = true}>
    <Icon name={icons.clipboard_paste}/>
    if director.is_example { "Paste your survey" } else { "Edit your survey" }
  </button>
  if not director.pasted.is_empty() {
    <button class="ghost" on.click={forget()}>"Forget it"</button>
  }
  <dialog.ConfirmDialog/>
  if @is_open {
    <dialog.Dialog class="roomy" aria-label="Your survey" on.close={close()}>
      <form on.submit={submit()}>
        <h2>"Your survey"</h2>
        <p class="muted">
          "Copy the cells from a spreadsheet, with the questions in the first row and a row for each person. "
          "A column called Name gives the marchers their names. Nothing leaves this browser."
        </p>
        <uploads.DropZone on.files={for file in value { open_file(file) }}>
          <textarea
            aria-label="Survey results"
            autofocus
            spellcheck="false"
            wrap="off"
            placeholder={hint}
            value={edit @draft}
            on.input={@is_file_unreadable = false}
          ></textarea>
        </uploads.DropZone>
        <Preview/>
        <footer>
          <uploads.FileButton
            accept=".csv,.tsv,.txt"
            multiple={false}
            on.files={for file in value { open_file(file) }}
          >
            "Open a CSV file"
          </uploads.FileButton>
          <button type="button" class="ghost end" on.click={close()}>"Close"</button>
          <button class="primary" disabled={@reading is not :ready(_)}>"Take the field"</button>
        </footer>
      </form>
    </dialog.Dialog>
  }
}

view Preview() {
  <div class="preview" role="status">
    if @is_file_unreadable {
      <p class="warning">
        "That file isn't plain text. Save it as CSV UTF-8, or copy its cells and paste them here."
      </p>
    }
    match @reading {
      :nothing => <p class="muted">"What the band makes of it will show here."</p>
      :problem(advice) => <p class="warning">{advice}</p>
      :ready(found) => {
        <strong>{found.summary()}</strong>
        for i, note in found.notes key i { <p class="warning">{note}</p> }
        <ul>
          for i, question in found.questions key i {
            <li>
              "{question.title} "
              <span class="muted">
                {question.answers.map(answer => answer.label()).join(" · ")}
              </span>
            </li>
          }
        </ul>
      }
    }
  </div>
}
