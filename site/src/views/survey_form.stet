// The dialog that a survey is pasted into.
import icons { Icon }
import uploads
import widgets/dialog
import ./regroup_panel { RegroupPanel }
import ../director
import ../rules/columns { Column }
import ../rules/draft { Draft }
import ../rules/losses { Losses }
import ../rules/pairing { Pairing }
import ../rules/question { Question }
import ../rules/regrouping
import ../rules/sheets { Sheets }
import ../rules/survey { Origin, Survey }

const hint =
  "Name, Favorite fruit, Left or right handed?\nAda, Mango, Left\nBo, Apple, Right\nCy, , Right"

type Reading<T> = nothing | problem(Text) | ready(T)

var is_open = false

// These outlast the dialog, so that a stray click outside doesn't lose what's been typed.
var text = ""
var drafted = Draft()
var unedited = ""

// Why a file or a question couldn't be opened.
var notice: Text? = none

// The position of the column that's being regrouped.
var opened: Size? = none

live source = split(@text)

live offered: List<Column> = if @source is :ready(pasted) {
  columns.questions_in(pasted)
} else {
  []
}

live paired = Pairing(director.asked, @offered)
live regroupings = @drafted.regroupings(@paired)

live reading: Reading<Survey> = match @source {
  :nothing => :nothing
  :problem(advice) => :problem(advice)
  :ready(pasted) => read(pasted, @regroupings)
}

live at_stake = if @reading is :ready(next) {
  losses.find(@paired, director.running.charts(), @drafted, next, director.is_example)
} else {
  Losses {}
}

// Another tab's survey doesn't replace what's been typed here, but forgetting one erases that too.
task follow_the_survey {
  restart on director.pasted

  if director.pasted.is_empty() { @drafted = Draft() }
  if @text == @unedited or director.pasted.is_empty() { replace_text(director.pasted) }
  @unedited = director.pasted
}

fn replace_text(next: Str) {
  @text = next
  @opened = none
}

fn split(typed: Str) -> Reading<Sheets> {
  if typed.is_blank() { return :nothing }
  Reading.ready(sheets.read(typed)) catch problem { Reading.problem(problem.advice()) }
}

fn read(pasted: Sheets, by_column: [regrouping.Regrouping]) -> Reading<Survey> {
  Reading.ready(survey.from_sheets(pasted, by_column)) catch problem {
    Reading.problem(problem.advice())
  }
}

action open_file(file: File) {
  restart if running

  found = await Files.read_text(file)
  @notice = if found is none {
    "That file isn't plain text. Save it as CSV UTF-8, or copy its cells and paste them here."
  } else {
    none
  }

  replace_text(found else return)
}

// Opens Regroup for one of the questions on the field, or for the one that it's a choice of. The
// draft may have been edited since.
pub fn regroup(question: Size) {
  @is_open = true
  @opened = @paired.column_of(question)
  if @opened is none {
    @notice =
      "“{director.asked.questions[question].title}” can't be found in the text as you've edited it."
  }
}

fn close() {
  @is_open = false
  @opened = none
  @notice = none
}

fn go_back() {
  position = @opened else return close()
  @opened = none
  Window.focus("regroup-{position}")
}

fn submit() {
  if @reading is not :ready(_) { return }
  director.load(@text, @regroupings) catch _ { panic("it has just been read") }
  @drafted = Draft()
  close()
}

action forget() {
  skip if running

  detail =
    "Its answers and charts will be erased from this browser, and the example will come back."
  if await dialog.confirm(
    "Forget your survey?",
    detail: detail,
    accept: "Forget the survey",
    is_destructive: true,
  ) {
    director.forget_survey()
  }
}

pub view SurveyForm() {
  <button on.click={@is_open = true}>
    <Icon name={icons.clipboard_paste}/>
    if director.is_example { "Paste your survey" } else { "Edit your survey" }
  </button>
  if not director.pasted.is_empty() {
    <button class="ghost" on.click={forget()}>"Forget it"</button>
  }
  <dialog.ConfirmDialog/>
  if @is_open {
    <dialog.Dialog
      class={if @opened is none { "roomy" } else { "roomiest" }}
      aria-label="Your survey"
      on.close={go_back()}
    >
      if @offered.first_where(it => it.position == @opened) is some(column) {
        <Regrouper column={column} key={column.position}/>
      } else {
        <Editor/>
      }
    </dialog.Dialog>
  }
}

view Editor() {
  <form on.submit={submit()}>
    <h2>"Your survey"</h2>
    <p class="muted">
      "Copy the cells from a spreadsheet, with the questions in the first row and a row for each person. "
      "A column called Name gives the marchers their names. Nothing leaves this browser."
    </p>
    <uploads.DropZone on.files={for file in value { open_file(file) }}>
      <textarea
        aria-label="Survey results"
        autofocus
        spellcheck="false"
        wrap="off"
        placeholder={hint}
        value={edit @text}
        on.input={@notice = none}
      ></textarea>
    </uploads.DropZone>
    <Preview/>
    <footer>
      <uploads.FileButton
        accept=".csv,.tsv,.txt"
        multiple={false}
        on.files={for file in value { open_file(file) }}
      >
        "Open a CSV file"
      </uploads.FileButton>
      <button type="button" class="ghost end" on.click={close()}>"Close"</button>
      <button class="primary" disabled={@reading is not :ready(_)}>"Take the field"</button>
    </footer>
  </form>
}

view Regrouper(column: Column) {
  live asked = Question(column.title, column.cells, regrouping.at(@regroupings, column.position))

  <div class="regrouper">
    <header class="row">
      <h2>"Regroup “{column.title}”"</h2>
      <button class="ghost end" autofocus on.click={go_back()}>"Back to the survey"</button>
      <button class="primary" disabled={@reading is not :ready(_)} on.click={submit()}>
        "Take the field"
      </button>
    </header>
    <div class="fit" role="status">
      count = @asked.labels().size
      <p class.warning={count > survey.most_answers}>
        "It has {count.with_noun("group", "groups")}, and the field has room for {survey.most_answers}."
      </p>
      for i, warning in @at_stake.warnings() key i { <p class="warning">{warning}</p> }
    </div>
    <RegroupPanel asked={@asked} on.regroup={@drafted.regroup(@paired, column.position, value)}/>
  </div>
}

view Preview() {
  <div class="preview" role="status">
    if @notice is some(why) { <p class="warning">{why}</p> }
    match @reading {
      :nothing => <p class="muted">"What the band makes of it will show here."</p>
      :problem(advice) => <p class="warning">{advice}</p>
      :ready(found) => {
        <strong>{found.summary()}</strong>
        for i, warning in @at_stake.warnings(notes: found.notes) key i {
          <p class="warning">{warning}</p>
        }
      }
    }
    <ul>
      for column in @offered {
        <li>
          <span class="question">
            "{column.title} " <span class="muted">{answers_in(column)}</span>
          </span>
          <button
            type="button"
            class="small"
            id="regroup-{column.position}"
            aria-label="Regroup {column.title}"
            on.click={@opened = column.position}
          >
            "Regroup"
          </button>
        </li>
        for i, asked in choices_in(column) key i {
          <li class="choice">
            <span class="question">
              "{asked.title} " <span class="muted">{groups_in(asked)}</span>
            </span>
          </li>
        }
      }
    </ul>
  </div>
}

fn answers_in(column: Column) -> Text {
  if @reading is :ready(found)
      and found.origins.find(Origin { position: column.position }) is some(i) {
    groups_in(found.questions[i])
  } else {
    "Too many answers to chart"
  }
}

fn groups_in(asked: Question) -> Text { asked.answers.map(answer => answer.label()).join(" · ") }

fn choices_in(column: Column) -> List<Question> {
  :ready(found) = @reading else return []
  List
    .filled_by(found.origins.size, i => i)
    .filter(
      i => found.origins[i].position == column.position and found.origins[i].choice is not none
    )
    .map(i => found.questions[i])
}
