// The dialog that a survey is pasted into and regrouped in, and the buttons that open it.
import icons { Icon }
import widgets/dialog
import ./regroup_screen { RegroupScreen }
import ./survey_editor { SurveyEditor }
import ../director
import ../drafting

var is_open = false

// Opens Regroup for one of the questions on the field, or for the one that it's a choice of. The
// draft may have been edited since.
pub fn regroup(question: Size) {
  @is_open = true
  drafting.open_column(drafting.paired.column_of(question))
  if drafting.opened is none {
    title = director.asked.questions[question].title
    survey_editor.show_notice("“{title}” can't be found in the text as you've edited it.")
  }
}

fn close() {
  @is_open = false
  drafting.open_column(none)
  survey_editor.show_notice(none)
}

fn go_back() {
  position = drafting.opened else return close()
  drafting.open_column(none)
  Window.focus("regroup-{position}")
}

fn submit() {
  if not drafting.is_ready { return }
  drafting.take_the_field()
  close()
}

action forget() {
  skip if running

  detail =
    "Its answers and charts will be erased from this browser, and the example will come back."
  if await dialog.confirm(
    "Forget your survey?",
    detail: detail,
    accept: "Forget the survey",
    is_destructive: true,
  ) {
    director.forget_survey()
  }
}

pub view SurveyForm() {
  <button on.click={@is_open = true}>
    <Icon name={icons.clipboard_paste}/>
    if director.is_example { "Paste your survey" } else { "Edit your survey" }
  </button>
  if not director.pasted.is_empty() {
    <button class="ghost" on.click={forget()}>"Forget it"</button>
  }
  <dialog.ConfirmDialog/>
  if @is_open {
    <dialog.Dialog
      class={if drafting.opened is none { "roomy" } else { "roomiest" }}
      aria-label="Your survey"
      on.close={go_back()}
    >
      if drafting.offered.first_where(it => it.position == drafting.opened) is some(column) {
        <RegroupScreen
          column={column}
          key={column.position}
          on.done={submit()}
          on.back={go_back()}
        />
      } else {
        <SurveyEditor on.done={submit()} on.close={close()}/>
      }
    </dialog.Dialog>
  }
}
