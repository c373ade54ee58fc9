// The box that a survey is typed, pasted or dropped into.
import uploads
import ./survey_preview { SurveyPreview }
import ../drafting

const hint =
  "Name, Favorite fruit, Left or right handed?\nAda, Mango, Left\nBo, Apple, Right\nCy, , Right"

// Why a file or a question couldn't be opened.
var notice: Text? = none

pub fn show_notice(why: Text?) { @notice = why }

action open_file(file: File) {
  restart if running

  found = await Files.read_text(file)
  @notice = if found is none {
    "That file isn't plain text. Save it as CSV UTF-8, or copy its cells and paste them here."
  } else {
    none
  }

  drafting.replace_text(found else return)
}

fn retype(text: Str) {
  @notice = none
  drafting.replace_text(text)
}

pub view SurveyEditor(on.done, on.close) {
  <form on.submit={on.done()}>
    <h2>"Your survey"</h2>
    <p class="muted">
      "Copy the cells from a spreadsheet, with the questions in the first row and a row for each person. "
      "A column called Name gives the marchers their names. Nothing leaves this browser."
    </p>
    <uploads.DropZone on.files={for file in value { open_file(file) }}>
      <textarea
        aria-label="Survey results"
        autofocus
        spellcheck="false"
        wrap="off"
        placeholder={hint}
        value={drafting.text}
        on.input={retype(value)}
      ></textarea>
    </uploads.DropZone>
    <SurveyPreview notice={@notice}/>
    <footer>
      <uploads.FileButton
        accept=".csv,.tsv,.txt"
        multiple={false}
        on.files={for file in value { open_file(file) }}
      >
        "Open a CSV file"
      </uploads.FileButton>
      <button type="button" class="ghost end" on.click={on.close()}>"Close"</button>
      <button class="primary" disabled={not drafting.is_ready}>"Take the field"</button>
    </footer>
  </form>
}
