// The state of the survey that's in the form, and what it would make if it took the field.
import ./director
import ./rules/columns { Column }
import ./rules/draft { Draft }
import ./rules/losses { Losses }
import ./rules/pairing { Pairing }
import ./rules/regrouping { Regrouping }
import ./rules/sheets { Sheets }
import ./rules/survey { Survey }

pub type Reading<T> = nothing | problem(Text) | ready(T)

// These outlast the dialog, so that a stray click outside doesn't lose what's been typed.
pub var text = ""
var drafted = Draft()
var unedited = ""

// The position of the column that's being regrouped.
pub var opened: Size? = none

live source = split(@text)

pub live offered: List<Column> = if @source is :ready(pasted) {
  columns.questions_in(pasted)
} else {
  []
}

pub live paired = Pairing(director.asked, @offered)
pub live regroupings = @drafted.regroupings(@paired)

pub live reading: Reading<Survey> = match @source {
  :nothing => :nothing
  :problem(advice) => :problem(advice)
  :ready(pasted) => read(pasted, @regroupings)
}

pub live is_ready = @reading is :ready(_)

pub live at_stake = if @reading is :ready(next) {
  losses.find(@paired, director.running.charts(), @drafted, next, director.is_example)
} else {
  Losses {}
}

// Another tab's survey doesn't replace what's been typed here, but forgetting one erases that too.
task follow_the_survey {
  restart on director.pasted

  if director.pasted.is_empty() { @drafted = Draft() }
  if @text == @unedited or director.pasted.is_empty() { replace_text(director.pasted) }
  @unedited = director.pasted
}

// The new text may have other columns, so none is left open.
pub fn replace_text(next: Str) {
  @text = next
  @opened = none
}

pub fn open_column(position: Size?) { @opened = position }

pub fn regroup(position: Size, regrouped: Regrouping) {
  @drafted.regroup(@paired, position, regrouped)
}

// This is only for a survey that `is_ready`.
pub fn take_the_field() {
  director.load(@text, @regroupings) catch _ { panic("it has just been read") }
  @drafted = Draft()
}

fn split(typed: Str) -> Reading<Sheets> {
  if typed.is_blank() { return :nothing }
  Reading.ready(sheets.read(typed)) catch problem { Reading.problem(problem.advice()) }
}

fn read(pasted: Sheets, by_column: [Regrouping]) -> Reading<Survey> {
  Reading.ready(survey.from_sheets(pasted, by_column)) catch problem {
    Reading.problem(problem.advice())
  }
}
