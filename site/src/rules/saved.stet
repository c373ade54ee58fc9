// What the browser keeps between visits.
import json { Json }
import ./chart { Chart }
import ./regrouping { Regrouping }
import ./show { Show }
import ./splitting
import ./survey

const example: Str = embed "example.csv"

// With no `pasted` text, the survey is the example. With no `charts`, some are suggested. The
// charts number the questions that fit, but `regroupings` goes by the text's columns.
//
// An older page cut a lone heading such as "Over $1,000?" at its comma. What it saved lacks the
// last field, which is how it's known.
pub type Saved {
  pasted: Text = "",
  charts: List<Chart>? = none,
  regroupings: List<Regrouping> = [],
  is_from_newer_page: Bool = false,
}

pub Saved is Json { is_from_newer_page as "spares_numbers" }

pub fn Saved.nothing() -> Saved { Saved {} }

// `pasted` is the text that the show's survey was read from.
pub fn Saved.new(pasted: Str, running: Show) -> Saved {
  claim result.pasted == pasted and result.is_from_newer_page
  claim result.charts == running.charts() and result.regroupings == running.asked.regroupings

  Saved {
    pasted,
    charts: running.charts(),
    regroupings: running.asked.regroupings,
    is_from_newer_page: true,
  }
}

// `running` is none if the text can't be read, as when it's been changed outside the page.
pub data Restored { pasted: Text, running: Show? }

pub fn Saved.restore(self) -> Restored {
  // The text comes back as it was, though an older page's may have a line put above it.
  claim result.pasted == @pasted
    or (not @is_from_newer_page and result.pasted == "sep=,\n{@pasted}")

  claim if result.running is some(found) and not result.pasted.is_empty() {
    found.asked == survey.read(result.pasted, @regroupings)
  }

  claim if not result.pasted.is_empty() and survey.read(result.pasted, @regroupings) returns _ {
    result.running is not none
  }

  claim if result.running is some(found) and @charts is some(chosen) {
    every wanted in chosen {
      if wanted.suits(found.asked) { found.charts().has(wanted) }
    }
  }

  pasted = if @is_from_newer_page { @pasted } else { split_as_it_was(@pasted) }
  text = if pasted.is_empty() { example } else { pasted }
  asked = survey.read(text, @regroupings) catch _ { return Restored { pasted, running: none } }
  Restored { pasted, running: Show(asked, @charts else show.suggest(asked)) }
}

// A show opens on the questions that it was saved with. So text that an older page split, and this
// one wouldn't, gets a first line that names its separator.
fn split_as_it_was(pasted: Str) -> Text {
  if splitting.form_of(pasted) is :lone_column_by_a_number { "sep=,\n{pasted}" } else { pasted }
}

pub fn example_show() -> Show {
  Saved.nothing().restore().running else panic("the example can be read")
}
