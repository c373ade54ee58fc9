// What the browser keeps between visits.
import json { Json }
import ./chart { Chart }
import ./regrouping { Regrouping }
import ./show { Show }
import ./splitting
import ./survey

const example: Str = embed "example.csv"

// With no `pasted` text, the survey is the example. With no `charts`, some are suggested. The
// charts number the questions that fit, but `regroupings` goes by the text's columns.
// `spares_numbers` is false if it was saved when a heading was cut at a comma between two digits.
pub data Saved {
  pasted: Text = "",
  charts: List<Chart>? = none,
  regroupings: List<Regrouping> = [],
  spares_numbers: Bool = false,
}

pub Saved is Json

// A show opens on the questions that it was saved with. So text that was split then, and wouldn't
// be now, gets a first line that names its separator.
pub fn Saved.updated(self) -> Saved {
  needs_separator = not @spares_numbers and splitting.is_spared_by_a_number(@pasted)
  pasted = if needs_separator { "sep=,\n{@pasted}" } else { @pasted }
  Saved { ..self, pasted, spares_numbers: true }
}

// It's none if the text can't be read, as when it's been changed outside the page.
pub fn Saved.restore(self) -> Show? {
  claim if result is some(found) and not @pasted.is_empty() {
    found.asked == survey.read(@pasted, @regroupings)
  }

  claim if not @pasted.is_empty() and survey.read(@pasted, @regroupings) returns _ {
    result is not none
  }

  claim if result is some(found) and @charts is some(chosen) {
    every wanted in chosen {
      if wanted.suits(found.asked) { found.charts().has(wanted) }
    }
  }

  text = if @pasted.is_empty() { example } else { @pasted }
  asked = survey.read(text, @regroupings) catch _ { return none }
  Show(asked, @charts else show.suggest(asked))
}

pub fn example_show() -> Show { Saved {}.restore() else panic("the example can be read") }
