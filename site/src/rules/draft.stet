// The regrouping that's been done in the form, until it takes the field.
import ./columns { Column }
import ./regrouping { Regrouping }
import ./survey { Survey }

// `chosen` goes by the positions of the columns in `among`.
data Version { among: List<Column>, chosen: Map<Size, Regrouping> }

// Each regrouping is kept with the version of the text that it was chosen for, and follows its
// question from there. So nothing is lost while the text is half edited.
pub type Draft { versions: List<Version> }

pub fn Draft.new() -> Draft { Draft { versions: [] } }

pub fn Draft.choose(edit self, among: [Column], position: Size, regrouped: Regrouping) {
  if @versions.last()?.among != among { @versions.push(Version { among, chosen: Map() }) }
  @versions[@versions.size - 1].chosen[position] = regrouped
}

// The regrouping of each column, for a text with these questions. One that hasn't been chosen here
// comes from the survey that's on the field.
pub fn Draft.regroupings(self, on_field: Survey, next: [Column]) -> List<Regrouping> {
  var found = List<Regrouping>()
  version_of(on_field).carry_into(edit found, next)
  for version in @versions { version.carry_into(edit found, next) }
  found
}

fn version_of(asked: Survey) -> Version {
  var chosen = Map<Size, Regrouping>()
  for position, regrouped in asked.regroupings {
    if regrouped != (Regrouping {}) { chosen[position] = regrouped }
  }

  Version { among: if chosen.is_empty() { [] } else { columns.questions_in(asked.source) }, chosen }
}

fn Version.carry_into(self, edit found: List<Regrouping>, next: [Column]) {
  pairs = columns.pair(@among, next)
  for position, regrouped in @chosen {
    now = pairs.get(position) else continue
    while found.size <= now { found.push(Regrouping {}) }
    found[now] = regrouped
  }
}
