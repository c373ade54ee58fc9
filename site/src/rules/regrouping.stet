// How a student has chosen to regroup one question's answers.
import json { Json }
import ./answer { Meaning, are_alike, meaning }

// It can't be empty, since nobody who wrote something is ever a blank.
pub type Name = Text where not it.is_empty()

// Everyone who wrote something alike to `written` is read as though they had written `counts_as`.
pub data Alias { written: Text, counts_as: Name }
pub Alias is Json

// `cuts` are in millionths, and `order` has the labels of the groups that have been placed by hand.
// Each of `choices` is asked about in a question of its own. A fresh paste has the defaults.
pub data Regrouping {
  aliases: List<Alias> = [],
  cuts: List<Int> = [],
  order: List<Text> = [],
  choices: List<Name> = [],
}

pub Regrouping is Json

// The list may stop before the last columns, which then have no regrouping.
pub fn at(by_column: [Regrouping], position: Size) -> Regrouping {
  by_column.get(position) else Regrouping {}
}

// What each cell has been given to count as, if anything. Only what was written is looked up, so
// aliases never chain.
pub fn Regrouping.names_for(self, cells: [Text]) -> List<Name?> {
  claim result.size == cells.size
  claim every i in 0..cells.size {
    result[i] == if cells[i].is_empty() { none } else { name_in(@aliases, meaning(cells[i])) }
  }

  // People who wrote alike are never split up.
  claim every i in 0..cells.size {
    every j in 0..cells.size {
      if not cells[i].is_empty() and not cells[j].is_empty() and are_alike(cells[i], cells[j]) {
        result[i] == result[j]
      }
    }
  }

  covered = @aliases.map(alias => meaning(alias.written))
  List.filled_by(cells.size, i => {
    if cells[i].is_empty() or covered.is_empty() { return none }
    some(@aliases[try covered.find(meaning(cells[i]))].counts_as)
  })
}

// The column as it's read.
pub fn Regrouping.counted(self, cells: [Text]) -> List<Text> {
  claim result.size == cells.size
  claim every i in 0..cells.size {
    if not cells[i].is_empty() {
      result[i] == (name_in(@aliases, meaning(cells[i])) else cells[i])
    }
  }

  claim every i in 0..cells.size { result[i].is_empty() == cells[i].is_empty() }
  claim if @aliases.is_empty() { result == cells }

  names = @names_for(cells)
  List.filled_by(cells.size, i => names[i] else cells[i])
}

// The newer aliases replace any that were for the same answers.
pub fn Regrouping.with_aliases(self, newer: [Alias]) -> Regrouping {
  claim every meant: Meaning {
    name_in(result.aliases, meant)
      == if name_in(newer, meant) is some(name) { some(name) } else { name_in(@aliases, meant) }
  }

  others = @without_aliases(newer.map(alias => alias.written))
  Regrouping { ..others, aliases: others.aliases + newer }
}

pub fn Regrouping.without_aliases(self, written: [Text]) -> Regrouping {
  claim every meant: Meaning {
    name_in(result.aliases, meant)
      == if written.any(text => meaning(text) == meant) { none } else { name_in(@aliases, meant) }
  }

  dropped = written.map(text => meaning(text))
  Regrouping { ..self, aliases: @aliases.filter(alias => not dropped.has(meaning(alias.written))) }
}

// What follows is the wording of the rules, and never runs.

pub spec fn name_in(aliases: [Alias], meant: Meaning) -> Name? {
  aliases.first_where(alias => meaning(alias.written) == meant)?.counts_as
}
