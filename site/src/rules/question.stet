// One question of a survey, and who gave which answer to it.
import ./answer { Answer }
import ./answer_order { Group }
import ./placed_order
import ./ranges
import ./regrouping { Name, Regrouping }

// `answers` has each different answer once, in the order that a chart shows them. The other
// lists have an item for each respondent: what they wrote, what that counts as, and which of
// `answers` that is. A question about one `choice` of a tick-all column has that column's cells.
pub type Question {
  pub readonly title: Text,
  pub readonly choice: Name? = none,
  pub readonly regrouped: Regrouping,
  pub readonly answers: List<Answer>,
  pub readonly cells: List<Text>,
  pub readonly counted: List<Text>,
  pub readonly picks: List<Size>,
}
  claim @picks.size == @cells.size and @counted.size == @cells.size
  claim @counted == @regrouped.counted(@cells)
  claim every pick in @picks { pick < @answers.size }
  claim every later in 0..@answers.size {
    every earlier in 0..later { @answers[earlier] != @answers[later] }
  }
  // The blank answer is for everyone who wrote nothing, and for nobody else.
  claim every i in 0..@picks.size { (@answers[@picks[i]] is :blank) == @cells[i].is_empty() }
  // Any other answer stands for what that person's cell counts as, or is for or against the choice.
  claim every i in 0..@picks.size {
    if @answers[@picks[i]] is :given(label) {
      match @choice {
        none => answer.stands_for(label, @counted[i], ranges.are_needed(@counted, @regrouped.cuts))
        some(name) => label == name or label == "Not {name}"
      }
    }
  }
  // A choice goes by what was written, whatever that counts as in its column's own question.
  claim if @choice is not none { @regrouped == Regrouping {} }

pub fn Question.new(title: Str, cells: [Text], regrouped: Regrouping = Regrouping {}) -> Question {
  claim result.title == title and result.cells == cells and result.regrouped == regrouped
  claim result.choice is none
  claim every i in 0..cells.size {
    result.answers[result.picks[i]] == answer.read_all(result.counted, regrouped.cuts)[i]
  }

  counted = regrouped.counted(cells)
  given = answer.read_all(counted, regrouped.cuts)
  var answers = List<Answer>(), picks = List<Size>()
  automatic = answer_order.arrange(given, ranges.for_cells(counted, regrouped.cuts))
  for label in placed_order.arrange(automatic, regrouped.order) {
    _ = position_in(edit answers, :given(label))
  }

  // Only the blanks have no place yet, so they come last.
  for done, each in given {
    invariant picks.size == done
      and every i in 0..done { picks[i] < answers.size and answers[picks[i]] == given[i] }

    picks.push(position_in(edit answers, each))
  }

  Question { title, regrouped, answers, cells, counted, picks }
}

// Sorts those who wrote something by whether they ticked one choice. `ticked` has an item for each
// of `cells`.
pub fn Question.about(choice: Name, title: Str, cells: [Text], ticked: [Bool]) -> Question {
  require ticked.size == cells.size
  claim result.title == title and result.cells == cells and result.choice == choice
  claim every who in 0..cells.size {
    if result.answers[result.picks[who]] is :given(label) {
      label == if ticked[who] { choice } else { "Not {choice}" }
    }
  }

  // No group is empty, and the choice's own is first.
  claim every group in 0..result.answers.size {
    result.picks.has(group) and (group == 0 or result.answers[group] != :given(choice))
  }

  (yes, no) = (Answer.given(choice), Answer.given("Not {choice}"))
  given = List.filled_by(cells.size, who => {
    if cells[who].is_empty() { Answer.blank } else if ticked[who] { yes } else { no }
  })

  answers = [yes, no, Answer.blank].filter(each => given.has(each))
  picks: List<Size> = given.map(each => answers.find(each) else panic("it's one of the three"))
  regrouped = Regrouping {}
  Question { title, choice, regrouped, answers, cells, counted: regrouped.counted(cells), picks }
}

// Adds the answer at the end, unless it's there already.
fn position_in(edit answers: List<Answer>, wanted: Answer) -> Size {
  if answers.find(wanted) is some(position) { return position }
  answers.push(wanted)
  answers.size - 1
}

pub fn Question.answer_of(self, respondent: Size) -> Answer { @answers[@picks[respondent]] }

// What a respondent wrote, if it's counted as something else.
pub fn Question.overruled(self, respondent: Size) -> Text? {
  claim match result {
    some(wrote) => wrote == @cells[respondent] and not answer.are_alike(wrote, @counted[respondent])
    none => answer.are_alike(@cells[respondent], @counted[respondent])
  }

  // So a choice's chart never gives away what else somebody ticked.
  claim if @choice is not none { result is none }

  wrote = @cells[respondent]
  if answer.meaning(wrote) == answer.meaning(@counted[respondent]) { none } else { wrote }
}

// The groups' labels in order, without the blanks'.
pub fn Question.labels(self) -> List<Text> {
  @answers.filter(each => each != :blank).map(each => each.label())
}

// The groups as they'd stand if none had been moved.
pub fn Question.automatic_order(self) -> List<Group> {
  given = @picks.map(pick => @answers[pick])
  answer_order.arrange(given, ranges.for_cells(@counted, @regrouped.cuts))
}

// How many respondents gave each of `answers`.
pub fn Question.counts(self) -> List<Size> {
  List.filled_by(@answers.size, position => @picks.count(pick => pick == position))
}

pub fn Question.has_ranges(self) -> Bool { ranges.are_needed(@counted, @regrouped.cuts) }

// One answer as people wrote it, in its commonest spelling. `id` is the first respondent who did,
// and `group` is a position in `answers`.
pub data Written { key id: Size, text: Text, count: Size, counts_as: Text?, group: Size }

// Each different answer once, without the blanks.
pub fn Question.written(self) -> List<Written> {
  names = @regrouped.names_for(@cells)
  var found = Map<Text, Written>()
  for who, text in answer.with_one_spelling(@cells) {
    if @cells[who].is_empty() { continue }
    first = Written { id: who, text, count: 0, counts_as: names[who], group: @picks[who] }
    found.get_or_insert(text, first).count += 1
  }

  found.values()
}

// What follows is the wording of the rules, and never runs.

// Asking about a question's choices never moves anyone to another of its own groups.
pub proof fn choices_leave_groups(
  title: Str,
  cells: [Text],
  regrouped: Regrouping,
  choices: List<Name>,
) {
  claim if Question(title, cells, regrouped) returns before
      and Question(title, cells, Regrouping { ..regrouped, choices }) returns after
      and answer.read_all(before.counted, regrouped.cuts) returns _ {
    every who in 0..cells.size {
      after.answers[after.picks[who]] == before.answers[before.picks[who]]
    }
  }
}
