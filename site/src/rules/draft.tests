import ./regrouping { Alias }
import ./sheets
import ./survey { Survey }

fn questions(text: Str) -> List<Column> { columns.questions_in(sheets.read(text)) }

fn renaming(written: Str, counts_as: regrouping.Name) -> Regrouping {
  Regrouping { aliases: [Alias { written, counts_as }] }
}

// The groups of each question, if this text took the field.
fn Draft.groups(self, on_field: Survey, text: Str) -> Text {
  next = survey.read(text, @regroupings(Pairing(on_field, questions(text))))
  next.questions.map(it => "{it.title}: {it.labels().join(" ")}").join(", ")
}

const pasted = "Name,Pet,Wish\nAl,Dog,Dog\nBo,Cat,Fish"

fn with_hounds() -> Survey {
  survey.read(pasted, [Regrouping {}, renaming("Dog", "Hound")])
}

test "a regrouping follows its own question through edits, from the field or from the draft" {
  var draft = Draft(), on_field = with_hounds()
  if each(true, false) {
    on_field = survey.read("Age\n7")
    draft.regroup(Pairing(on_field, questions(pasted)), 1, renaming("Dog", "Hound"))
  }

  expect draft.groups(on_field, pasted) == "Pet: Hound Cat, Wish: Dog Fish"
  expect draft.groups(on_field, "Wish,Pet\nDog,Cat\nDog,DOG") == "Wish: Dog, Pet: Cat Hound"
  expect draft.groups(on_field, "Wish,Pet?\nDog,Dog\nFish,Cat") == "Wish: Dog Fish, Pet?: Hound Cat"
  expect draft.groups(on_field, "Wish,Fear\nDog,Dog") == "Wish: Dog, Fear: Dog"
}

test "regrouping one question while another is out of the text loses neither's" {
  var draft = Draft()
  draft.regroup(Pairing(with_hounds(), questions("Wish\nFish")), 0, renaming("Fish", "Carp"))
  expect draft.groups(with_hounds(), pasted) == "Pet: Hound Cat, Wish: Dog Carp"
}

test "the latest regrouping wins, even if it's to reset" {
  var draft = Draft()
  draft.regroup(Pairing(with_hounds(), questions(pasted)), 1, renaming("Cat", "Lion"))
  expect draft.groups(with_hounds(), pasted) == "Pet: Dog Lion, Wish: Dog Fish"
  draft.regroup(Pairing(with_hounds(), questions("Pet\nCat")), 0, Regrouping {})
  expect draft.groups(with_hounds(), pasted) == "Pet: Dog Cat, Wish: Dog Fish"
}

test "questions that share a title keep their own regroupings when rows are added" {
  text = "Why,Why\nfun,fun"
  on_field = survey.read(text, [Regrouping {}, renaming("fun", "Joy")])
  expect Draft().groups(on_field, "{text}\nfun,fun") == "Why: fun, Why: Joy"
}

test "a regrouping that was drafted for one question isn't given to another's charts" {
  on_field = survey.read("Q1,Q2\nYes,Yes", [renaming("Yes", "Has a bike")])
  var draft = Draft()
  draft.regroup(Pairing(on_field, questions("Q2\nYes")), 0, renaming("Yes", "Can swim"))

  // Q1 is paired with this, being further left.
  expect draft.groups(on_field, "Sport\nYes") == "Sport: Has a bike"
}

test "regrouping a question that had been lost doesn't erase what it has once the text is back" {
  var draft = Draft()
  draft.regroup(Pairing(with_hounds(), questions("Animal\nDog")), 0, renaming("Dog", "Pup"))
  expect draft.groups(with_hounds(), pasted) == "Pet: Hound Cat, Wish: Dog Fish"
  expect draft.groups(survey.read(pasted), pasted) == "Pet: Pup Cat, Wish: Dog Fish"
}

table Heading | text: Str {
  empty       | ""
  why         | "Why?"
  pet         | "Pet"
}

type Reply = yes | no

// A survey of one or two people.
data Sketch { asked: List<(Heading, Reply, Reply)>, has_two: Bool } where 1 <= asked.size <= 3
type Edits = List<(Sketch, u8)> where it.size <= 4

fn Sketch.text(self) -> Text {
  headings = @asked.map(it => "{it.0.text}").join("\t")
  (first, second) = (@asked.map(it => it.1.name).join("\t"), @asked.map(it => it.2.name).join("\t"))
  "Name\t{headings}\nAl\t{first}" + if @has_two { "\nBo\t{second}" } else { "" }
}

fn with_choice(regrouped: Regrouping, choice: regrouping.Name) -> Regrouping {
  Regrouping { ..regrouped, choices: regrouped.choices + [choice] }
}

test "whatever is drafted between edits, a paired question still has its own choice" (
  fielded: Sketch,
  edits: Edits,
) {
  marks = List.filled_by(4, position => with_choice(Regrouping {}, "Field {position}"))
  on_field = survey.read(fielded.text(), marks)
  var draft = Draft()
  for turn, (sketch, pick) in edits {
    offered = questions(sketch.text())
    found = draft.regroupings(Pairing(on_field, offered))
    for was, now in pairing.pair(questions(fielded.text()), offered) {
      expect found[now].choices[0] == "Field {was}"
    }

    position = offered[pick % offered.size].position
    regrouped = with_choice(regrouping.at(found, position), "Draft {turn}")
    draft.regroup(Pairing(on_field, offered), position, regrouped)
    expect draft.regroupings(Pairing(on_field, offered))[position] == regrouped
  }
}

test "a question that's reworded, regrouped and then edited keeps what was drafted for it" {
  var draft = Draft()
  (reworded, edited) = ("Pet?\nDog\nCat", "Pet?\nDog\nRat")
  draft.regroup(Pairing(with_hounds(), questions(reworded)), 0, renaming("Dog", "Pup"))
  expect draft.groups(with_hounds(), edited) == "Pet?: Pup Rat"
  draft.regroup(Pairing(with_hounds(), questions(edited)), 0, renaming("Dog", "Mutt"))
  expect draft.groups(with_hounds(), pasted) == "Pet: Mutt Cat, Wish: Dog Fish"
}
