// The order of a question's groups once a student has moved one: where new groups stand, and what
// becomes of a place when its group is renamed or joined to another.
import ./answer
import ./answer_order { Group }
import ./numbers { Number, number_in }
import ./question { Question }
import ./regrouping { Regrouping }

// Puts the groups that `order` has placed in that order. The new ones follow in theirs, though
// before a last Other, and new ranges or numbers go among the placed ones if those still rise.
pub fn arrange(automatic: [Group], order: [Text]) -> List<Text> {
  if order.is_empty() { return automatic.map(group => group.label) }
  places = Map.of(List.filled_by(order.size, i => i), i => (answer.meaning(order[i]), i))
  var placed = List<(Size, Standing)>(), fresh = List<Standing>()
  for group in automatic {
    standing = Standing { label: group.label, amount: amount_of(group) }
    if places.get(answer.meaning(group.label)) is some(place) {
      placed.push((place, standing))
    } else {
      fresh.push(standing)
    }
  }

  var line = placed.sorted_by(it => it.0).map(it => it.1)
  amounts = line.filter_map(it => it.amount)
  do_rise = not amounts.is_empty() and amounts == amounts.sorted()
  is_other_last = line.last() is some(last) and answer.is_other(last.label)
  for each in fresh {
    if do_rise and each.amount is some(amount) {
      higher = line.find_where(it => it.amount is some(other) and other > amount)
      highest = line.find_last_where(it => it.amount is not none) else panic("one was placed")
      line.insert(higher else (highest + 1), each)
    } else {
      line.insert(if is_other_last { line.size - 1 } else { line.size }, each)
    }
  }

  line.map(it => it.label)
}

data Standing { label: Text, amount: Amount? }

// Where a range or a number is on the number line. A range such as "Under 5" has no lowest number,
// so it goes by its top, and comes before a group that starts there.
data Amount { number: Number, starts_there: Bool = true }
Amount is Ordered

fn amount_of(group: Group) -> Amount? {
  match group.range {
    some(:below(under)) => Amount { number: Number { units: under }, starts_there: false }
    some(:whole(low, _) | :up_to(low, _) | :at_least(low)) => Amount {
      number: Number { units: low },
    }
    none => Amount { number: try number_in(group.label) }
  }
}

// Brings the order of `next` up to date, since its Count as isn't the one that `before` has.
pub fn keep_places(before: Question, next: Regrouping) -> Regrouping {
  claim result == Regrouping { ..next, order: result.order }

  if next.order.is_empty() { return next }
  after = Question(before.title, before.cells, next)
  just_the_placed = carried_over(next.order, before, after)
  with_the_new = carried_over(next.order + staying(before, after), before, after)

  // Groups that came after the dragging stand by the placed ones, so a renaming could move them. If
  // it would, they're placed too.
  were_there = meanings(before.labels())
  is_renaming = with_the_new.any(label => not were_there.has(answer.meaning(label)))
  if is_renaming and not stand_alike(after.automatic_order(), just_the_placed, with_the_new) {
    Regrouping { ..next, order: with_the_new }
  } else {
    Regrouping { ..next, order: just_the_placed }
  }
}

fn stand_alike(automatic: [Group], one: [Text], other: [Text]) -> Bool {
  arrange(automatic, one) == arrange(automatic, other)
}

// The groups' labels, without those of words that now count as numbers, and so are new numbers.
fn staying(before: Question, after: Question) -> List<Text> {
  var leaving = Set<Text>()
  for who, counted in before.counted {
    if number_in(counted) is none and number_in(after.counted[who]) is not none {
      _ = leaving.add(before.answer_of(who).label())
    }
  }

  before.labels().filter(label => not leaving.has(label))
}

// What has become of the groups with these labels, in the order that they had. A new group takes
// the place of the first that went into it whole, though Other is only a renaming if just one did.
fn carried_over(labels: [Text], before: Question, after: Question) -> List<Text> {
  (placed, earlier, later) = (meanings(labels), before.labels(), after.labels())
  (were_there, are_there) = (meanings(earlier), meanings(later))
  successors = List.filled_by(earlier.size, group => successor_of(group, before, after))

  var order = List<Text>()
  for group, label in earlier {
    if not placed.has(answer.meaning(label)) { continue }
    if are_there.has(answer.meaning(label)) {
      order.push(label)
      continue
    }

    name = later[successors[group] else continue]
    is_catch_all = answer.is_other(name) and successors.count(it => it == successors[group]) > 1
    if not (were_there.has(answer.meaning(name)) or order.has(name) or is_catch_all) {
      order.push(name)
    }
  }

  order
}

fn meanings(labels: [Text]) -> Set<answer.Meaning> { Set.of(labels.map(it => answer.meaning(it))) }

// The group that all of a group's members are in afterward, unless they've been split up.
fn successor_of(group: Size, before: Question, after: Question) -> Size? {
  var found: Size? = none
  for who, pick in before.picks {
    if pick != group { continue }
    if found is not none and found != after.picks[who] { return none }
    found = after.picks[who]
  }

  found
}
