// Who's wearing the plume.
import ./director

var chosen: (Size, Text)? = none

// If the survey's rows change, the plume stays with the name, or comes off if that has gone.
pub live wearer: Size? = find_wearer()

fn find_wearer() -> Size? {
  (position, name) = try @chosen
  if director.asked.names.get(position) == name {
    position
  } else {
    director.asked.names.find(name)
  }
}

pub fn give_to(marcher: Size) { @chosen = (marcher, director.asked.names[marcher]) }
pub fn take_off() { @chosen = none }

pub fn toggle(marcher: Size) {
  if @wearer == marcher { take_off() } else { give_to(marcher) }
}

pub fn give_to_someone_else() {
  others = List.filled_by(director.asked.names.size, i => i).filter(i => i != @wearer)
  if not others.is_empty() { give_to(others[Random.below(others.size)]) }
}
