// Who's wearing the plume.
import ./director

pub live wearer = director.wearer

pub fn give_to(marcher: Size) { director.put_plume_on(marcher) }
pub fn take_off() { director.put_plume_on(none) }

pub fn toggle(marcher: Size) {
  if @wearer == marcher { take_off() } else { give_to(marcher) }
}

pub fn give_to_someone_else() {
  others = List.filled_by(director.asked.names.size, i => i).filter(i => i != @wearer)
  if not others.is_empty() { give_to(others[Random.below(others.size)]) }
}
