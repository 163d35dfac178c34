// Where the magnifying glass is.
import ../rules/yard { Spot }
import ./address
import ./evidence

var pointed_at: Spot? = none

// The spot under the glass, which starts at one of the greenhouse's doors.
pub live examined = match @pointed_at {
  some(spot) if is_worth_a_look(spot) => spot
  else => evidence.route_of(evidence.suspects[0]).start
}

pub fn examine(spot: Spot) {
  if is_worth_a_look(spot) { @pointed_at = spot }
}

fn is_worth_a_look(spot: Spot) -> Bool {
  prints = evidence.look_at(spot) else return false
  spot.is_patch() or not prints.is_empty()
}

task put_back_for_another_case {
  restart on address.linked

  @pointed_at = none
}
