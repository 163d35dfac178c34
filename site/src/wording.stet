// The sentences that the page builds from the rules' values.
import ./rules/yard { Spot, column_letter }

pub fn place(spot: Spot) -> Text {
  if spot.is_patch() { return "Patch {spot.label()}" }
  building = spot.building() else return "A corner of the covered walk"
  match building {
    :greenhouse | :house => "{building.title} doorstep {column_letter(spot.column)}"
    :kitchen | :stables => "{building.title} doorstep {spot.row + 1}"
  }
}
