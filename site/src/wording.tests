import ./rules/clues { known_from_the_start }
import ./rules/samples { at, hard_mystery, hard_night }
import ./rules/timeline { Timeline }

fn glass(spot: Spot) -> List<Text> {
  prints = hard_night().prints_at(spot)
  [finding(prints, spot)] + prints.reversed().map(describe)
}

test "a hard timeline's rows say which crossing they are" {
  expect Timeline(returners: [:heiress, :groom]).events.map(title) == [
    "Mrs. Pott", "Old Moss", "Colonel Brandt", "The midnight shower", "Lady Vane, going",
    "Lady Vane, returning", "Tom Hay, going", "Tom Hay, returning", "Miss Lake",
  ]
}

test "the glass says which crossing left a print" {
  expect glass(at("F3")) == [
    "Lake’s print covers that of Hay going.",
    "Lake’s paint-stained plimsoll, smooth, heading east.",
    "Hay’s strawy riding boot, going, smooth, heading north.",
  ]
  expect glass(at("C3"))[0] == "The print of Hay returning covers Lake’s."
  expect glass(at("E5"))[0] == "The print of Hay going covers that of Vane going."
  expect glass(at("C1"))[0] == "Hay returning passed after the shower."
  expect glass(Spot { column: 2, row: -1 })[0] == "Hay returning left the greenhouse here."
  expect glass(Spot { column: 6, row: -1 })[0] == "Vane returning entered the greenhouse here."
}

test "a hard night's chain is explained crossing by crossing" {
  expect hard_mystery().chain.map(explain) == [
    "Moss came after Pott: Moss’s print is on top at A5.",
    "Moss came before the shower: Moss’s print at A5 has raindrops in it.",
    "Vane going came after the shower: the print of Vane going at E5 is smooth.",
    "Hay going came after Vane going: the print of Hay going is on top at E5.",
    "Lake came after Hay going: Lake’s print is on top at F3.",
    "Hay returning came after Lake: the print of Hay returning is on top at C3.",
    "Brandt came after Hay returning: Brandt’s print is on top at C2.",
    "Vane returning came after Brandt: the print of Vane returning is on top at H2.",
  ]
}

test "with nothing swept, a returning above its going is objected to" {
  start = Timeline(returners: [:heiress, :groom])
  (row, objection) =
    each((6, "Hay went before he returned."), (4, "Vane went before she returned."))
  var events = copy start.events
  events.swap(row, row + 1)
  moved = Timeline.from_events(events) else panic("it has every event")
  known = known_from_the_start(start)
  expect known.all(clue => clue.fits(start))
  expect known.filter(clue => not clue.fits(moved)).map(explain) == [objection]
}
