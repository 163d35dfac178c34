// The replay of a closed case, and its map on the morning after.
import test_tabs { BrowserTab, css, wait }
import ./helpers { accuse, color_in_patch, open_game, owner, sweep }

with test_tabs

fn ring_round(tab: BrowserTab, patch: Str) -> Text {
  angles = List.filled_by(9, index => F64(index) * 0.04)
  colors = angles.map(it => color_in_patch(tab, patch, x: 42.0 * it.sin(), y: -42.0 * it.cos()))
  match colors.count(color => color.b > 150) {
    0 => "none"
    9 => "solid"
    else => "dashed"
  }
}

fn has_square(tab: BrowserTab, patch: Str) -> Bool {
  [(47.0, 30.0), (-30.0, 47.0)].all(((x, y)) => color_in_patch(tab, patch, x: x, y: y).r > 170)
}

test "the night is replayed in order, and can be skipped and watched again" {
  set_time_limit(120s)
  tab = open_game()
  sweep(tab, ["D4", "C3"])
  accuse(tab, "Tom Hay")

  // Brandt crosses from 2.1 to 4.4 seconds in, and then Hay, who reaches D4 a second later.
  wait(5s)
  expect tab.texts(css("[aria-current] b")) == ["Tom Hay"]
  expect owner(color_in_patch(tab, "F6")) == "nobody"

  tab.click("Skip to morning")
  wait(1s)
  expect ["D4", "B1", "F6"].map(it => owner(color_in_patch(tab, it))) == ["Hay", "Lake", "Pott"]
  expect tab.is_visible("The 4 ringed patches settle the night. You swept 1 of them.")
  expect ["D4", "F6", "C3"].map(patch => ring_round(tab, patch)) == ["solid", "dashed", "none"]

  tab.click("Replay the night")
  wait(2s)
  expect tab.texts(css("[aria-current] b")) == ["Colonel Brandt"]
  wait(17s)
  expect tab.is_visible("Replay the night")
}

test "the replay has its own caption and no labels, and the morning's caption counts the sweeps" {
  set_time_limit(120s)
  (patches, ending) = each(
    (["D4", "A1"][..], "You swept 1 of them. Squares mark your sweeps."),
    ([], "You swept 0 of them."),
  )
  tab = open_game(address: "/?case=1")
  sweep(tab, patches)
  accuse(tab, "Tom Hay")
  expect tab.texts(css(".caption")) == ["Last night, in the courtyard…"]
  expect tab.count(css(".spot span")) == 0
  tab.click("Skip to morning")
  expect tab.texts(css(".caption")) == ["The 4 ringed patches settle the night. {ending}"]
  expect tab.count(css(".spot span")) == if patches.is_empty() { 4 } else { 5 }
}

test "the replay waits to be asked for by someone who wants less motion" {
  set_time_limit(120s)
  tab = open_game()
  tab.set_reduced_motion(true)
  accuse(tab, "Tom Hay")
  expect tab.is_visible("Replay the night")
}

test "a closed case's map marks every patch that was swept, ringed or not" {
  set_time_limit(120s)
  tab = open_game()
  tab.set_reduced_motion(true)

  // D4 and F6 are ringed, C3 has an overlap that isn't needed, and A1 and A6 have only mud.
  sweep(tab, ["D4", "C3", "A1"])
  accuse(tab, "Tom Hay")
  wait(1s)
  patches = ["D4", "C3", "A1", "F6", "A6"]
  expect patches.map(patch => has_square(tab, patch)) == [true, true, true, false, false]
  expect patches.map(patch => tab.is_visible("Patch {patch}, swept"))
    == [true, true, true, false, false]
  expect tab.texts(css(".spot span")) == ["A1", "B1", "E1", "C3", "D4", "F6"]
}
