// What the courtyard shows, and sweeping it by the pointer and the keys.
import test_tabs { BrowserTab, css, wait }
import ./helpers { accuse, color_in_patch, color_in_yard, open_game, owner, sweep }

with test_tabs

// Whose prints show in the top left corner of a patch.
fn owners_in_corner(tab: BrowserTab, patch: Str) -> List<Text> {
  points = [(-40.0, -40.0), (-44.0, -34.0), (-34.0, -44.0), (-42.0, -45.0), (-45.0, -40.0)]
  points.map(((x, y)) => owner(color_in_patch(tab, patch, x: x, y: y))).filter(it => it != "nobody")
}

test "the prints on the covered walk show from the start, and change with the case" {
  set_time_limit(120s)
  tab = open_game()
  expect owner(color_in_yard(tab, 273.0, 110.0)) == "Hay"

  // In case 4, Hay leaves by the next door along.
  tab.click("Case no. 1")
  tab.click("No. 4 unswept")
  wait(1s)
  expect [273.0, 373.0].map(x => owner(color_in_yard(tab, x, 110.0))) == ["nobody", "Hay"]
}

test "sweeping a crossing shows the later print on top" {
  set_time_limit(120s)
  tab = open_game()
  crossings = ["D4", "B1", "E1", "F6", "C3", "E6", "F1"]
  expect crossings.all(patch => owner(color_in_patch(tab, patch)) == "nobody")
  sweep(tab, crossings)
  wait(2s)
  expect crossings.map(patch => owner(color_in_patch(tab, patch)))
    == ["Hay", "Lake", "Vane", "Pott", "Vane", "Pott", "Lake"]
  expect tab.is_visible("5 sweeps left")
}

test "sweeping all round a patch leaves it just as it was" {
  set_time_limit(120s)
  tab = open_game()
  offsets = [-24.0, -16.0, -8.0, 0.0, 8.0, 16.0, 24.0]
  sweep(tab, ["D4"])
  wait(2s)
  before = offsets.map(offset => color_in_patch(tab, "D4", x: offset, y: offset))
  sweep(tab, ["C3", "D3", "E3", "C4", "E4", "C5", "D5", "E5"])
  wait(2s)
  expect offsets.map(offset => color_in_patch(tab, "D4", x: offset, y: offset)) == before
}

test "no print appears in an empty patch when the one beside it is swept" {
  set_time_limit(120s)
  tab = open_game()

  // Brandt strode past this corner on his way from E3 to F2.
  sweep(tab, ["F3", "F2"])
  wait(2s)
  expect owners_in_corner(tab, "F3") == []
  accuse(tab, "Tom Hay")
  tab.click("Skip to morning")
  wait(1s)
  expect owners_in_corner(tab, "F3").has("Brandt")
}

test "an empty patch at the edge doesn't show a smooth toe from before the shower" {
  set_time_limit(120s)
  tab = open_game()

  // Lake strode past this corner on her way from the greenhouse to G1.
  sweep(tab, ["H1"])
  wait(2s)
  expect owners_in_corner(tab, "H1") == []
}

test "a thirteenth patch stays covered" {
  set_time_limit(120s)
  tab = open_game()
  sweep(tab, ["A1", "A2", "A3", "A4", "A5", "A6", "H1", "H2", "H3", "H4", "H5"])
  expect tab.is_visible("1 sweep left")
  sweep(tab, ["H6"])
  tab.click("Patch D4")
  wait(2s)
  expect tab.is_visible("0 sweeps left")
  expect owner(color_in_patch(tab, "D4")) == "nobody"
}

test "a double click, a doorstep and a press that slides away waste no sweeps" {
  set_time_limit(120s)
  tab = open_game()
  tab.double_click("Sweep A1")
  tab.click("Greenhouse doorstep B")
  tab.point_at("Sweep C3", 20.0, 20.0)
  tab.pointer_down()
  tab.point_at("Sweep D3", 20.0, 20.0)
  tab.pointer_up()
  expect tab.is_visible("11 sweeps left")
}

test "a double click that closes a dialog doesn't sweep the patch behind it" {
  set_time_limit(120s)
  tab = open_game()
  tab.click("How to play")
  tab.focus("To the courtyard")
  tab.point_at("To the courtyard", 6.0, 6.0)
  tab.double_click("To the courtyard")
  expect tab.is_visible("12 sweeps left")
}

test "the arrow keys move as far as the wall, and Enter sweeps" {
  set_time_limit(120s)
  tab = open_game()
  tab.focus("Sweep A1")
  for key in ["right", "up", "up"] { tab.press(key) }
  expect tab.is_focused("Greenhouse doorstep B")
  for key in ["down", "down", "enter"] { tab.press(key) }
  expect tab.is_focused("Patch B2") and tab.is_visible("11 sweeps left")
}

test "Tab stops once in the courtyard, at the spot where the arrow keys left off" {
  set_time_limit(120s)
  tab = open_game(address: "/?case=1")
  tab.focus("How to play")
  for (key, reached) in [
    ("tab", "Sweep A1"),
    ("up", "Greenhouse doorstep A"),
    ("left", "A corner of the covered walk"),
    ("left", "A corner of the covered walk"),
    ("down", "Kitchen doorstep 1"),
    ("right", "Sweep A1"),
    ("alt+down", "Sweep A1"),
    ("down", "Sweep A2"),
    ("tab", "Move Mrs. Pott"),
    ("shift+tab", "Sweep A2"),
  ] {
    tab.press(key)
    expect tab.name_of(css(":focus")) == reached
  }

  expect tab.is_visible("12 sweeps left")
}
