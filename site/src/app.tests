import test_tabs { css, wait }
import ./helpers { color_in_patch, open_game, owner, sweep }

with test_tabs

test "sweeping a crossing shows the later print on top" {
  tab = open_game()
  crossings = ["D4", "B1", "E1", "F6", "C3", "E6", "F1"]
  expect crossings.all(patch => owner(color_in_patch(tab, patch)) == "nobody")
  sweep(tab, crossings)
  wait(2s)
  expect crossings.map(patch => owner(color_in_patch(tab, patch)))
    == ["Hay", "Lake", "Vane", "Pott", "Vane", "Pott", "Lake"]
  expect tab.is_visible("5 sweeps left")
}

test "sweeping all round a patch leaves it just as it was" {
  tab = open_game()
  offsets = [-24.0, -16.0, -8.0, 0.0, 8.0, 16.0, 24.0]
  sweep(tab, ["D4"])
  wait(2s)
  before = offsets.map(offset => color_in_patch(tab, "D4", x: offset, y: offset))
  sweep(tab, ["C3", "D3", "E3", "C4", "E4", "C5", "D5", "E5"])
  wait(2s)
  expect offsets.map(offset => color_in_patch(tab, "D4", x: offset, y: offset)) == before
}

test "a double click, a doorstep and a press that slides away waste no sweeps" {
  tab = open_game()
  tab.double_click("Sweep A1")
  tab.click("Greenhouse doorstep B")
  tab.point_at("Sweep C3", 20.0, 20.0)
  tab.pointer_down()
  tab.point_at("Sweep D3", 20.0, 20.0)
  tab.pointer_up()
  expect tab.is_visible("11 sweeps left")
}

test "a thirteenth patch stays covered" {
  tab = open_game()
  sweep(tab, ["A1", "A2", "A3", "A4", "A5", "A6", "H1", "H2", "H3", "H4", "H5"])
  expect tab.is_visible("1 sweep left")
  sweep(tab, ["H6"])
  tab.click("Patch D4")
  wait(2s)
  expect tab.is_visible("0 sweeps left")
  expect owner(color_in_patch(tab, "D4")) == "nobody"
}

test "the arrow keys move as far as the wall, and Enter sweeps" {
  tab = open_game()
  tab.focus("Sweep A1")
  for key in ["right", "up", "up"] { tab.press(key) }
  expect tab.is_focused("Greenhouse doorstep B")
  for key in ["down", "down", "enter"] { tab.press(key) }
  expect tab.is_focused("Patch B2") and tab.is_visible("11 sweeps left")
}
