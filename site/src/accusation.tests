import test_tabs { css, role }
import ./helpers { move_row, open_game, open_lineup, sweep }

with test_tabs

test "the lineup has those who left, warns of a clash, and can be backed out of" {
  set_time_limit(120s)
  tab = open_game()
  open_lineup(tab)
  expect tab.texts(css(".lineup b")) == ["Lady Vane", "Tom Hay", "Miss Lake"]
  expect tab.count(css(".doubt")) == 0
  tab.click(role(:radio, "Tom Hay"))
  tab.click("Keep looking")
  sweep(tab, ["F6"])
  open_lineup(tab)
  expect tab.count(css(".doubt")) == 1 and tab.is_visible("Name Miss Lake")
  tab.press("escape")
  expect tab.is_visible("11 sweeps left") and tab.count(css(".verdict")) == 0
}

test "before any sweep, the lineup marks only the latest on the starting timeline" {
  set_time_limit(120s)
  tab = open_game(address: "/?case=23")
  open_lineup(tab)
  expect tab.texts(css(".lineup small")) == ["latest on your timeline"]
}

test "the lineup's favorite goes by the crossing that left the greenhouse" {
  set_time_limit(120s)
  tab = open_game(address: "/?hard=1")

  // Vane left it on her only crossing, and Moss and Lake on returning.
  move_row(tab, "Miss Lake, returning", -4)
  open_lineup(tab)
  expect tab.texts(css(".lineup b")) == ["Old Moss", "Lady Vane", "Miss Lake"]
  expect tab.is_visible("Name Lady Vane")
}

test "of a timeline's two faults, the lineup warns only of returning before going" {
  set_time_limit(120s)
  tab = open_game(address: "/?hard=7")
  sweep(tab, ["H1"])
  open_lineup(tab)
  expect tab.texts(css(".doubt")) == ["Your timeline still goes against a clue that you’ve found."]
  tab.click("Keep looking")
  move_row(tab, "Tom Hay, returning", -1)
  open_lineup(tab)
  expect tab.texts(css(".doubt")) == ["Your timeline still has someone returning before going."]
}

test "pressing Enter twice doesn't name anyone" {
  set_time_limit(120s)
  tab = open_game()
  tab.press_in("Name the last to leave the greenhouse", "enter")
  tab.press("enter")
  expect tab.is_visible("12 sweeps left")
}
