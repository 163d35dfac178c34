// The page as a whole, and its caption.
import test_tabs { css, wait }
import ./helpers { arrange, color_in_patch, night_of_case_1, open_game, owner, sweep }

with test_tabs

test "the example in README.md plays as it's shown" {
  set_time_limit(120s)
  tab = open_game(address: "/?case=1")
  sweep(tab, ["D4"])
  expect tab.texts(css(".finding")) == ["Hay’s print covers Brandt’s."]
  expect tab.texts(css(".note.rain")) == ["rain-pitted", "rain-pitted"]
  sweep(tab, ["B1", "E1", "F6"])
  expect tab.count(css(".clash")) > 0
  arrange(tab, night_of_case_1)
  expect tab.count(css(".clash")) == 0 and tab.is_visible("7 of 7 in place")
  tab.click("Name the last to leave the greenhouse")
  tab.click("Name Lady Vane")
  expect tab.is_visible("A flawless case") and tab.count(css(".earned")) == 3
  tab.click("Next case")
  expect tab.is_visible("Case no. 2")
}

test "the caption counts down the sweeps, and asks for a name when they run out" {
  set_time_limit(120s)
  tab = open_game(address: "/?case=1")
  expect tab.texts(css(".lens h2, .finding"))
    == ["Greenhouse doorstep E", "Vane left the greenhouse here."]
  sweep(tab, ["A1", "A2", "A3", "A4", "A5", "A6", "H1", "H2", "H3", "H4", "H5"])
  caption = css(".sweeps [role=status], .question")
  expect tab.texts(caption) == ["1 sweep left", "Who was the last to leave the greenhouse?"]
  sweep(tab, ["H6"])
  expect tab.texts(caption) == ["0 sweeps left", "The broom is worn out. It’s time to give a name."]
}

test "on a narrow phone, the twelve leaves stay on one line with their count" {
  set_time_limit(120s)
  tab = open_game()
  tab.resize(each(320, 360, 390), 740)
  count = tab.bounding_box(css(".sweeps [role=status]"))
  leaves = tab.bounding_boxes(css(".pip"))
  expect leaves.size == 12 and leaves.all(leaf => leaf.y < count.y + count.height)
  expect leaves.all(leaf => leaf.width >= 12.0) and not tab.overflows_horizontally(css("html"))
}

test "on a phone the page fits, a tap sweeps, and an interrupted touch doesn't" {
  set_time_limit(120s)
  tab = open_game()
  tab.resize(360, 740)
  tab.finger_down("Sweep C3", 10.0, 10.0)
  tab.cancel_touch()
  tab.tap("Sweep D4")
  wait(2s)
  expect tab.is_visible("11 sweeps left")
  expect owner(color_in_patch(tab, "D4")) == "Hay"
  expect not tab.overflows_horizontally(css("html"))
}

test "nothing panics when the page is used at random" {
  set_time_limit(240s)
  open_game(address: each("/", "/?hard=7")).run_random_steps(40)
}
