// The page as a whole, and its caption.
import test_tabs { css, wait }
import ./helpers { color_in_patch, open_game, owner, sweep }

with test_tabs

test "the caption counts down the sweeps, and asks for a name when they run out" {
  set_time_limit(120s)
  tab = open_game(address: "/?case=1")
  expect tab.texts(css(".lens h2, .finding"))
    == ["Greenhouse doorstep E", "Vane left the greenhouse here."]
  sweep(tab, ["A1", "A2", "A3", "A4", "A5", "A6", "H1", "H2", "H3", "H4", "H5"])
  caption = css(".sweeps [role=status], .question")
  expect tab.texts(caption) == ["1 sweep left", "Who was the last to leave the greenhouse?"]
  sweep(tab, ["H6"])
  expect tab.texts(caption) == ["0 sweeps left", "The broom is worn out. It’s time to give a name."]
}

test "on a narrow phone, the twelve leaves stay on one line with their count" {
  set_time_limit(120s)
  tab = open_game()
  tab.resize(each(320, 360, 390), 740)
  count = tab.bounding_box(css(".sweeps [role=status]"))
  leaves = tab.bounding_boxes(css(".pip"))
  expect leaves.size == 12 and leaves.all(leaf => leaf.y < count.y + count.height)
  expect leaves.all(leaf => leaf.width >= 12.0) and not tab.overflows_horizontally(css("html"))
}

test "on a phone the page fits, a tap sweeps, and an interrupted touch doesn't" {
  set_time_limit(120s)
  tab = open_game()
  tab.resize(360, 740)
  tab.finger_down("Sweep C3", 10.0, 10.0)
  tab.cancel_touch()
  tab.tap("Sweep D4")
  wait(2s)
  expect tab.is_visible("11 sweeps left")
  expect owner(color_in_patch(tab, "D4")) == "Hay"
  expect not tab.overflows_horizontally(css("html"))
}

test "nothing panics when the page is used at random" {
  set_time_limit(240s)
  open_game(address: each("/", "/?hard=7")).run_random_steps(40)
}
