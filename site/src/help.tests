import test_tabs { css }
import ./helpers { open_game }

with test_tabs

test "the help opens and closes without spending a sweep" {
  set_time_limit(120s)
  tab = open_game()
  tab.click("How to play")
  expect tab.has_text(css("dialog"), "You may sweep 12 patches.")
  expect tab.has_text(css("dialog"), "Two of the six cross twice")
  expect tab.has_text(css("dialog"), "A green tick on a row of your timeline means")
  tab.click("To the courtyard")
  expect tab.count(css("dialog")) == 0 and tab.is_visible("12 sweeps left")
}

test "on a phone, the help opens at its top" {
  set_time_limit(120s)
  tab = open_game()
  tab.resize(360, 640)
  tab.click("How to play")
  expect tab.bounding_box(css("dialog h2")).y > 0.0
}
