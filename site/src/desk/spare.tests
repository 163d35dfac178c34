// test/killed_browser.py and test/refused_spare.py have what takes a real browser.
import test_tabs { css, role }
import ../helpers { open_game, save_without_a_spare, sweep }

with test_tabs

test "the spare copy follows every tab's work, and doesn't undo that of an older version" {
  set_time_limit(120s)
  (first, second) = (open_game(), open_game(address: "/?hard=7"))
  sweep(first, ["A1"])
  sweep(second, ["A2"])
  expect first.stored_file("spare")?.text() == first.stored(:local, "casebook")
  second.close()

  // That version writes the save alone.
  first.store(:local, "casebook", save_without_a_spare, is_heard: false)
  first.visit("/")
  expect first.stored(:local, "casebook") == save_without_a_spare
  expect first.stored_file("spare")?.text() == save_without_a_spare
}

test "a page with no room for a spare copy says so, until that's dismissed" {
  set_time_limit(120s)
  tab = open_game(save: save_without_a_spare, is_full: true)
  expect tab.has_text(role(:alert), "a crash of the browser can undo the last minute")
  tab.click("Dismiss")
  expect tab.count(role(:alert)) == 0 and tab.is_focused(css("h1"))
}
