// Going from one case to another.
import test_tabs { BrowserTab, css }
import ../helpers {
  accuse, carry, first_versions_save, message, move_row, open_game, open_lineup, row_titles, sweep,
}

with test_tabs

type Deed = sweep | point | move_row | lift_row | open_lineup | accuse

fn perform(tab: BrowserTab, deed: Deed) {
  match deed {
    :sweep => sweep(tab, ["D4"])
    :point => tab.hover("Stables doorstep 1")
    :move_row => move_row(tab, "Old Moss", 2)
    :lift_row => tab.press_in("Move Old Moss", "space")
    :open_lineup => open_lineup(tab)
    :accuse => accuse(tab, "Tom Hay")
  }
}

// Back then leads to case 2, where Miss Lake isn't a suspect.
fn open_case_1_after_2() -> BrowserTab {
  tab = open_game(address: "/?case=2")
  tab.click("Case no. 2")
  tab.click("No. 1 unswept")
  tab
}

test "the next case starts afresh, even during a replay, and Back returns to the last" {
  set_time_limit(120s)
  tab = open_game()
  sweep(tab, ["D4"])
  accuse(tab, "Tom Hay")
  tab.click("Next case")
  expect tab.address() == "/?case=2"
  expect tab.is_visible("12 sweeps left") and tab.is_visible("Sweep D4")
  expect tab.has_text(css(".lens h2"), "Greenhouse doorstep")
  tab.back()
  expect tab.is_visible("The wrong name") and tab.is_visible("Replay the night")
}

test "the next case after the last is the first that's still open" {
  set_time_limit(120s)
  tab = open_game(address: "/?case=1")
  accuse(tab, "Tom Hay")
  tab.visit("/?case=999999")
  open_lineup(tab)
  tab.click(css("dialog .primary"))
  tab.click("Next case")
  expect tab.address() == "/?case=2" and tab.is_visible("Case no. 2")
}

test "a flawless case in an old save offers the first hard case that isn't closed" {
  set_time_limit(120s)
  tab = open_game(save: first_versions_save.replace("]]}", `]],"losses":[]}`))
  expect tab.is_visible("A flawless case") and message(tab) == []
  tab.click("Try a hard case")
  expect tab.is_visible("Hard case no. 1")
  accuse(tab, "Miss Lake")
  tab.click("Next case")
  expect tab.address() == "/?hard=2"
  tab.visit("/?case=77")
  tab.click("Try a hard case")
  expect tab.address() == "/?hard=2" and tab.is_visible("Hard case no. 2")
}

test "Back closes the lineup, so a name that's meant for one case can't close another" {
  set_time_limit(120s)
  tab = open_case_1_after_2()
  open_lineup(tab)
  expect tab.is_visible("Name Miss Lake")
  tab.back()
  expect tab.is_visible("Case no. 2") and not tab.is_visible("Name Miss Lake")
}

test "a row that's lifted in one case can't be dropped in another" {
  set_time_limit(120s)
  tab = open_case_1_after_2()
  carry(tab, "Mrs. Pott", 1)
  tab.back()
  tab.press("space")
  tab.reload()
  expect row_titles(tab)[..2] == ["Mrs. Pott", "Old Moss"]
}

test "whatever was done in one case, the next looks as it does when it's loaded afresh" {
  set_time_limit(120s)
  tab = open_case_1_after_2()
  perform(tab, each(Deed.all))

  // The glass would rightly follow a pointer that was left resting on the courtyard.
  if tab.count(css("dialog")) == 0 { tab.hover("How to play") }
  tab.back()
  arrived = tab.screen()
  tab.reload()
  expect arrived == tab.screen()
}
