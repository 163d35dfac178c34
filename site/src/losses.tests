// Damaged saves: what is kept of them, and what the player is told.
import test_tabs { css }
import ./helpers { first_versions_save, message, open_game, row_titles, sweep, work_on_both_sevens }

with test_tabs

// Case 77 is closed with three stars, and case 5 has A6 swept and the Colonel first.
const two_cases = first_versions_save.replace("]]}", "],{open_case_5}]}")

const open_case_5 = `[5,{"swept":[{"column":0,"row":5}],`
  + `"timeline":{"events":[{"crossing":"colonel"},{"crossing":"painter"},{"crossing":"gardener"},`
  + `{"crossing":"groom"},"shower",{"crossing":"heiress"},{"crossing":"cook"}]},"accused":null}]`

const bad_sweep_in_case_5 = two_cases.replace(`"column":0`, `"column":99`)

const damaged = "Your saved game was damaged. "

const case_5_is_lost = damaged + "The work on case 5 couldn’t be read, so that case starts afresh."

const all_is_lost = damaged + "None of the saved work could be read, so every case starts afresh."

test "a bad sweep in one case starts it afresh, and costs no other its stars" {
  set_time_limit(120s)
  tab = open_game(address: "/?case=77", save: bad_sweep_in_case_5)
  expect tab.is_visible("A flawless case")
  tab.visit("/?case=5")
  expect tab.is_visible("12 sweeps left") and row_titles(tab)[0] == "Mrs. Pott"
  sweep(tab, ["A1"])
  tab.reload()
  expect tab.is_visible("11 sweeps left")
  tab.visit("/?case=77")
  expect tab.is_visible("A flawless case")
  expect tab.stored(:local, "casebook.unread") == bad_sweep_in_case_5
}

test "a bad note of the latest case opens case 1, and costs no work" {
  set_time_limit(120s)
  tab = open_game(save: two_cases.replace(`"latest":77`, `"latest":0`))
  expect tab.address() == "/?case=1" and message(tab) == []
  tab.visit("/?case=5")
  expect tab.is_visible("11 sweeps left") and tab.is_visible("Patch A6")
  expect row_titles(tab)[0] == "Colonel Brandt"
  tab.visit("/?case=77")
  expect tab.is_visible("A flawless case")
}

test "damage to hard case 7 starts it afresh, names it, and spares case 7" {
  set_time_limit(120s)
  tab = work_on_both_sevens()
  text = tab.stored(:local, "casebook") else panic("the work was saved")
  tab.store(:local, "casebook", text.replace(`"row":1`, `"row":99`), is_heard: false)
  tab.reload()
  expect tab.is_visible("12 sweeps left") and row_titles(tab).size == 9
  expect message(tab)
    == [damaged + "The work on hard case 7 couldn’t be read, so that case starts afresh."]
  tab.visit("/?case=7")
  expect tab.is_visible("11 sweeps left")
}

test "damage that comes while a tab is open costs no sound case, whether or not the tab hears of it" {
  set_time_limit(120s)
  tab = open_game()

  // The tab then holds a casebook of its own, which doesn't have case 77.
  if each(false, true) { sweep(tab, ["H6"]) }
  tab.store(:local, "casebook", bad_sweep_in_case_5, is_heard: each(true, false))
  sweep(tab, ["A1"])
  expect message(tab) == [case_5_is_lost]
  tab.reload()
  expect tab.is_visible("11 sweeps left")
  tab.visit("/?case=77")
  expect tab.is_visible("A flawless case")
  expect tab.stored(:local, "casebook.unread") == bad_sweep_in_case_5
}

test "a case can be played when the save is damaged and there's no room for another" {
  set_time_limit(120s)
  tab = open_game(save: "\{ mud", is_full: true)
  sweep(tab, ["A1", "A2"])
  expect tab.is_visible("10 sweeps left")
}

test "with no room to save, the sound cases still show, and all is saved once there's room" {
  set_time_limit(120s)
  tab = open_game(save: bad_sweep_in_case_5, is_full: true)
  expect tab.is_visible("A flawless case") and message(tab) == [case_5_is_lost]
  tab.click("Next case")
  sweep(tab, ["A1", "A2"])
  expect tab.is_visible("10 sweeps left")
  expect tab.stored(:local, "casebook") == bad_sweep_in_case_5
  tab.set_storage_full(false)
  sweep(tab, ["A3"])
  tab.reload()
  expect tab.is_visible("9 sweeps left")
  tab.visit("/?case=77")
  expect tab.is_visible("A flawless case")
  expect tab.stored(:local, "casebook.unread") == bad_sweep_in_case_5
}

test "a lost case whose number can't be read is counted" {
  set_time_limit(120s)
  tab = open_game(save: two_cases.replace("[5,", "[0,"))
  expect tab.is_visible("A flawless case")
  expect message(tab)
    == [damaged + "The work on one case couldn’t be read, so that case starts afresh."]
}

test "a save that can't be split is reported, and a first visit or a sound save isn't" {
  set_time_limit(120s)
  tab = open_game()
  expect tab.address() == "/?case=1" and tab.is_visible("12 sweeps left") and message(tab) == []
  tab.store(:local, "casebook", "\{ mud")
  tab.visit("/")
  expect tab.address() == "/?case=1" and tab.is_visible("12 sweeps left")
  expect message(tab) == [all_is_lost]
  tab.store(:local, "casebook", two_cases)
  tab.visit("/")
  expect tab.is_visible("A flawless case") and message(tab) == []
}

test "lost work is reported until the message is dismissed, and then never again" {
  set_time_limit(120s)
  tab = open_game(address: "/?case=77", save: bad_sweep_in_case_5)
  expect message(tab) == [case_5_is_lost]

  // This saves over the damaged text.
  tab.visit("/?case=5")
  tab.reload()
  expect message(tab) == [case_5_is_lost]

  tab.click("Dismiss")
  expect message(tab) == [] and tab.is_focused(css("h1"))
  sweep(tab, ["A1"])
  tab.reload()
  expect message(tab) == [] and tab.is_visible("11 sweeps left")
  tab.click("Case no. 5")
  for _ in 0..6 { tab.click("Later cases") }
  expect tab.texts(css("dialog a")).has("No. 77 ★★★")
}

test "a message that's dismissed in one tab goes from the other, and new damage brings another" {
  set_time_limit(120s)
  (first, second) = (open_game(save: bad_sweep_in_case_5), open_game())
  expect message(second) == [case_5_is_lost]
  first.click("Dismiss")
  expect message(second) == []
  second.reload()
  expect message(second) == []
  second.store(:local, "casebook", "\{ mud")
  expect message(second) == [all_is_lost]
}

test "dismissing a message doesn't dismiss a loss that it didn't show" {
  set_time_limit(120s)
  tab = open_game(save: bad_sweep_in_case_5)
  tab.store(:local, "casebook", "\{ mud", is_heard: false)
  tab.click("Dismiss")
  expect message(tab) == [all_is_lost]
}

test "with no room to save, a message can still be dismissed" {
  set_time_limit(120s)
  tab = open_game(save: bad_sweep_in_case_5, is_full: true)
  tab.click(css(".losses button"))
  tab.click("Next case")
  sweep(tab, ["A1"])
  expect message(tab) == [] and tab.is_visible("11 sweeps left")
}

test "on a phone, a message about many cases fits above the courtyard, and play goes on" {
  set_time_limit(120s)
  entries = List.filled_by(300, index => "[{999_000 + index},null]")
  tab = open_game(save: "\{\"inquiries\":[{entries.join(",")}]}")
  tab.resize(360, 740)
  expect tab.has_text(css(".losses"), "999298 and 999299 couldn’t be read")
  (note, yard) = (tab.bounding_box(css(".losses")), tab.bounding_box(css("#yard")))
  expect note.y + note.height <= yard.y and yard.y + yard.height <= 740.0
  expect not tab.overflows_horizontally(css("html"))
  tab.tap("Sweep D4")
  expect tab.is_visible("11 sweeps left") and message(tab).size == 1

  // The courtyard moves up to where the button was.
  tab.double_click("Dismiss")
  expect tab.is_visible("11 sweeps left") and message(tab) == []
}
