import test_tabs { BrowserTab, css, role }
import ./desk/address { address_of }
import ./helpers {
  accuse, carry, color_in_patch, move_row, open_game, open_lineup, owner, sweep, timeline,
}
import ./rules/dealer { deal, hard, ordinary }
import ./wording

with test_tabs

test "sweeps, the timeline and the verdict all outlast a reload" {
  set_time_limit(120s)
  tab = open_game()
  sweep(tab, ["D4"])
  move_row(tab, "Old Moss", -1)
  tab.reload()
  expect tab.is_visible("11 sweeps left") and timeline(tab)[0] == "Old Moss"
  expect owner(color_in_patch(tab, "D4")) == "Hay"
  accuse(tab, "Tom Hay")
  tab.reload()
  expect tab.is_visible("The wrong name")
}

test "the next case starts afresh, even during a replay, and Back returns to the last" {
  set_time_limit(120s)
  tab = open_game()
  sweep(tab, ["D4"])
  accuse(tab, "Tom Hay")
  tab.click("Next case")
  expect tab.address() == "/?case=2"
  expect tab.is_visible("12 sweeps left") and tab.is_visible("Sweep D4")
  expect tab.has_text(css(".lens h2"), "Greenhouse doorstep")
  tab.back()
  expect tab.is_visible("The wrong name") and tab.is_visible("Replay the night")
}

test "the next case after the last is the first that's still open" {
  set_time_limit(120s)
  tab = open_game(address: "/?case=1")
  accuse(tab, "Tom Hay")
  tab.visit("/?case=999999")
  open_lineup(tab)
  tab.click(css("dialog .primary"))
  tab.click("Next case")
  expect tab.address() == "/?case=2" and tab.is_visible("Case no. 2")
}

// Back then leads to case 2, where Miss Lake isn't a suspect.
fn open_case_1_after_2() -> BrowserTab {
  tab = open_game(address: "/?case=2")
  tab.click("Case no. 2")
  tab.click("No. 1 unswept")
  tab
}

test "Back closes the lineup, so a name that's meant for one case can't close another" {
  set_time_limit(120s)
  tab = open_case_1_after_2()
  open_lineup(tab)
  expect tab.is_visible("Name Miss Lake")
  tab.back()
  expect tab.is_visible("Case no. 2") and not tab.is_visible("Name Miss Lake")
}

test "a row that's lifted in one case can't be dropped in another" {
  set_time_limit(120s)
  tab = open_case_1_after_2()
  carry(tab, "Mrs. Pott", 1)
  tab.back()
  tab.press("space")
  tab.reload()
  expect timeline(tab)[..2] == ["Mrs. Pott", "Old Moss"]
}

type Deed = sweep | point | move_row | lift_row | open_lineup | accuse

fn perform(tab: BrowserTab, deed: Deed) {
  match deed {
    :sweep => sweep(tab, ["D4"])
    :point => tab.hover("Stables doorstep 1")
    :move_row => move_row(tab, "Old Moss", 2)
    :lift_row => tab.press_in("Move Old Moss", "space")
    :open_lineup => open_lineup(tab)
    :accuse => accuse(tab, "Tom Hay")
  }
}

test "whatever was done in one case, the next looks as it does when it's loaded afresh" {
  set_time_limit(120s)
  tab = open_case_1_after_2()
  perform(tab, each(Deed.all))

  // The glass would rightly follow a pointer that was left resting on the courtyard.
  if tab.count(css("dialog")) == 0 { tab.hover("How to play") }
  tab.back()
  arrived = tab.screen()
  tab.reload()
  expect arrived == tab.screen()
}

test "a link opens its case, and any other address opens the latest" {
  set_time_limit(120s)
  tab = open_game(address: "/?case=77")
  for address in ["/", "/?case=0", "/?case=mud", "/?case=1000000"] {
    tab.visit(address)
    expect tab.address() == "/?case=77"
  }
}

test "two tabs on one case share its sweeps and its verdict" {
  set_time_limit(120s)
  (first, second) = (open_game(), open_game())
  sweep(first, ["A1"])
  sweep(second, ["A2"])
  expect first.is_visible("10 sweeps left") and second.is_visible("10 sweeps left")
  open_lineup(second)
  accuse(first, "Tom Hay")
  expect second.is_visible("The wrong name") and second.count(css("dialog")) == 0
}

test "a case can be played when the save is damaged and there's no room for another" {
  set_time_limit(120s)
  tab = open_game(save: "\{ mud", is_full: true)
  sweep(tab, ["A1", "A2"])
  expect tab.is_visible("10 sweeps left")
}

// The rules' own tests run as native code, and the page runs as JavaScript.
test "the page deals the nights that the dealer's tests pin" {
  set_time_limit(120s)
  case_id = each(ordinary(2), ordinary(300), ordinary(999_999), hard(2), hard(999_999))
  dealt = deal(case_id)
  tab = open_game(address: "/{address_of(case_id)}")
  accuse(tab, dealt.answer.person.full_name)
  expect tab.texts(css(".truth small"))[1..] == dealt.chain.map(wording.explain)
}

const first_versions_save = `{"latest":77,"inquiries":[[77,{"swept":[{"column":1,"row":5},`
  + `{"column":6,"row":1}],"timeline":{"events":[{"crossing":"colonel"},{"crossing":"painter"},`
  + `{"crossing":"gardener"},{"crossing":"groom"},"shower",{"crossing":"heiress"},`
  + `{"crossing":"cook"}]},"accused":"cook"}]]}`

test "a game that the first version saved keeps its three stars" {
  set_time_limit(120s)
  tab = open_game(save: first_versions_save)
  expect tab.address() == "/?case=77" and tab.is_visible("A flawless case")
}

test "a tab that missed the verdict can't sweep or spoil the closed case" {
  set_time_limit(120s)
  tab = open_game(address: "/?case=77")
  tab.store(:local, "casebook", first_versions_save, is_heard: false)
  sweep(tab, ["E5"])
  tab.reload()
  expect tab.is_visible("A flawless case")
  expect tab.is_visible("The 4 ringed patches settle the night. You swept 2 of them.")
}

// Case 77 is closed with three stars, and case 5 has A6 swept and the Colonel first.
const two_cases = first_versions_save.replace("]]}", "],{open_case_5}]}")

const open_case_5 = `[5,{"swept":[{"column":0,"row":5}],`
  + `"timeline":{"events":[{"crossing":"colonel"},{"crossing":"painter"},{"crossing":"gardener"},`
  + `{"crossing":"groom"},"shower",{"crossing":"heiress"},{"crossing":"cook"}]},"accused":null}]`

const bad_sweep_in_case_5 = two_cases.replace(`"column":0`, `"column":99`)

test "a bad sweep in one case starts it afresh, and costs no other its stars" {
  set_time_limit(120s)
  tab = open_game(address: "/?case=77", save: bad_sweep_in_case_5)
  expect tab.is_visible("A flawless case")
  tab.visit("/?case=5")
  expect tab.is_visible("12 sweeps left") and timeline(tab)[0] == "Mrs. Pott"
  sweep(tab, ["A1"])
  tab.reload()
  expect tab.is_visible("11 sweeps left")
  tab.visit("/?case=77")
  expect tab.is_visible("A flawless case")
  expect tab.stored(:local, "casebook.unread") == bad_sweep_in_case_5
}

test "a bad note of the latest case opens case 1, and costs no work" {
  set_time_limit(120s)
  tab = open_game(save: two_cases.replace(`"latest":77`, `"latest":0`))
  expect tab.address() == "/?case=1" and message(tab) == []
  tab.visit("/?case=5")
  expect tab.is_visible("11 sweeps left") and tab.is_visible("Patch A6")
  expect timeline(tab)[0] == "Colonel Brandt"
  tab.visit("/?case=77")
  expect tab.is_visible("A flawless case")
}

test "damage that comes while a tab is open costs no sound case, whether or not the tab hears of it" {
  set_time_limit(120s)
  tab = open_game()

  // The tab then holds a casebook of its own, which doesn't have case 77.
  if each(false, true) { sweep(tab, ["H6"]) }
  tab.store(:local, "casebook", bad_sweep_in_case_5, is_heard: each(true, false))
  sweep(tab, ["A1"])
  expect message(tab) == [case_5_is_lost]
  tab.reload()
  expect tab.is_visible("11 sweeps left")
  tab.visit("/?case=77")
  expect tab.is_visible("A flawless case")
  expect tab.stored(:local, "casebook.unread") == bad_sweep_in_case_5
}

test "with no room to save, the sound cases still show, and all is saved once there's room" {
  set_time_limit(120s)
  tab = open_game(save: bad_sweep_in_case_5, is_full: true)
  expect tab.is_visible("A flawless case") and message(tab) == [case_5_is_lost]
  tab.click("Next case")
  sweep(tab, ["A1", "A2"])
  expect tab.is_visible("10 sweeps left")
  expect tab.stored(:local, "casebook") == bad_sweep_in_case_5
  tab.set_storage_full(false)
  sweep(tab, ["A3"])
  tab.reload()
  expect tab.is_visible("9 sweeps left")
  tab.visit("/?case=77")
  expect tab.is_visible("A flawless case")
  expect tab.stored(:local, "casebook.unread") == bad_sweep_in_case_5
}

fn message(tab: BrowserTab) -> List<Text> { tab.texts(css(".losses [role=alert]")) }

const damaged = "Your saved game was damaged. "
const case_5_is_lost = damaged + "The work on case 5 couldn’t be read, so that case starts afresh."

test "lost work is reported until the message is dismissed, and then never again" {
  set_time_limit(120s)
  tab = open_game(address: "/?case=77", save: bad_sweep_in_case_5)
  expect message(tab) == [case_5_is_lost]

  // This saves over the damaged text.
  tab.visit("/?case=5")
  tab.reload()
  expect message(tab) == [case_5_is_lost]

  tab.click("Dismiss")
  expect message(tab) == [] and tab.is_focused(css("h1"))
  sweep(tab, ["A1"])
  tab.reload()
  expect message(tab) == [] and tab.is_visible("11 sweeps left")
  tab.click("Case no. 5")
  for _ in 0..6 { tab.click("Later cases") }
  expect tab.texts(css("dialog a")).has("No. 77 ★★★")
}

test "a lost case whose number can't be read is counted" {
  set_time_limit(120s)
  tab = open_game(save: two_cases.replace("[5,", "[0,"))
  expect tab.is_visible("A flawless case")
  expect message(tab)
    == [damaged + "The work on one case couldn’t be read, so that case starts afresh."]
}

const all_is_lost = damaged + "None of the saved work could be read, so every case starts afresh."

test "a save that can't be split is reported, and a first visit or a sound save isn't" {
  set_time_limit(120s)
  tab = open_game()
  expect tab.address() == "/?case=1" and tab.is_visible("12 sweeps left") and message(tab) == []
  tab.store(:local, "casebook", "\{ mud")
  tab.visit("/")
  expect tab.address() == "/?case=1" and tab.is_visible("12 sweeps left")
  expect message(tab) == [all_is_lost]
  tab.store(:local, "casebook", two_cases)
  tab.visit("/")
  expect tab.is_visible("A flawless case") and message(tab) == []
}

test "a message that's dismissed in one tab goes from the other, and new damage brings another" {
  set_time_limit(120s)
  (first, second) = (open_game(save: bad_sweep_in_case_5), open_game())
  expect message(second) == [case_5_is_lost]
  first.click("Dismiss")
  expect message(second) == []
  second.reload()
  expect message(second) == []
  second.store(:local, "casebook", "\{ mud")
  expect message(second) == [all_is_lost]
}

test "dismissing a message doesn't dismiss a loss that it didn't show" {
  set_time_limit(120s)
  tab = open_game(save: bad_sweep_in_case_5)
  tab.store(:local, "casebook", "\{ mud", is_heard: false)
  tab.click("Dismiss")
  expect message(tab) == [all_is_lost]
}

test "with no room to save, a message can still be dismissed" {
  set_time_limit(120s)
  tab = open_game(save: bad_sweep_in_case_5, is_full: true)
  tab.click(css(".losses button"))
  tab.click("Next case")
  sweep(tab, ["A1"])
  expect message(tab) == [] and tab.is_visible("11 sweeps left")
}

test "on a phone, a message about many cases fits above the courtyard, and play goes on" {
  set_time_limit(120s)
  entries = List.filled_by(300, index => "[{999_000 + index},null]")
  tab = open_game(save: "\{\"inquiries\":[{entries.join(",")}]}")
  tab.resize(360, 740)
  expect tab.has_text(css(".losses"), "999298 and 999299 couldn’t be read")
  (note, yard) = (tab.bounding_box(css(".losses")), tab.bounding_box(css("#yard")))
  expect note.y + note.height <= yard.y and yard.y + yard.height <= 740.0
  expect not tab.overflows_horizontally(css("html"))
  tab.tap("Sweep D4")
  expect tab.is_visible("11 sweeps left") and message(tab).size == 1

  // The courtyard moves up to where the button was.
  tab.double_click("Dismiss")
  expect tab.is_visible("11 sweeps left") and message(tab) == []
}

// This sweeps A1 in case 7, and then A1 and A2 in hard case 7.
fn work_on_both_sevens() -> BrowserTab {
  tab = open_game(address: "/?case=7")
  sweep(tab, ["A1"])
  tab.visit("/?hard=7")
  expect tab.is_visible("Hard case no. 7") and tab.is_visible("12 sweeps left")
  expect timeline(tab).size == 9
  sweep(tab, ["A1", "A2"])
  tab
}

test "hard case 7 and case 7 have separate work, and an address picks between them" {
  set_time_limit(120s)
  tab = work_on_both_sevens()
  for address in ["/?hard=0", "/", "/?hard=1000000", "/?hard=-7", "/?case=-7"] {
    tab.visit(address)
    expect tab.address() == "/?hard=7" and tab.is_visible("10 sweeps left")
  }

  tab.visit("/?case=7&hard=7")
  expect tab.is_visible("Case no. 7") and tab.is_visible("11 sweeps left")
  tab.visit("/?hard=mud")
  expect tab.address() == "/?case=7"
  tab.visit("/?case=0&hard=7")
  expect tab.is_visible("Hard case no. 7") and tab.is_visible("10 sweeps left")
}

test "damage to hard case 7 starts it afresh, names it, and spares case 7" {
  set_time_limit(120s)
  tab = work_on_both_sevens()
  text = tab.stored(:local, "casebook") else panic("the work was saved")
  tab.store(:local, "casebook", text.replace(`"row":1`, `"row":99`), is_heard: false)
  tab.reload()
  expect tab.is_visible("12 sweeps left") and timeline(tab).size == 9
  expect message(tab)
    == [damaged + "The work on hard case 7 couldn’t be read, so that case starts afresh."]
  tab.visit("/?case=7")
  expect tab.is_visible("11 sweeps left")
}

test "two tabs share a hard case's work, while a third plays the case with its number" {
  set_time_limit(120s)
  (first, second) = (open_game(address: "/?hard=7"), open_game(address: "/?hard=7"))
  third = open_game(address: "/?case=7")
  sweep(first, ["A1"])
  sweep(third, ["A3"])
  sweep(second, ["A2"])
  move_row(second, "Tom Hay, going", -6)
  expect first.is_visible("10 sweeps left") and timeline(first)[0] == "Tom Hay, going"
  expect third.is_visible("11 sweeps left") and timeline(third)[0] == "Mrs. Pott"
}

test "a flawless case in an old save offers the first hard case that isn't closed" {
  set_time_limit(120s)
  tab = open_game(save: first_versions_save.replace("]]}", `]],"losses":[]}`))
  expect tab.is_visible("A flawless case") and message(tab) == []
  tab.click("Try a hard case")
  expect tab.is_visible("Hard case no. 1")
  accuse(tab, "Miss Lake")
  tab.click("Next case")
  expect tab.address() == "/?hard=2"
  tab.visit("/?case=77")
  tab.click("Try a hard case")
  expect tab.address() == "/?hard=2" and tab.is_visible("Hard case no. 2")
}

// The version before the spare copy wrote this. Case 1 has three stars, and hard case 7 two sweeps.
const save_without_a_spare = `{"latest":-7,"inquiries":[[1,{"swept":[{"column":3,"row":3},`
  + `{"column":1,"row":0},{"column":4,"row":0},{"column":5,"row":5}],"timeline":{"events":[`
  + `{"crossing":"colonel"},{"crossing":"groom"},{"crossing":"painter"},{"crossing":"heiress"},`
  + `"shower",{"crossing":"gardener"},{"crossing":"cook"}]},"accused":"heiress"}],[-7,{"swept":[`
  + `{"column":7,"row":0},{"column":5,"row":3}],"timeline":{"events":[{"crossing":"cook"},`
  + `{"crossing":"gardener"},{"crossing":"colonel"},"shower",{"going":"heiress"},`
  + `{"returning":"heiress"},{"going":"groom"},{"returning":"groom"},{"crossing":"painter"}]}}]],`
  + `"losses":[]}`

test "a save from before the spare copy carries over whole" {
  set_time_limit(120s)
  tab = open_game(save: save_without_a_spare)
  expect tab.address() == "/?hard=7" and tab.is_visible("10 sweeps left")
  expect tab.count(role(:alert)) == 0 and tab.stored(:local, "casebook") == save_without_a_spare
  tab.visit("/?case=1")
  expect tab.is_visible("A flawless case") and tab.count(css(".earned")) == 3
}

test "a page with no room for a spare copy says so, until that's dismissed" {
  set_time_limit(120s)
  tab = open_game(save: save_without_a_spare, is_full: true)
  expect tab.has_text(role(:alert), "a crash of the browser can undo the last minute")
  tab.click("Dismiss")
  expect tab.count(role(:alert)) == 0 and tab.is_focused(css("h1"))
}

test "the spare copy follows every tab's work, and doesn't undo that of an older version" {
  set_time_limit(120s)
  (first, second) = (open_game(), open_game(address: "/?hard=7"))
  sweep(first, ["A1"])
  sweep(second, ["A2"])
  expect first.stored_file("spare")?.text() == first.stored(:local, "casebook")
  second.close()

  // That version writes the save alone.
  first.store(:local, "casebook", save_without_a_spare, is_heard: false)
  first.visit("/")
  expect first.stored(:local, "casebook") == save_without_a_spare
  expect first.stored_file("spare")?.text() == save_without_a_spare
}
