// Work that outlasts a reload, is shared between tabs, or was saved by an older version.
// losses.tests has the damaged saves.
import test_tabs { css, role }
import ../helpers {
  accuse, color_in_patch, first_versions_save, move_row, open_game, open_lineup, owner, row_titles,
  save_without_a_spare, sweep,
}

with test_tabs

test "sweeps, the timeline and the verdict all outlast a reload" {
  set_time_limit(120s)
  tab = open_game()
  sweep(tab, ["D4"])
  move_row(tab, "Old Moss", -1)
  tab.reload()
  expect tab.is_visible("11 sweeps left") and row_titles(tab)[0] == "Old Moss"
  expect owner(color_in_patch(tab, "D4")) == "Hay"
  accuse(tab, "Tom Hay")
  tab.reload()
  expect tab.is_visible("The wrong name")
}

test "two tabs on one case share its sweeps and its verdict" {
  set_time_limit(120s)
  (first, second) = (open_game(), open_game())
  sweep(first, ["A1"])
  sweep(second, ["A2"])
  expect first.is_visible("10 sweeps left") and second.is_visible("10 sweeps left")
  open_lineup(second)
  accuse(first, "Tom Hay")
  expect second.is_visible("The wrong name") and second.count(css("dialog")) == 0
}

test "two tabs share a hard case's work, while a third plays the case with its number" {
  set_time_limit(120s)
  (first, second) = (open_game(address: "/?hard=7"), open_game(address: "/?hard=7"))
  third = open_game(address: "/?case=7")
  sweep(first, ["A1"])
  sweep(third, ["A3"])
  sweep(second, ["A2"])
  move_row(second, "Tom Hay, going", -6)
  expect first.is_visible("10 sweeps left") and row_titles(first)[0] == "Tom Hay, going"
  expect third.is_visible("11 sweeps left") and row_titles(third)[0] == "Mrs. Pott"
}

test "a tab that missed the verdict can't sweep or spoil the closed case" {
  set_time_limit(120s)
  tab = open_game(address: "/?case=77")
  tab.store(:local, "casebook", first_versions_save, is_heard: false)
  sweep(tab, ["E5"])
  tab.reload()
  expect tab.is_visible("A flawless case")
  expect tab.is_visible("The 4 ringed patches settle the night. You swept 2 of them.")
}

test "a game that the first version saved keeps its three stars" {
  set_time_limit(120s)
  tab = open_game(save: first_versions_save)
  expect tab.address() == "/?case=77" and tab.is_visible("A flawless case")
}

test "a save from before the spare copy carries over whole" {
  set_time_limit(120s)
  tab = open_game(save: save_without_a_spare)
  expect tab.address() == "/?hard=7" and tab.is_visible("10 sweeps left")
  expect tab.count(role(:alert)) == 0 and tab.stored(:local, "casebook") == save_without_a_spare
  tab.visit("/?case=1")
  expect tab.is_visible("A flawless case") and tab.count(css(".earned")) == 3
}
