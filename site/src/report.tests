import test_tabs { BrowserTab, css, in_row, wait }
import ./helpers {
  accuse, arrange, key_patches_of_case_1, key_patches_of_hard_case_7, move_row, night_of_case_1,
  night_of_hard_case_7, open_game, open_lineup, sweep,
}

with test_tabs

fn verdict(tab: BrowserTab) -> List<Text> { tab.texts(css(".verdict h2, .verdict li")) }

test "four sweeps and the true order make a flawless case" {
  set_time_limit(120s)
  tab = open_game()
  sweep(tab, key_patches_of_case_1)
  arrange(tab, night_of_case_1)
  open_lineup(tab)
  tab.click("Name Lady Vane")
  expect verdict(tab) == [
    "A flawless case",
    "You named Lady Vane.",
    "The patches you swept prove it.",
    "Your whole timeline was right.",
  ]
  expect tab.count(css(".earned")) == 3 and tab.count(css(".truth em")) == 0
  expect tab.is_focused(css("#verdict"))
}

test "a proved name with a wrong timeline earns two stars, and the true order is explained" {
  set_time_limit(120s)
  tab = open_game()
  sweep(tab, ["B1", "E1"])
  accuse(tab, "Lady Vane")
  expect verdict(tab)[0] == "Case proved" and not tab.is_visible("Try a hard case")
  expect tab.texts(css(".earned")) == ["You named Lady Vane.", "The patches you swept prove it."]
  expect tab.texts(css(".truth b")) == night_of_case_1
  expect tab.texts(css(".truth em"))
    == ["third", "sixth", "last", "fifth", "fourth", "second", "first"].map(it => "you said {it}")
  expect tab.texts(css(".truth small")) == [
    "First across the courtyard.",
    "Hay came after Brandt: Hay’s print is on top at D4.",
    "Lake came after Hay: Lake’s print is on top at B1.",
    "Vane came after Lake: Vane’s print is on top at E1.",
    "Vane came before the shower: Vane’s print at E1 has raindrops in it.",
    "Moss came after the shower: Moss’s print at F6 is smooth.",
    "Pott came after Moss: Pott’s print is on top at F6.",
  ]
}

test "a lucky guess is told whom it left out" {
  set_time_limit(120s)
  tab = open_game()
  sweep(tab, ["E1"])
  accuse(tab, "Lady Vane")
  expect verdict(tab)[..3]
    == ["Right, but not proved", "You named Lady Vane.", "Your clues didn’t rule out Hay."]
  expect tab.count(css(".earned")) == 1
}

test "a lucky guess wins two stars in a case whose starting timeline is the true one" {
  set_time_limit(120s)
  tab = open_game(address: "/?case=1726")
  accuse(tab, "Tom Hay")
  expect tab.is_visible("Right, but not proved") and tab.count(css(".earned")) == 2
}

test "a wrong name is told the answer, and can sweep no more" {
  set_time_limit(120s)
  tab = open_game()
  accuse(tab, "Tom Hay")
  expect verdict(tab) == [
    "The wrong name",
    "You named Tom Hay.",
    "Your clues didn’t rule out Vane or Lake.",
    "Your timeline was out of order.",
  ]
  expect tab.is_visible("Lady Vane was the last to leave the greenhouse.")
  expect tab.count(css(".earned")) == 0 and tab.count(css(".sweepable")) == 0
}

test "six sweeps and the true order make a flawless hard case" {
  set_time_limit(120s)
  tab = open_game(address: "/?hard=7")
  sweep(tab, key_patches_of_hard_case_7)
  arrange(tab, night_of_hard_case_7)
  open_lineup(tab)
  expect tab.texts(css(".lineup b")) == ["Mrs. Pott", "Old Moss", "Tom Hay"]
  tab.click("Name Tom Hay")
  expect verdict(tab)[0] == "A flawless case" and tab.count(css(".earned")) == 3
  expect tab.texts(css(".verdict p"))
    == ["Tom Hay, returning, was the last to leave the greenhouse."]
  expect tab.texts(css(".answer b")) == ["Tom Hay, returning"]
  expect not tab.is_visible("Try a hard case")
}

test "a hard case's report and replay go through all nine events" {
  set_time_limit(120s)
  tab = open_game(address: "/?hard=7")
  sweep(tab, ["D1", "B1"])
  accuse(tab, "Tom Hay")
  expect verdict(tab)[..3]
    == ["Right, but not proved", "You named Tom Hay.", "Your clues didn’t rule out Moss."]
  expect tab.texts(css(".truth b")) == night_of_hard_case_7
  expect tab.texts(css(".truth em"))
    == ["seventh", "last", "first", "fourth", "second", "fifth", "sixth"].map(it => "you said {it}")

  // The ninth event runs from 20.5 to 22.8 seconds in.
  wait(21.5s)
  expect tab.texts(css("[aria-current] b")) == ["Lady Vane, returning"]
  wait(3s)
  expect tab.is_visible("The 6 ringed patches settle the night. You swept 0 of them.")
  expect tab.is_visible("Patch D1, swept") and tab.is_visible("Patch B1, swept")
}

test "a timeline that has someone returning before going is judged as it stands" {
  set_time_limit(120s)
  tab = open_game(address: "/?hard=7")
  sweep(tab, ["H1"])
  move_row(tab, "Tom Hay, returning", -1)
  accuse(tab, "Tom Hay")
  expect verdict(tab)[..3]
    == ["Right, but not proved", "You named Tom Hay.", "Your clues didn’t rule out Pott or Moss."]
  said = ["Tom Hay, going", "Tom Hay, returning", "Miss Lake"].flat_map(
    title => tab.texts(in_row(title, css("em")))
  )
  expect said == ["you said eighth", "you said seventh", "you said last"]
}
