// The timeline's rows, their notes, and the line below them.
import test_tabs { css, in_row }
import ./helpers { move_row, objection, open_game, open_lineup, row_titles, sweep }

with test_tabs

test "each row gives a route, and those from the greenhouse stand out" {
  set_time_limit(120s)
  tab = open_game()
  expect tab.texts(css(".who small")) == [
    "House → Stables", "Stables → House", "House → Greenhouse", "Greenhouse → Kitchen",
    "Greenhouse → House", "Greenhouse → Kitchen",
  ]
  expect tab.texts(css(".leaver")) == tab.texts(css(".who small"))[3..]
  expect tab.count(css(".note")) == 0
}

test "each clue is noted once, beside the person whose print shows it" {
  set_time_limit(120s)
  tab = open_game()
  sweep(tab, ["D4", "E6", "E5"])
  expect tab.texts(in_row("Tom Hay", css(".note"))) == ["rain-pitted", "over Brandt"]
  expect tab.texts(in_row("Mrs. Pott", css(".note"))) == ["smooth", "over Hay"]
  expect tab.texts(in_row("Colonel Brandt", css(".note"))) == ["rain-pitted"]
  expect tab.count(css(".note")) == 5
}

test "an order is objected to until it fits the clues that were found" {
  set_time_limit(120s)
  tab = open_game()
  expect objection(tab).starts_with("No clues yet.")
  sweep(tab, ["F6"])
  expect objection(tab)
    == "This order can’t be right. Moss came after the shower: Moss’s print at F6 is smooth."
  move_row(tab, "The midnight shower", -3)
  expect objection(tab)
    == "This order can’t be right. Pott came after Moss: Pott’s print is on top at F6."
  expect tab.texts(css(".clash")) == ["over Moss"]
  move_row(tab, "Mrs. Pott", 1)
  expect objection(tab).starts_with("This order fits every clue")
  expect tab.count(css(".clash")) == 0
}

test "a hard case has nine rows, and objects from the start to a returning above its going" {
  set_time_limit(120s)
  tab = open_game(address: "/?hard=7")
  expect row_titles(tab) == [
    "Mrs. Pott", "Old Moss", "Colonel Brandt", "The midnight shower", "Lady Vane, going",
    "Lady Vane, returning", "Tom Hay, going", "Tom Hay, returning", "Miss Lake",
  ]
  expect tab.texts(css(".who small"))[3..7]
    == ["Kitchen → Stables", "Stables → Kitchen", "House → Greenhouse", "Greenhouse → House"]
  expect objection(tab).starts_with("No clues yet.") and tab.count(css(".clash")) == 0
  move_row(tab, "Tom Hay, returning", -1)
  expect objection(tab) == "This order can’t be right. Hay went before he returned."
  expect tab.texts(in_row("Tom Hay, returning", css(".clash"))) == ["after going"]
  open_lineup(tab)
  expect tab.texts(css(".doubt")) == ["Your timeline still has someone returning before going."]
}

test "a note is beside the crossing whose print shows it, and names the crossing below" {
  set_time_limit(120s)
  tab = open_game(address: "/?hard=7")
  sweep(tab, ["H1", "C3"])
  expect tab.texts(in_row("Tom Hay, going", css(".note"))) == ["rain-pitted"]
  expect tab.texts(in_row("Miss Lake", css(".note"))) == ["rain-pitted", "over Hay going"]
  expect tab.texts(in_row("Tom Hay, returning", css(".note")))
    == ["after going", "smooth", "over Vane going"]
  expect tab.texts(css(".finding")) == ["The print of Hay returning covers that of Vane going."]
}

test "the longest name and its notes fit a phone" {
  set_time_limit(120s)
  tab = open_game(address: "/?hard=29")
  tab.resize(360, 740)
  sweep(tab, ["H4"])
  expect tab.texts(in_row("Colonel Brandt, returning", css(".note"))).has("over Moss returning")
  list = tab.bounding_box(css(".timetable ul"))
  expect tab.bounding_boxes(css(".note")).all(note => note.x + note.width <= list.x + list.width)
  expect not tab.overflows_horizontally(css("html"))
}
