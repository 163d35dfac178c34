// The timeline's ticks, and their count.
import test_tabs { css, in_row }
import ./desk/address { address_of }
import ./helpers {
  accuse, arrange, key_patches_of_case_1, key_patches_of_hard_case_7, move_row, night_of_case_1,
  objection, open_game, row_titles, sweep, tally, ticked,
}
import ./rules/dealer { deal, hard, ordinary }
import ./wording

with test_tabs

test "a row is ticked by its own position, whatever the others and its notes say" {
  set_time_limit(120s)
  tab = open_game()
  expect ticked(tab) == [] and tally(tab) == "0 of 7 in place"
  sweep(tab, key_patches_of_case_1)
  expect ticked(tab) == [] and tally(tab) == "0 of 7 in place"
  move_row(tab, "Colonel Brandt", -2)
  expect ticked(tab) == ["Colonel Brandt"] and tally(tab) == "1 of 7 in place"

  move_row(tab, "Mrs. Pott", 5)
  expect ticked(tab) == ["Colonel Brandt", "Lady Vane", "Mrs. Pott"]
  expect tally(tab) == "3 of 7 in place"
  expect tab.texts(in_row("Lady Vane", css(".clash"))).has("rain-pitted")
  expect objection(tab)
    == "This order can’t be right. Hay came before the shower: Hay’s print at D4 has raindrops in it."
  tab.reload()
  expect ticked(tab) == ["Colonel Brandt", "Lady Vane", "Mrs. Pott"]
  expect tally(tab) == "3 of 7 in place"
}

test "the true order is all ticked, and a row that's moved or pushed along loses its tick" {
  set_time_limit(120s)
  tab = open_game()
  sweep(tab, key_patches_of_case_1)
  arrange(tab, night_of_case_1)
  expect ticked(tab) == row_titles(tab) and tally(tab) == "7 of 7 in place"
  expect objection(tab) == "Every row is in its place."
  move_row(tab, "Colonel Brandt", 5)
  expect ticked(tab) == ["Mrs. Pott"] and tally(tab) == "1 of 7 in place"
  move_row(tab, "Colonel Brandt", -5)
  accuse(tab, "Lady Vane")
  expect tab.count(css(".earned")) == 3 and tab.count(css(".tick, .count")) == 0
}

test "two rows that the clues leave open aren't ticked, whichever way round they are" {
  set_time_limit(120s)
  tab = open_game()
  sweep(tab, ["D4", "B1", "E1", "H2", "G6"])
  both_ways: List<List<Text>> = [["Mrs. Pott", "Old Moss"], ["Old Moss", "Mrs. Pott"]]
  for last_two in both_ways {
    arrange(tab, night_of_case_1[..5] + last_two)
    expect ticked(tab) == row_titles(tab)[..5] and tally(tab) == "5 of 7 in place"
    expect objection(tab)
      == "This order fits every clue you’ve found. Is it the only one that does?"
  }

  sweep(tab, ["F6"])
  expect tally(tab) == "7 of 7 in place"
}

test "with nothing swept, the true order gets no tick, and still earns its star" {
  set_time_limit(120s)
  tab = open_game()
  arrange(tab, night_of_case_1)
  expect ticked(tab) == [] and tally(tab) == "0 of 7 in place"
  expect objection(tab).starts_with("No clues yet.")
  accuse(tab, "Lady Vane")
  expect tab.texts(css(".earned")) == ["You named Lady Vane.", "Your whole timeline was right."]
}

test "a hard case's ticks cost no sweeps, and keep up with a second tab" {
  set_time_limit(120s)
  first = open_game(address: "/?hard=7")
  sweep(first, key_patches_of_hard_case_7)
  expect ticked(first) == ["Colonel Brandt", "Tom Hay, returning"]
  expect tally(first) == "2 of 9 in place" and first.is_visible("6 sweeps left")

  second = open_game(address: "/?hard=7")
  move_row(first, "Tom Hay, going", -6)
  for tab in [first, second] {
    expect ticked(tab) == ["Tom Hay, going", "The midnight shower", "Tom Hay, returning"]
    expect tally(tab) == "3 of 9 in place"
  }
}

test "on a narrow phone, a tick covers no name or note" {
  set_time_limit(120s)
  id = each(ordinary(1), hard(29))
  mystery = deal(id)
  tab = open_game(address: "/{address_of(id)}")
  tab.resize(360, 740)
  for patch in mystery.key_patches() { sweep(tab, [patch.label()]) }
  arrange(tab, mystery.night.order.events.map(wording.title))
  ticks = tab.bounding_boxes(css(".tick"))
  words = tab.bounding_boxes(css(".timetable b, .timetable small, .note"))
  expect ticks.size == mystery.night.order.events.size
  expect ticks.all(tick => tick.x >= 0.0 and not words.any(word => word.overlaps(tick)))
  expect not tab.overflows_horizontally(css("html"))
}
