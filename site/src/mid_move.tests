// What the timeline says of the order while a row is being moved.
import random
import test_tabs { BrowserTab, css, in_row, wait }
import ./desk/address { address_of }
import ./helpers {
  Grip, arrange, call_off, carry, key_patches_of_case_1, lift, move_row, night_of_case_1, objection,
  open_game, row_titles, sweep, tally, ticked,
}
import ./rules/clues { Clue, clues_in, known_from_the_start, notes_on }
import ./rules/dealer { deal, hard, ordinary }
import ./rules/ticks { rows_in_place }
import ./rules/timeline { Event, Timeline }
import ./wording

with test_tabs

// This goes by where things are drawn. A lifted row counts as being in its gap.
fn order_on_screen(tab: BrowserTab, events: [Event]) -> Timeline {
  titles = row_titles(tab)
  heights = tab.bounding_boxes(css(".timetable li:has(b)")).map(box => box.y)
  lifted = tab.texts(css(".lifted b"))
  sorted = events.sorted_by(event => {
    title = wording.title(event)
    y = if lifted.has(title) {
      tab.bounding_box(css(".sortable-gap")).y
    } else {
      heights[titles.find(title) else panic("each event has a row")]
    }

    y.to_int_clamped(-9999, 9999)
  })

  Timeline.from_events(sorted) else panic("it has every event")
}

fn expect_true_of_the_screen(tab: BrowserTab, events: [Event], clues: [Clue]) {
  wait(500ms)
  order = order_on_screen(tab, events)
  in_place = rows_in_place(order, clues).map(wording.title)
  expect ticked(tab).sorted() == in_place.sorted()
  expect tally(tab) == "{in_place.size} of {events.size} in place"

  broken = clues.filter(clue => order.position(clue.earlier) > order.position(clue.later))
  for event in events {
    :crossing(crossing) = event else continue
    expect tab.texts(in_row(wording.title(event), css(".clash")))
      == notes_on(crossing, broken).map(wording.note)
  }

  expect tab.texts(css(".clashing"))
    == broken[..min(1, broken.size)].map(it => "This order can’t be right. {wording.explain(it)}")
  expect (objection(tab) == "Every row is in its place.") == (in_place.size == events.size)
  expect objection(tab).starts_with("This order fits")
    == (broken.is_empty() and in_place.size < events.size)
}

test "the ticks follow the rows while one is being carried" {
  set_time_limit(120s)
  tab = open_game()
  sweep(tab, key_patches_of_case_1)
  move_row(tab, "Colonel Brandt", -2)
  carry(tab, "Mrs. Pott", -1)
  wait(1s)
  expect tab.bounding_box("Move Mrs. Pott").y < tab.bounding_box("Move Colonel Brandt").y
  expect ticked(tab) == [] and tally(tab) == "0 of 7 in place"
  tab.press("escape")
  expect ticked(tab) == ["Colonel Brandt"] and tally(tab) == "1 of 7 in place"

  // Carrying Brandt past Vane pushes her up into her place.
  tab.point_at("Move Colonel Brandt", 15.0, 5.0)
  tab.pointer_down()
  tab.point_at("Move Colonel Brandt", 15.0, 25.0)
  tab.point_at("Move Lady Vane", 15.0, 25.0)
  wait(1s)
  expect ticked(tab) == ["Lady Vane"] and tally(tab) == "1 of 7 in place"
  tab.pointer_up()
  expect row_titles(tab)[3..5] == ["Lady Vane", "Colonel Brandt"] and ticked(tab) == ["Lady Vane"]
}

test "the line and the red notes object to a carried row, and go back if it's called off" {
  set_time_limit(120s)
  tab = open_game()
  sweep(tab, key_patches_of_case_1)
  arrange(tab, night_of_case_1)
  carry(tab, "Colonel Brandt", 5)
  expect tally(tab) == "1 of 7 in place" and ticked(tab) == ["Mrs. Pott"]
  expect tab.texts(css(".clashing")) == [
    "This order can’t be right. Brandt came before the shower: Brandt’s print at D4 has raindrops in it.",
  ]
  expect tab.texts(in_row("Tom Hay", css(".clash"))) == ["over Brandt"]
  expect tab.texts(in_row("Colonel Brandt", css(".clash"))) == ["rain-pitted"]
  expect tab.count(css(".clash")) == 2
  tab.press("escape")
  expect tally(tab) == "7 of 7 in place" and tab.count(css(".clash, .clashing")) == 0
}

test "nothing is red while a row is carried into the true order, and only a drop is saved" {
  set_time_limit(120s)
  tab = open_game()
  sweep(tab, key_patches_of_case_1)
  arrange(tab, night_of_case_1)
  move_row(tab, "Colonel Brandt", 1)
  expect tally(tab) == "5 of 7 in place"
  carry(tab, "Colonel Brandt", -1)
  expect tally(tab) == "7 of 7 in place" and objection(tab) == "Every row is in its place."
  expect tab.count(css(".clash, .clashing")) == 0
  tab.reload()
  expect row_titles(tab)[0] == "Tom Hay"
}

test "the ticks, the count, the notes and the line are true of the screen all through any move" {
  set_time_limit(240s)
  (id, patches_left_out) = each((ordinary(1), 0), (ordinary(2), 1), (hard(7), 0))
  mystery = deal(id)
  events = mystery.night.order.events
  tab = open_game(address: "/{address_of(id)}")
  patches = mystery.key_patches()[patches_left_out..].list()
  for patch in patches { sweep(tab, [patch.label()]) }
  found = known_from_the_start(mystery.night.order) + clues_in(mystery.night, patches)
  arrange(tab, events.map(wording.title))

  var rng = random.new(id.number)
  for is_dropped in [false, true] {
    for grip in [Grip.keys, :mouse] {
      _ = lift(tab, wording.title(events[rng.below(events.size)]), grip)
      for _ in 0..3 {
        if grip == :keys {
          tab.press(if rng.below(2) == 0 { "up" } else { "down" })
        } else {
          // Some of these points are outside the list.
          tab.point_at(css(".timetable ul"), F64(rng.below(500) - 200), F64(rng.below(440) - 40))
        }

        expect_true_of_the_screen(tab, events, found)
      }

      if not is_dropped {
        call_off(tab, grip)
        expect order_on_screen(tab, events) == mystery.night.order
      } else if grip == :keys {
        tab.press("space")
      } else {
        tab.pointer_up()
      }

      expect_true_of_the_screen(tab, events, found)
    }
  }
}
