import random
import test_tabs { BoundingBox, BrowserTab, css, in_row, role, wait }
import ./desk/address { address_of }
import ./helpers {
  accuse, arrange, carry, key_patches_of_case_1, key_patches_of_hard_case_7, move_row,
  night_of_case_1, open_game, open_lineup, sweep, timeline,
}
import ./rules/clues { Clue, clues_in, known_from_the_start }
import ./rules/dealer { deal, hard, ordinary }

with test_tabs

fn objection(tab: BrowserTab) -> Text { tab.texts(css(".objection"))[0] }

test "each row gives a route, and those from the greenhouse stand out" {
  set_time_limit(120s)
  tab = open_game()
  expect tab.texts(css(".who small")) == [
    "House → Stables", "Stables → House", "House → Greenhouse", "Greenhouse → Kitchen",
    "Greenhouse → House", "Greenhouse → Kitchen",
  ]
  expect tab.texts(css(".leaver")) == tab.texts(css(".who small"))[3..]
  expect tab.count(css(".note")) == 0
}

test "each clue is noted once, beside the person whose print shows it" {
  set_time_limit(120s)
  tab = open_game()
  sweep(tab, ["D4", "E6", "E5"])
  expect tab.texts(in_row("Tom Hay", css(".note"))) == ["rain-pitted", "over Brandt"]
  expect tab.texts(in_row("Mrs. Pott", css(".note"))) == ["smooth", "over Hay"]
  expect tab.texts(in_row("Colonel Brandt", css(".note"))) == ["rain-pitted"]
  expect tab.count(css(".note")) == 5
}

test "an order is objected to until it fits the clues that were found" {
  set_time_limit(120s)
  tab = open_game()
  expect objection(tab).starts_with("No clues yet.")
  sweep(tab, ["F6"])
  expect objection(tab)
    == "This order can’t be right. Moss came after the shower: Moss’s print at F6 is smooth."
  move_row(tab, "The midnight shower", -3)
  expect objection(tab)
    == "This order can’t be right. Pott came after Moss: Pott’s print is on top at F6."
  expect tab.texts(css(".clash")) == ["over Moss"]
  move_row(tab, "Mrs. Pott", 1)
  expect objection(tab).starts_with("This order fits every clue")
  expect tab.count(css(".clash")) == 0
}

test "a row can be dragged, and Escape puts a lifted one back" {
  set_time_limit(120s)
  tab = open_game()
  tab.drag("Move Mrs. Pott", "Move Colonel Brandt")
  dragged = timeline(tab)
  expect dragged[..3] == ["Old Moss", "Colonel Brandt", "Mrs. Pott"]
  carry(tab, "Old Moss", 1)
  tab.press("escape")
  expect timeline(tab) == dragged
}

test "a hard case has nine rows, and objects from the start to a returning above its going" {
  set_time_limit(120s)
  tab = open_game(address: "/?hard=7")
  expect timeline(tab) == [
    "Mrs. Pott", "Old Moss", "Colonel Brandt", "The midnight shower", "Lady Vane, going",
    "Lady Vane, returning", "Tom Hay, going", "Tom Hay, returning", "Miss Lake",
  ]
  expect tab.texts(css(".who small"))[3..7]
    == ["Kitchen → Stables", "Stables → Kitchen", "House → Greenhouse", "Greenhouse → House"]
  expect objection(tab).starts_with("No clues yet.") and tab.count(css(".clash")) == 0
  move_row(tab, "Tom Hay, returning", -1)
  expect objection(tab) == "This order can’t be right. Hay went before he returned."
  expect tab.texts(in_row("Tom Hay, returning", css(".clash"))) == ["after going"]
  open_lineup(tab)
  expect tab.texts(css(".doubt")) == ["Your timeline still has someone returning before going."]
}

test "a note is beside the crossing whose print shows it, and names the crossing below" {
  set_time_limit(120s)
  tab = open_game(address: "/?hard=7")
  sweep(tab, ["H1", "C3"])
  expect tab.texts(in_row("Tom Hay, going", css(".note"))) == ["rain-pitted"]
  expect tab.texts(in_row("Miss Lake", css(".note"))) == ["rain-pitted", "over Hay going"]
  expect tab.texts(in_row("Tom Hay, returning", css(".note")))
    == ["after going", "smooth", "over Vane going"]
  expect tab.texts(css(".finding")) == ["The print of Hay returning covers that of Vane going."]
}

test "the longest name and its notes fit a phone" {
  set_time_limit(120s)
  tab = open_game(address: "/?hard=29")
  tab.resize(360, 740)
  sweep(tab, ["H4"])
  expect tab.texts(in_row("Colonel Brandt, returning", css(".note"))).has("over Moss returning")
  list = tab.bounding_box(css(".timetable ul"))
  expect tab.bounding_boxes(css(".note")).all(note => note.x + note.width <= list.x + list.width)
  expect not tab.overflows_horizontally(css("html"))
}

// The rows that a screen reader says are in place.
fn ticked(tab: BrowserTab) -> List<Text> {
  rows = tab.texts(css(".timetable li:has(.tick) b"))
  expect tab.count(role(:img, "in place")) == rows.size
  rows
}

fn tally(tab: BrowserTab) -> Text { tab.texts(css(".timetable .count"))[0] }

test "a row is ticked by its own position, whatever the others and its notes say" {
  set_time_limit(120s)
  tab = open_game()
  expect ticked(tab) == [] and tally(tab) == "0 of 7 in place"
  sweep(tab, key_patches_of_case_1)
  expect ticked(tab) == [] and tally(tab) == "0 of 7 in place"
  move_row(tab, "Colonel Brandt", -2)
  expect ticked(tab) == ["Colonel Brandt"] and tally(tab) == "1 of 7 in place"

  move_row(tab, "Mrs. Pott", 5)
  expect ticked(tab) == ["Colonel Brandt", "Lady Vane", "Mrs. Pott"]
  expect tally(tab) == "3 of 7 in place"
  expect tab.texts(in_row("Lady Vane", css(".clash"))).has("rain-pitted")
  expect objection(tab)
    == "This order can’t be right. Hay came before the shower: Hay’s print at D4 has raindrops in it."
  tab.reload()
  expect ticked(tab) == ["Colonel Brandt", "Lady Vane", "Mrs. Pott"]
  expect tally(tab) == "3 of 7 in place"
}

test "the true order is all ticked, and a row that's moved or pushed along loses its tick" {
  set_time_limit(120s)
  tab = open_game()
  sweep(tab, key_patches_of_case_1)
  arrange(tab, night_of_case_1)
  expect ticked(tab) == timeline(tab) and tally(tab) == "7 of 7 in place"
  expect objection(tab) == "Every row is in its place."
  move_row(tab, "Colonel Brandt", 5)
  expect ticked(tab) == ["Mrs. Pott"] and tally(tab) == "1 of 7 in place"
  move_row(tab, "Colonel Brandt", -5)
  accuse(tab, "Lady Vane")
  expect tab.count(css(".earned")) == 3 and tab.count(css(".tick, .count")) == 0
}

test "the ticks follow the rows while one is being carried" {
  set_time_limit(120s)
  tab = open_game()
  sweep(tab, key_patches_of_case_1)
  move_row(tab, "Colonel Brandt", -2)
  carry(tab, "Mrs. Pott", -1)
  wait(1s)
  expect tab.bounding_box("Move Mrs. Pott").y < tab.bounding_box("Move Colonel Brandt").y
  expect ticked(tab) == [] and tally(tab) == "0 of 7 in place"
  tab.press("escape")
  expect ticked(tab) == ["Colonel Brandt"] and tally(tab) == "1 of 7 in place"

  // Carrying Brandt past Vane pushes her up into her place.
  tab.point_at("Move Colonel Brandt", 15.0, 5.0)
  tab.pointer_down()
  tab.point_at("Move Colonel Brandt", 15.0, 25.0)
  tab.point_at("Move Lady Vane", 15.0, 25.0)
  wait(1s)
  expect ticked(tab) == ["Lady Vane"] and tally(tab) == "1 of 7 in place"
  tab.pointer_up()
  expect timeline(tab)[3..5] == ["Lady Vane", "Colonel Brandt"] and ticked(tab) == ["Lady Vane"]
}

test "two rows that the clues leave open aren't ticked, whichever way round they are" {
  set_time_limit(120s)
  tab = open_game()
  sweep(tab, ["D4", "B1", "E1", "H2", "G6"])
  both_ways: List<List<Text>> = [["Mrs. Pott", "Old Moss"], ["Old Moss", "Mrs. Pott"]]
  for last_two in both_ways {
    arrange(tab, night_of_case_1[..5] + last_two)
    expect ticked(tab) == timeline(tab)[..5] and tally(tab) == "5 of 7 in place"
    expect objection(tab)
      == "This order fits every clue you’ve found. Is it the only one that does?"
  }

  sweep(tab, ["F6"])
  expect tally(tab) == "7 of 7 in place"
}

test "with nothing swept, the true order gets no tick, and still earns its star" {
  set_time_limit(120s)
  tab = open_game()
  arrange(tab, night_of_case_1)
  expect ticked(tab) == [] and tally(tab) == "0 of 7 in place"
  expect objection(tab).starts_with("No clues yet.")
  accuse(tab, "Lady Vane")
  expect tab.texts(css(".earned")) == ["You named Lady Vane.", "Your whole timeline was right."]
}

test "a hard case's ticks cost no sweeps, and keep up with a second tab" {
  set_time_limit(120s)
  first = open_game(address: "/?hard=7")
  sweep(first, key_patches_of_hard_case_7)
  expect ticked(first) == ["Colonel Brandt", "Tom Hay, returning"]
  expect tally(first) == "2 of 9 in place" and first.is_visible("6 sweeps left")

  second = open_game(address: "/?hard=7")
  move_row(first, "Tom Hay, going", -6)
  for tab in [first, second] {
    expect ticked(tab) == ["Tom Hay, going", "The midnight shower", "Tom Hay, returning"]
    expect tally(tab) == "3 of 9 in place"
  }
}

test "on a narrow phone, a tick covers no name or note" {
  set_time_limit(120s)
  id = each(ordinary(1), hard(29))
  mystery = deal(id)
  tab = open_game(address: "/{address_of(id)}")
  tab.resize(360, 740)
  for patch in mystery.key_patches() { sweep(tab, [patch.label()]) }
  arrange(tab, mystery.night.order.events.map(wording.title))
  ticks = tab.bounding_boxes(css(".tick"))
  words = tab.bounding_boxes(css(".timetable b, .timetable small, .note"))
  expect ticks.size == mystery.night.order.events.size
  expect ticks.all(tick => tick.x >= 0.0 and not words.any(word => word.overlaps(tick)))
  expect not tab.overflows_horizontally(css("html"))
}

fn scroll_to_bottom(tab: BrowserTab) {
  tab.scroll_by(css(".objection"), 0.0, 5000.0)
  expect tab.bounding_box(css("main")).y < 0.0
}

fn row_box(tab: BrowserTab, title: Str) -> BoundingBox {
  tab.bounding_box(css(".timetable li", showing: title))
}

fn is_near(a: F64, b: F64) -> Bool { (a - b).abs() <= 2.0 }

test "on a phone that's scrolled to the bottom, a dragged row stays under the finger" {
  set_time_limit(120s)
  tab = open_game(address: "/?case=1", screen: (390, 844), has_touch: true)
  scroll_to_bottom(tab)
  (start, list) = (row_box(tab, "Old Moss"), tab.bounding_box(css(".timetable ul")))
  tab.finger_down(css(".timetable ul"), 20.0, start.y - list.y + 20.0)
  wait(1s)
  tab.finger_move(css(".timetable ul"), 20.0, start.y - list.y + 76.0)
  wait(1s)
  held = row_box(tab, "Old Moss")
  expect is_near(held.y, start.y + 56.0)
  expect not held.overlaps(tab.bounding_box(css("#glass")))
  expect not held.overlaps(tab.bounding_box(css("#yard")))
  tab.finger_up()
  expect timeline(tab) == [
    "Mrs. Pott",
    "Colonel Brandt",
    "Old Moss",
    "The midnight shower",
    "Lady Vane",
    "Tom Hay",
    "Miss Lake",
  ]
}

test "on a scrolled page, a row that's lifted by a tap or the keys stays where it was" {
  set_time_limit(120s)
  tab = open_game(address: "/?hard=7", screen: (360, 740), has_touch: true)
  scroll_to_bottom(tab)
  if each(true, false) {
    tab.tap("Move Mrs. Pott")
  } else {
    tab.press_in("Move Mrs. Pott", "space")
  }

  wait(1s)
  expect tab.attribute("Move Mrs. Pott", "aria-pressed") == "true"
  held = row_box(tab, "Mrs. Pott")
  expect held.y >= 0.0 and is_near(held.y, tab.bounding_box(css(".timetable ul")).y)
}

test "in a short window that's scrolled to the bottom, a dragged row stays under the mouse" {
  set_time_limit(120s)
  tab = open_game(address: "/?hard=7", screen: (1280, 600))
  scroll_to_bottom(tab)
  start = row_box(tab, "Mrs. Pott")
  tab.point_at(css(".timetable ul"), 100.0, 10.0)
  tab.pointer_down()
  for y in [20.0, 90.0] { tab.point_at(css(".timetable ul"), 100.0, y) }
  wait(1s)
  expect is_near(row_box(tab, "Mrs. Pott").y, start.y + 80.0)
}

type Grip = finger | mouse | tap | keys

// A finger or the mouse also carries the row this far down. Returns how far it went.
fn lift(tab: BrowserTab, title: Str, grip: Grip, distance: F64 = 8.0) -> F64 {
  handle = "Move {title}"
  match grip {
    :finger => {
      tab.finger_down(handle, 15.0, 10.0)
      wait(1s)
      tab.finger_move(handle, 15.0, 10.0 + distance)
    }
    :mouse => {
      tab.point_at(handle, 15.0, 10.0)
      tab.pointer_down()
      tab.point_at(handle, 15.0, 10.0 + distance)
    }
    :tap => tab.tap(handle)
    :keys => tab.press_in(handle, "space")
  }

  wait(1s)
  expect tab.attribute(handle, "aria-pressed") == "true"
  if grip is :finger | :mouse { distance } else { 0.0 }
}

fn call_off(tab: BrowserTab, grip: Grip) {
  if grip == :finger { tab.cancel_touch() } else { tab.press("escape") }
  if grip == :mouse { tab.pointer_up() }
  wait(1s)
}

// Measured from the list's corner, which scrolls with the page.
fn places_in_list(tab: BrowserTab, target: Str) -> List<(F64, F64)> {
  list = tab.bounding_box(css(".timetable ul"))
  tab.bounding_boxes(target).map(box => (box.x - list.x, box.y - list.y))
}

test "a row and all that's on it are drawn where it's held, however it's lifted or scrolled" {
  set_time_limit(240s)
  (width, height) = each((360, 740), (844, 390), (1280, 600))
  tab = open_game(address: "/?hard=7", screen: (width, height), has_touch: width < 1000)
  sweep(tab, key_patches_of_hard_case_7)
  var rng = random.new(width)
  for grip in Grip.all {
    // The first has a tick. The top and bottom rows can start the page scrolling by themselves.
    for title in ["Colonel Brandt", timeline(tab)[3 + rng.below(3)]] {
      scroll_to_bottom(tab)
      tab.scroll_by("Move {title}", 0.0, -F64(rng.below(40)))
      parts = in_row(title, css("button, b, .shoe, .note, .tick"))
      before = places_in_list(tab, parts)
      distance = lift(tab, title, grip)
      for at, (x, y) in places_in_list(tab, parts) {
        expect is_near(x, before[at].0) and is_near(y, before[at].1 + distance)
      }

      call_off(tab, grip)
    }
  }
}

test "a row that's lifted by a tap or the keys keeps to its gap as the page is scrolled" {
  set_time_limit(120s)
  tab = open_game(address: "/?hard=7", screen: (360, 740), has_touch: true)
  scroll_to_bottom(tab)
  _ = lift(tab, "Old Moss", each(Grip.tap, Grip.keys))
  for distance in [-150.0, 60.0] {
    tab.scroll_by(css(".timetable h2"), 0.0, distance)
    wait(1s)
    expect is_near(row_box(tab, "Old Moss").y, tab.bounding_box(css(".sortable-gap")).y)
  }
}

test "the line and the red notes object to a carried row, and go back if it's called off" {
  set_time_limit(120s)
  tab = open_game()
  sweep(tab, key_patches_of_case_1)
  arrange(tab, night_of_case_1)
  carry(tab, "Colonel Brandt", 5)
  expect tally(tab) == "1 of 7 in place" and ticked(tab) == ["Mrs. Pott"]
  expect tab.texts(css(".clashing")) == [
    "This order can’t be right. Brandt came before the shower: Brandt’s print at D4 has raindrops in it.",
  ]
  expect tab.texts(in_row("Tom Hay", css(".clash"))) == ["over Brandt"]
  expect tab.texts(in_row("Colonel Brandt", css(".clash"))) == ["rain-pitted"]
  expect tab.count(css(".clash")) == 2
  tab.press("escape")
  expect tally(tab) == "7 of 7 in place" and tab.count(css(".clash, .clashing")) == 0
}

test "nothing is red while a row is carried into the true order, and only a drop is saved" {
  set_time_limit(120s)
  tab = open_game()
  sweep(tab, key_patches_of_case_1)
  arrange(tab, night_of_case_1)
  move_row(tab, "Colonel Brandt", 1)
  expect tally(tab) == "5 of 7 in place"
  carry(tab, "Colonel Brandt", -1)
  expect tally(tab) == "7 of 7 in place" and objection(tab) == "Every row is in its place."
  expect tab.count(css(".clash, .clashing")) == 0
  tab.reload()
  expect timeline(tab)[0] == "Tom Hay"
}

// This goes by where things are drawn. A lifted row counts as being in its gap.
fn order_on_screen(tab: BrowserTab, events: [Event]) -> Timeline {
  titles = timeline(tab)
  heights = tab.bounding_boxes(css(".timetable li:has(b)")).map(box => box.y)
  lifted = tab.texts(css(".lifted b"))
  sorted = events.sorted_by(event => {
    title = wording.title(event)
    y = if lifted.has(title) {
      tab.bounding_box(css(".sortable-gap")).y
    } else {
      heights[titles.find(title) else panic("each event has a row")]
    }

    y.to_int_clamped(-9999, 9999)
  })

  Timeline.from_events(sorted) else panic("it has every event")
}

fn expect_true_of_the_screen(tab: BrowserTab, events: [Event], clues: [Clue]) {
  wait(500ms)
  order = order_on_screen(tab, events)
  in_place = rows_in_place(order, clues).map(wording.title)
  expect ticked(tab).sorted() == in_place.sorted()
  expect tally(tab) == "{in_place.size} of {events.size} in place"

  broken = clues.filter(clue => order.position(clue.earlier) > order.position(clue.later))
  for event in events {
    :crossing(crossing) = event else continue
    expect tab.texts(in_row(wording.title(event), css(".clash")))
      == notes_on(crossing, broken).map(wording.note)
  }

  expect tab.texts(css(".clashing"))
    == broken[..min(1, broken.size)].map(it => "This order can’t be right. {wording.explain(it)}")
  expect (objection(tab) == "Every row is in its place.") == (in_place.size == events.size)
  expect objection(tab).starts_with("This order fits")
    == (broken.is_empty() and in_place.size < events.size)
}

test "the ticks, the count, the notes and the line are true of the screen all through any move" {
  set_time_limit(240s)
  (id, patches_left_out) = each((ordinary(1), 0), (ordinary(2), 1), (hard(7), 0))
  mystery = deal(id)
  events = mystery.night.order.events
  tab = open_game(address: "/{address_of(id)}")
  patches = mystery.key_patches()[patches_left_out..].list()
  for patch in patches { sweep(tab, [patch.label()]) }
  found = known_from_the_start(mystery.night.order) + clues_in(mystery.night, patches)
  arrange(tab, events.map(wording.title))

  var rng = random.new(id.number)
  for is_dropped in [false, true] {
    for grip in [Grip.keys, :mouse] {
      _ = lift(tab, wording.title(events[rng.below(events.size)]), grip)
      for _ in 0..3 {
        if grip == :keys {
          tab.press(if rng.below(2) == 0 { "up" } else { "down" })
        } else {
          // Some of these points are outside the list.
          tab.point_at(css(".timetable ul"), F64(rng.below(500) - 200), F64(rng.below(440) - 40))
        }

        expect_true_of_the_screen(tab, events, found)
      }

      if not is_dropped {
        call_off(tab, grip)
        expect order_on_screen(tab, events) == mystery.night.order
      } else if grip == :keys {
        tab.press("space")
      } else {
        tab.pointer_up()
      }

      expect_true_of_the_screen(tab, events, found)
    }
  }
}
