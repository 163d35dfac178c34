// Lifting a row of the timeline, and where it's drawn while it's held.
import random
import test_tabs { BoundingBox, BrowserTab, css, in_row, wait }
import ./helpers {
  Grip, call_off, carry, key_patches_of_hard_case_7, lift, open_game, row_titles, sweep,
}

with test_tabs

fn scroll_to_bottom(tab: BrowserTab) {
  tab.scroll_by(css(".objection"), 0.0, 5000.0)
  expect tab.bounding_box(css("main")).y < 0.0
}

fn row_box(tab: BrowserTab, title: Str) -> BoundingBox {
  tab.bounding_box(css(".timetable li", showing: title))
}

fn is_near(a: F64, b: F64) -> Bool { (a - b).abs() <= 2.0 }

// Measured from the list's corner, which scrolls with the page.
fn places_in_list(tab: BrowserTab, target: Str) -> List<(F64, F64)> {
  list = tab.bounding_box(css(".timetable ul"))
  tab.bounding_boxes(target).map(box => (box.x - list.x, box.y - list.y))
}

test "a row can be dragged, and Escape puts a lifted one back" {
  set_time_limit(120s)
  tab = open_game()
  tab.drag("Move Mrs. Pott", "Move Colonel Brandt")
  dragged = row_titles(tab)
  expect dragged[..3] == ["Old Moss", "Colonel Brandt", "Mrs. Pott"]
  carry(tab, "Old Moss", 1)
  tab.press("escape")
  expect row_titles(tab) == dragged
}

test "on a phone that's scrolled to the bottom, a dragged row stays under the finger" {
  set_time_limit(120s)
  tab = open_game(address: "/?case=1", screen: (390, 844), has_touch: true)
  scroll_to_bottom(tab)
  (start, list) = (row_box(tab, "Old Moss"), tab.bounding_box(css(".timetable ul")))
  tab.finger_down(css(".timetable ul"), 20.0, start.y - list.y + 20.0)
  wait(1s)
  tab.finger_move(css(".timetable ul"), 20.0, start.y - list.y + 76.0)
  wait(1s)
  held = row_box(tab, "Old Moss")
  expect is_near(held.y, start.y + 56.0)
  expect not held.overlaps(tab.bounding_box(css("#glass")))
  expect not held.overlaps(tab.bounding_box(css("#yard")))
  tab.finger_up()
  expect row_titles(tab) == [
    "Mrs. Pott",
    "Colonel Brandt",
    "Old Moss",
    "The midnight shower",
    "Lady Vane",
    "Tom Hay",
    "Miss Lake",
  ]
}

test "on a scrolled page, a row that's lifted by a tap or the keys stays where it was" {
  set_time_limit(120s)
  tab = open_game(address: "/?hard=7", screen: (360, 740), has_touch: true)
  scroll_to_bottom(tab)
  if each(true, false) {
    tab.tap("Move Mrs. Pott")
  } else {
    tab.press_in("Move Mrs. Pott", "space")
  }

  wait(1s)
  expect tab.attribute("Move Mrs. Pott", "aria-pressed") == "true"
  held = row_box(tab, "Mrs. Pott")
  expect held.y >= 0.0 and is_near(held.y, tab.bounding_box(css(".timetable ul")).y)
}

test "in a short window that's scrolled to the bottom, a dragged row stays under the mouse" {
  set_time_limit(120s)
  tab = open_game(address: "/?hard=7", screen: (1280, 600))
  scroll_to_bottom(tab)
  start = row_box(tab, "Mrs. Pott")
  tab.point_at(css(".timetable ul"), 100.0, 10.0)
  tab.pointer_down()
  for y in [20.0, 90.0] { tab.point_at(css(".timetable ul"), 100.0, y) }
  wait(1s)
  expect is_near(row_box(tab, "Mrs. Pott").y, start.y + 80.0)
}

test "a row and all that's on it are drawn where it's held, however it's lifted or scrolled" {
  set_time_limit(240s)
  (width, height) = each((360, 740), (844, 390), (1280, 600))
  tab = open_game(address: "/?hard=7", screen: (width, height), has_touch: width < 1000)
  sweep(tab, key_patches_of_hard_case_7)
  var rng = random.new(width)
  for grip in Grip.all {
    // The first has a tick. The top and bottom rows can start the page scrolling by themselves.
    for title in ["Colonel Brandt", row_titles(tab)[3 + rng.below(3)]] {
      scroll_to_bottom(tab)
      tab.scroll_by("Move {title}", 0.0, -F64(rng.below(40)))
      parts = in_row(title, css("button, b, .shoe, .note, .tick"))
      before = places_in_list(tab, parts)
      distance = lift(tab, title, grip)
      for at, (x, y) in places_in_list(tab, parts) {
        expect is_near(x, before[at].0) and is_near(y, before[at].1 + distance)
      }

      call_off(tab, grip)
    }
  }
}

test "a row that's lifted by a tap or the keys keeps to its gap as the page is scrolled" {
  set_time_limit(120s)
  tab = open_game(address: "/?hard=7", screen: (360, 740), has_touch: true)
  scroll_to_bottom(tab)
  _ = lift(tab, "Old Moss", each(Grip.tap, Grip.keys))
  for distance in [-150.0, 60.0] {
    tab.scroll_by(css(".timetable h2"), 0.0, distance)
    wait(1s)
    expect is_near(row_box(tab, "Old Moss").y, tab.bounding_box(css(".sortable-gap")).y)
  }
}
