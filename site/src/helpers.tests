// Steps that the page tests share. Most of them play case 1, which is this night, earliest first:
//
//   Colonel Brandt  House to Greenhouse    B6 C5 D4 E3 F2 F1
//   Tom Hay         Greenhouse to House    B1 B2 C3 D4 E5 E6
//   Miss Lake       Greenhouse to Kitchen  G1 F1 E1 D1 C1 B1 A2
//   Lady Vane       Greenhouse to Kitchen  E1 D2 C3 B4 A4
//   The shower
//   Old Moss        Stables to House       H2 G3 F4 F5 F6
//   Mrs. Pott       House to Stables       D6 E6 F6 G6 H6
//
// Those of hard cases mostly play hard case 7:
//
//   Tom Hay, going        House to Greenhouse    H6 H5 H4 H3 H2 H1
//   Miss Lake             House to Stables       F6 F5 F4 F3 G2 H1
//   Colonel Brandt        House to Stables       A6 B5 C4 D4 E4 F4 G4 H4
//   Mrs. Pott             Greenhouse to House    D1 D2 D3 D4 D5 D6
//   The shower
//   Old Moss              Greenhouse to Kitchen  E1 D2 C2 B2 A3
//   Lady Vane, going      Kitchen to Stables     A1 B2 C3 D3 E3 F3 G3 H3
//   Tom Hay, returning    Greenhouse to House    B1 C2 C3 C4 C5 C6
//   Lady Vane, returning  Stables to Kitchen     H6 G6 F6 E6 D6 C6 B6 A6
import test_tabs { BrowserTab, TestColor, css, open_blank_tab, role, wait }

with test_tabs

// These four settle case 1, and these six settle hard case 7.
pub const key_patches_of_case_1: [Str] = ["D4", "B1", "E1", "F6"]
pub const key_patches_of_hard_case_7: [Str] = ["H1", "F4", "D4", "B2", "C3", "C6"]

pub const night_of_case_1: List<Text> = [
  "Colonel Brandt",
  "Tom Hay",
  "Miss Lake",
  "Lady Vane",
  "The midnight shower",
  "Old Moss",
  "Mrs. Pott",
]

pub const night_of_hard_case_7: List<Text> = [
  "Tom Hay, going", "Miss Lake", "Colonel Brandt", "Mrs. Pott", "The midnight shower", "Old Moss",
  "Lady Vane, going", "Tom Hay, returning", "Lady Vane, returning",
]

// The first version wrote this. Case 77 is closed, with three stars.
pub const first_versions_save = `{"latest":77,"inquiries":[[77,{"swept":[{"column":1,"row":5},`
  + `{"column":6,"row":1}],"timeline":{"events":[{"crossing":"colonel"},{"crossing":"painter"},`
  + `{"crossing":"gardener"},{"crossing":"groom"},"shower",{"crossing":"heiress"},`
  + `{"crossing":"cook"}]},"accused":"cook"}]]}`

// The version before the spare copy wrote this. Case 1 has three stars, and hard case 7 two sweeps.
pub const save_without_a_spare = `{"latest":-7,"inquiries":[[1,{"swept":[{"column":3,"row":3},`
  + `{"column":1,"row":0},{"column":4,"row":0},{"column":5,"row":5}],"timeline":{"events":[`
  + `{"crossing":"colonel"},{"crossing":"groom"},{"crossing":"painter"},{"crossing":"heiress"},`
  + `"shower",{"crossing":"gardener"},{"crossing":"cook"}]},"accused":"heiress"}],[-7,{"swept":[`
  + `{"column":7,"row":0},{"column":5,"row":3}],"timeline":{"events":[{"crossing":"cook"},`
  + `{"crossing":"gardener"},{"crossing":"colonel"},"shower",{"going":"heiress"},`
  + `{"returning":"heiress"},{"going":"groom"},{"returning":"groom"},{"crossing":"painter"}]}}]],`
  + `"losses":[]}`

// The save, the lack of room for another, and the screen are all there before the page loads.
pub fn open_game(
  address: Str = "/",
  save: Str? = none,
  is_full: Bool = false,
  screen: (Int, Int)? = none,
  has_touch: Bool = false,
) -> BrowserTab {
  tab = open_blank_tab()
  if has_touch { tab.add_touch_screen() }
  if screen is some((width, height)) { tab.resize(width, height) }
  if save is not none { tab.store(:local, "casebook", save) }
  if is_full { tab.set_storage_full(true) }

  // Painting is what makes these tests slow, so they have few frames.
  tab.set_frame_rate(4)
  tab.visit(address)
  tab
}

pub fn sweep(tab: BrowserTab, patches: [Str]) {
  for patch in patches { tab.click("Sweep {patch}") }
}

// Lifts a row by the keys, and holds it this many places later, or earlier if that's negative.
pub fn carry(tab: BrowserTab, title: Str, places: Int) {
  tab.press_in("Move {title}", "space")
  for _ in 0..places.abs() {
    tab.press(if places < 0 { "up" } else { "down" })
  }
}

pub fn move_row(tab: BrowserTab, title: Str, places: Int) {
  carry(tab, title, places)
  tab.press("space")
}

pub fn arrange(tab: BrowserTab, titles: [Text]) {
  for place, title in titles {
    now = row_titles(tab).find(title) else panic("there's no such row")
    if now != place { move_row(tab, title, place - now) }
  }
}

pub type Grip = finger | mouse | tap | keys

// A finger or the mouse also carries the row this far down. Returns how far it went.
pub fn lift(tab: BrowserTab, title: Str, grip: Grip, distance: F64 = 8.0) -> F64 {
  handle = "Move {title}"
  match grip {
    :finger => {
      tab.finger_down(handle, 15.0, 10.0)
      wait(1s)
      tab.finger_move(handle, 15.0, 10.0 + distance)
    }
    :mouse => {
      tab.point_at(handle, 15.0, 10.0)
      tab.pointer_down()
      tab.point_at(handle, 15.0, 10.0 + distance)
    }
    :tap => tab.tap(handle)
    :keys => tab.press_in(handle, "space")
  }

  wait(1s)
  expect tab.attribute(handle, "aria-pressed") == "true"
  if grip is :finger | :mouse { distance } else { 0.0 }
}

pub fn call_off(tab: BrowserTab, grip: Grip) {
  if grip == :finger { tab.cancel_touch() } else { tab.press("escape") }
  if grip == :mouse { tab.pointer_up() }
  wait(1s)
}

pub fn open_lineup(tab: BrowserTab) { tab.click("Name the last to leave the greenhouse") }

pub fn accuse(tab: BrowserTab, name: Str) {
  open_lineup(tab)
  tab.click(role(:radio, name))
  tab.click("Name {name}")
}

// This sweeps A1 in case 7, and then A1 and A2 in hard case 7.
pub fn work_on_both_sevens() -> BrowserTab {
  tab = open_game(address: "/?case=7")
  sweep(tab, ["A1"])
  tab.visit("/?hard=7")
  expect tab.is_visible("Hard case no. 7") and tab.is_visible("12 sweeps left")
  expect row_titles(tab).size == 9
  sweep(tab, ["A1", "A2"])
  tab
}

pub fn row_titles(tab: BrowserTab) -> List<Text> { tab.texts(css(".timetable b")) }

// The rows that a screen reader says are in place.
pub fn ticked(tab: BrowserTab) -> List<Text> {
  rows = tab.texts(css(".timetable li:has(.tick) b"))
  expect tab.count(role(:img, "in place")) == rows.size
  rows
}

pub fn tally(tab: BrowserTab) -> Text { tab.texts(css(".timetable .count"))[0] }

pub fn objection(tab: BrowserTab) -> Text { tab.texts(css(".objection"))[0] }

// The messages about lost work and about the spare copy.
pub fn message(tab: BrowserTab) -> List<Text> { tab.texts(css(".losses [role=alert]")) }

// The color at a point of the picture, which is 1028 units wide.
pub fn color_in_yard(tab: BrowserTab, x: F64, y: F64) -> TestColor {
  scale = tab.bounding_box(css("#yard")).width / 1028.0
  tab.color_at(css("#yard"), x * scale, y * scale)
}

// The same, measured from the middle of a patch.
pub fn color_in_patch(tab: BrowserTab, patch: Str, x: F64 = 0.0, y: F64 = 0.0) -> TestColor {
  (column, row) = (F64(patch[0] - 'A'), F64(patch[1] - '1'))
  color_in_yard(tab, 164.0 + 100.0 * column + x, 210.0 + 100.0 * row + y)
}

const muddied_colors: [(Str, Int, Int, Int)] = [
  ("Pott", 208, 196, 178), ("Moss", 129, 176, 87), ("Brandt", 108, 159, 200),
  ("Vane", 216, 129, 159), ("Hay", 209, 172, 69), ("Lake", 159, 135, 208),
]

// Whose print has this color, or "nobody".
pub fn owner(color: TestColor) -> Text {
  for (name, r, g, b) in muddied_colors {
    if (color.r - r).abs() + (color.g - g).abs() + (color.b - b).abs() < 40 { return name }
  }

  "nobody"
}
