import test_tabs { BrowserTab, css, wait }
import ./helpers { accuse, color_in_patch, color_in_yard, open_game, owner, sweep }

with test_tabs

test "the prints on the covered walk show from the start, and change with the case" {
  set_time_limit(120s)
  tab = open_game()
  expect owner(color_in_yard(tab, 273.0, 110.0)) == "Hay"

  // In case 4, Hay leaves by the next door along.
  tab.click("Case no. 1")
  tab.click("No. 4 unswept")
  wait(1s)
  expect [273.0, 373.0].map(x => owner(color_in_yard(tab, x, 110.0))) == ["nobody", "Hay"]
}

test "the kitchen has its sign even when all six of its doors are in use" {
  set_time_limit(120s)
  tab = open_game(address: "/?case=232605")

  // The sign is on the kitchen's roof, here just past the last door.
  (yard, sign) = (tab.bounding_box(css("#yard")), tab.bounding_box(css(".sign", text: "Kitchen")))
  unit = yard.width / 1028.0
  expect yard.x <= sign.x and sign.x + sign.width <= yard.x + 36.0 * unit
  expect yard.y + 760.0 * unit <= sign.y <= yard.y + 780.0 * unit
  expect yard.y + 820.0 * unit <= sign.y + sign.height <= yard.y + yard.height
}

test "sweeping a crossing shows the later print on top" {
  set_time_limit(120s)
  tab = open_game()
  crossings = ["D4", "B1", "E1", "F6", "C3", "E6", "F1"]
  expect crossings.all(patch => owner(color_in_patch(tab, patch)) == "nobody")
  sweep(tab, crossings)
  wait(2s)
  expect crossings.map(patch => owner(color_in_patch(tab, patch)))
    == ["Hay", "Lake", "Vane", "Pott", "Vane", "Pott", "Lake"]
  expect tab.is_visible("5 sweeps left")
}

test "sweeping all round a patch leaves it just as it was" {
  set_time_limit(120s)
  tab = open_game()
  offsets = [-24.0, -16.0, -8.0, 0.0, 8.0, 16.0, 24.0]
  sweep(tab, ["D4"])
  wait(2s)
  before = offsets.map(offset => color_in_patch(tab, "D4", x: offset, y: offset))
  sweep(tab, ["C3", "D3", "E3", "C4", "E4", "C5", "D5", "E5"])
  wait(2s)
  expect offsets.map(offset => color_in_patch(tab, "D4", x: offset, y: offset)) == before
}

// Whose prints show in the top left corner of a patch.
fn owners_in_corner(tab: BrowserTab, patch: Str) -> List<Text> {
  points = [(-40.0, -40.0), (-44.0, -34.0), (-34.0, -44.0), (-42.0, -45.0), (-45.0, -40.0)]
  points.map(((x, y)) => owner(color_in_patch(tab, patch, x: x, y: y))).filter(it => it != "nobody")
}

test "no print appears in an empty patch when the one beside it is swept" {
  set_time_limit(120s)
  tab = open_game()

  // Brandt strode past this corner on his way from E3 to F2.
  sweep(tab, ["F3", "F2"])
  wait(2s)
  expect owners_in_corner(tab, "F3") == []
  accuse(tab, "Tom Hay")
  tab.click("Skip to morning")
  wait(1s)
  expect owners_in_corner(tab, "F3").has("Brandt")
}

test "an empty patch at the edge doesn't show a smooth toe from before the shower" {
  set_time_limit(120s)
  tab = open_game()

  // Lake strode past this corner on her way from the greenhouse to G1.
  sweep(tab, ["H1"])
  wait(2s)
  expect owners_in_corner(tab, "H1") == []
}

test "a double click, a doorstep and a press that slides away waste no sweeps" {
  set_time_limit(120s)
  tab = open_game()
  tab.double_click("Sweep A1")
  tab.click("Greenhouse doorstep B")
  tab.point_at("Sweep C3", 20.0, 20.0)
  tab.pointer_down()
  tab.point_at("Sweep D3", 20.0, 20.0)
  tab.pointer_up()
  expect tab.is_visible("11 sweeps left")
}

test "a thirteenth patch stays covered" {
  set_time_limit(120s)
  tab = open_game()
  sweep(tab, ["A1", "A2", "A3", "A4", "A5", "A6", "H1", "H2", "H3", "H4", "H5"])
  expect tab.is_visible("1 sweep left")
  sweep(tab, ["H6"])
  tab.click("Patch D4")
  wait(2s)
  expect tab.is_visible("0 sweeps left")
  expect owner(color_in_patch(tab, "D4")) == "nobody"
}

test "the caption counts down the sweeps, and asks for a name when they run out" {
  set_time_limit(120s)
  tab = open_game(address: "/?case=1")
  expect tab.texts(css(".lens h2, .finding"))
    == ["Greenhouse doorstep E", "Vane left the greenhouse here."]
  sweep(tab, ["A1", "A2", "A3", "A4", "A5", "A6", "H1", "H2", "H3", "H4", "H5"])
  caption = css(".sweeps [role=status], .question")
  expect tab.texts(caption) == ["1 sweep left", "Who was the last to leave the greenhouse?"]
  sweep(tab, ["H6"])
  expect tab.texts(caption) == ["0 sweeps left", "The broom is worn out. It’s time to give a name."]
}

test "Tab stops once in the courtyard, at the spot where the arrow keys left off" {
  set_time_limit(120s)
  tab = open_game(address: "/?case=1")
  tab.focus("How to play")
  for (key, reached) in [
    ("tab", "Sweep A1"),
    ("up", "Greenhouse doorstep A"),
    ("left", "A corner of the covered walk"),
    ("left", "A corner of the covered walk"),
    ("down", "Kitchen doorstep 1"),
    ("right", "Sweep A1"),
    ("alt+down", "Sweep A1"),
    ("down", "Sweep A2"),
    ("tab", "Move Mrs. Pott"),
    ("shift+tab", "Sweep A2"),
  ] {
    tab.press(key)
    expect tab.name_of(css(":focus")) == reached
  }

  expect tab.is_visible("12 sweeps left")
}

test "the arrow keys move as far as the wall, and Enter sweeps" {
  set_time_limit(120s)
  tab = open_game()
  tab.focus("Sweep A1")
  for key in ["right", "up", "up"] { tab.press(key) }
  expect tab.is_focused("Greenhouse doorstep B")
  for key in ["down", "down", "enter"] { tab.press(key) }
  expect tab.is_focused("Patch B2") and tab.is_visible("11 sweeps left")
}

fn ring_round(tab: BrowserTab, patch: Str) -> Text {
  angles = List.filled_by(9, index => F64(index) * 0.04)
  colors = angles.map(it => color_in_patch(tab, patch, x: 42.0 * it.sin(), y: -42.0 * it.cos()))
  match colors.count(color => color.b > 150) {
    0 => "none"
    9 => "solid"
    else => "dashed"
  }
}

test "the night is replayed in order, and can be skipped and watched again" {
  set_time_limit(120s)
  tab = open_game()
  sweep(tab, ["D4", "C3"])
  accuse(tab, "Tom Hay")

  // Brandt crosses from 2.1 to 4.4 seconds in, and then Hay, who reaches D4 a second later.
  wait(5s)
  expect tab.texts(css("[aria-current] b")) == ["Tom Hay"]
  expect owner(color_in_patch(tab, "F6")) == "nobody"

  tab.click("Skip to morning")
  wait(1s)
  expect ["D4", "B1", "F6"].map(it => owner(color_in_patch(tab, it))) == ["Hay", "Lake", "Pott"]
  expect tab.is_visible("The 4 ringed patches settle the night. You swept 1 of them.")
  expect ["D4", "F6", "C3"].map(patch => ring_round(tab, patch)) == ["solid", "dashed", "none"]

  tab.click("Replay the night")
  wait(2s)
  expect tab.texts(css("[aria-current] b")) == ["Colonel Brandt"]
  wait(17s)
  expect tab.is_visible("Replay the night")
}

fn has_square(tab: BrowserTab, patch: Str) -> Bool {
  [(47.0, 30.0), (-30.0, 47.0)].all(((x, y)) => color_in_patch(tab, patch, x: x, y: y).r > 170)
}

test "a closed case's map marks every patch that was swept, ringed or not" {
  set_time_limit(120s)
  tab = open_game()
  tab.set_reduced_motion(true)

  // D4 and F6 are ringed, C3 has an overlap that isn't needed, and A1 and A6 have only mud.
  sweep(tab, ["D4", "C3", "A1"])
  accuse(tab, "Tom Hay")
  wait(1s)
  patches = ["D4", "C3", "A1", "F6", "A6"]
  expect patches.map(patch => has_square(tab, patch)) == [true, true, true, false, false]
  expect patches.map(patch => tab.is_visible("Patch {patch}, swept"))
    == [true, true, true, false, false]
  expect tab.texts(css(".spot span")) == ["A1", "B1", "E1", "C3", "D4", "F6"]
}

test "the replay has its own caption and no labels, and the morning's caption counts the sweeps" {
  set_time_limit(120s)
  (patches, ending) = each(
    (["D4", "A1"][..], "You swept 1 of them. Squares mark your sweeps."),
    ([], "You swept 0 of them."),
  )
  tab = open_game(address: "/?case=1")
  sweep(tab, patches)
  accuse(tab, "Tom Hay")
  expect tab.texts(css(".caption")) == ["Last night, in the courtyard…"]
  expect tab.count(css(".spot span")) == 0
  tab.click("Skip to morning")
  expect tab.texts(css(".caption")) == ["The 4 ringed patches settle the night. {ending}"]
  expect tab.count(css(".spot span")) == if patches.is_empty() { 4 } else { 5 }
}

test "the replay waits to be asked for by someone who wants less motion" {
  set_time_limit(120s)
  tab = open_game()
  tab.set_reduced_motion(true)
  accuse(tab, "Tom Hay")
  expect tab.is_visible("Replay the night")
}

test "the help opens and closes without spending a sweep" {
  set_time_limit(120s)
  tab = open_game()
  tab.click("How to play")
  expect tab.has_text(css("dialog"), "You may sweep 12 patches.")
  expect tab.has_text(css("dialog"), "Two of the six cross twice")
  expect tab.has_text(css("dialog"), "A green tick on a row of your timeline means")
  tab.click("To the courtyard")
  expect tab.count(css("dialog")) == 0 and tab.is_visible("12 sweeps left")
}

test "on a phone, the help opens at its top" {
  set_time_limit(120s)
  tab = open_game()
  tab.resize(360, 640)
  tab.click("How to play")
  expect tab.bounding_box(css("dialog h2")).y > 0.0
}

test "on a phone the page fits, a tap sweeps, and an interrupted touch doesn't" {
  set_time_limit(120s)
  tab = open_game()
  tab.resize(360, 740)
  tab.finger_down("Sweep C3", 10.0, 10.0)
  tab.cancel_touch()
  tab.tap("Sweep D4")
  wait(2s)
  expect tab.is_visible("11 sweeps left")
  expect owner(color_in_patch(tab, "D4")) == "Hay"
  expect not tab.overflows_horizontally(css("html"))
}

test "on a narrow phone, the twelve leaves stay on one line with their count" {
  set_time_limit(120s)
  tab = open_game()
  tab.resize(each(320, 360, 390), 740)
  count = tab.bounding_box(css(".sweeps [role=status]"))
  leaves = tab.bounding_boxes(css(".pip"))
  expect leaves.size == 12 and leaves.all(leaf => leaf.y < count.y + count.height)
  expect leaves.all(leaf => leaf.width >= 12.0) and not tab.overflows_horizontally(css("html"))
}

test "a double click that closes a dialog doesn't sweep the patch behind it" {
  set_time_limit(120s)
  tab = open_game()
  tab.click("How to play")
  tab.focus("To the courtyard")
  tab.point_at("To the courtyard", 6.0, 6.0)
  tab.double_click("To the courtyard")
  expect tab.is_visible("12 sweeps left")
}

test "pressing Enter twice doesn't name anyone" {
  set_time_limit(120s)
  tab = open_game()
  tab.press_in("Name the last to leave the greenhouse", "enter")
  tab.press("enter")
  expect tab.is_visible("12 sweeps left")
}

test "nothing panics when the page is used at random" {
  set_time_limit(240s)
  open_game(address: each("/", "/?hard=7")).run_random_steps(40)
}
