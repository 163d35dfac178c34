import test_tabs { BrowserTab, css, wait }
import ./helpers { color_in_patch, open_game, owner, sweep }

with test_tabs

fn caption(tab: BrowserTab) -> List<Text> { tab.texts(css(".lens h2, .lens p")) }

// The color at a point that's measured in the plan's units from the middle of the glass.
fn color_in_glass(tab: BrowserTab, x: F64, y: F64) -> test_tabs.TestColor {
  width = tab.bounding_box(css("#glass")).width
  tab.color_at(css("#glass"), width * (0.5 + x / 84.0), width * (0.5 + y / 84.0))
}

test "the glass shows the patch that was just swept, and says what's there" {
  set_time_limit(120s)
  tab = open_game()
  sweep(tab, ["B1"])
  expect owner(color_in_glass(tab, 0.0, 0.0)) == "Lake"
  expect caption(tab) == [
    "Patch B1",
    "Lake’s print covers Hay’s.",
    "Lake’s paint-stained plimsoll, rain-pitted, turning from west to southwest.",
    "Hay’s strawy riding boot, rain-pitted, heading south.",
  ]

  sweep(tab, ["G6"])
  expect caption(tab)
    == ["Patch G6", "Pott passed after the shower.", "Pott’s floury clog, smooth, heading east."]

  sweep(tab, ["C5"])
  expect caption(tab)[1] == "Brandt passed before the shower."

  sweep(tab, ["A1"])
  expect owner(color_in_glass(tab, 0.0, 0.0)) == "nobody"
  expect caption(tab) == ["Patch A1", "Only mud. Nobody came this way."]
}

test "the glass follows the pointer over bare ground, but can't see through leaves" {
  set_time_limit(120s)
  tab = open_game()
  tab.hover("Stables doorstep 1")
  tab.hover("Sweep D4")
  tab.hover("Kitchen doorstep 1")
  expect caption(tab) == [
    "Stables doorstep 1",
    "Moss left the stables here.",
    "Moss’s grassy wellington, sheltered from the rain, heading southwest.",
  ]

  tab.hover("Greenhouse doorstep F")
  expect caption(tab)[1] == "Brandt entered the greenhouse here."
}

test "raindrops are painted in the earlier print, and not in the later" {
  set_time_limit(120s)
  tab = open_game()
  sweep(tab, ["E6"])

  // Hay's toe points south, and Pott's east. A rain-pitted print has a drop near its toe.
  expect color_in_glass(tab, 0.0, 23.0).r < 80
  expect color_in_glass(tab, 23.0, 0.0).r > 130
  expect color_in_glass(tab, 0.0, 27.5).r > 100
}

test "a dotted line goes straight on from the shoe, even where the trail doesn't" {
  set_time_limit(120s)
  tab = open_game()
  tab.hover("Greenhouse doorstep B")
  wait(1s)

  // Hay turns in the middle of B2. These are the line's fourteenth and seventeenth dots.
  dots = [color_in_patch(tab, "B2", y: -4.0), color_in_patch(tab, "B2", y: 38.0)]
  expect dots.all(dot => dot.g > 125 and dot.b < 90)
  tab.hover("Stables doorstep 1")
  wait(1s)
  expect color_in_patch(tab, "B2", y: 38.0) != dots[1]
}
