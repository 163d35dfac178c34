import test_tabs { BoundingBox, BrowserTab, css }
import ./helpers { open_game }

with test_tabs

fn labels(tab: BrowserTab, wall: Str) -> List<Text> {
  tab.texts(css(".door.{wall}")).map(text => text.words().list().join(" "))
}

fn is_within(inner: BoundingBox, outer: BoundingBox) -> Bool {
  outer.x <= inner.x
    and inner.x + inner.width <= outer.x + outer.width
    and outer.y <= inner.y
    and inner.y + inner.height <= outer.y + outer.height
}

// The prints lie inside the walls, which are 36 of the picture's 1028 units deep, or 82.
fn ground(tab: BrowserTab) -> BoundingBox {
  yard = tab.bounding_box(css("#yard"))
  unit = yard.width / 1028.0
  BoundingBox {
    x: yard.x + 37.0 * unit,
    y: yard.y + 83.0 * unit,
    width: 954.0 * unit,
    height: 754.0 * unit,
  }
}

test "someone comes out of a trail's first door, and goes in at its last" {
  set_time_limit(120s)
  tab = open_game()
  expect labels(tab, "greenhouse") == ["Brandt in", "Vane out", "Hay out", "Lake out"]
  expect labels(tab, "house") == ["Pott out", "Moss in", "Brandt out", "Hay in"]
  expect labels(tab, "kitchen") == ["Vane in", "Lake in"]
  expect labels(tab, "stables") == ["Pott in", "Moss out"]
  for (label, doorstep) in [
    ("Hay out", "Greenhouse doorstep B"),
    ("Lake in", "Kitchen doorstep 3"),
  ] {
    expect is_within(tab.bounding_box(css(".door", text: label)), tab.bounding_box(doorstep))
  }
}

test "in a hard case, a door says which crossing it belongs to" {
  set_time_limit(120s)
  tab = open_game(address: "/?hard=7")
  expect labels(tab, "greenhouse") == ["Pott out", "Moss out", "Hay in going", "Hay out returning"]
  expect labels(tab, "kitchen") == ["Moss in", "Vane out going", "Vane in returning"]
}

test "on a phone, the doors' lettering is 10 pixels high or more, and covers nothing" {
  set_time_limit(120s)
  tab = open_game(address: each("/?case=1", "/?case=232605", "/?hard=29"))
  for width in [360, 390] {
    tab.resize(width, 800)
    doors = tab.bounding_boxes(css(".door"))
    upright = tab.bounding_boxes(css(".greenhouse > *, .house > *")).map(word => word.height)
    sideways = tab.bounding_boxes(css(".kitchen > *, .stables > *")).map(word => word.width)
    expect upright.size + sideways.size >= 24 and (upright + sideways).all(height => height >= 10.0)
    for word in tab.bounding_boxes(css(".door > *")) {
      expect doors.count(door => is_within(word, door)) == 1
    }

    others = tab.bounding_boxes(css(".sign, .caption, .notebook")) + [ground(tab)]
    screen = BoundingBox { x: 0.0, y: 0.0, width: F64(width), height: 800.0 }
    for door in doors {
      expect is_within(door, screen) and (doors + others).count(it => it.overlaps(door)) == 1
    }
  }
}

test "on a phone, each building's sign is lettered as high as the doors, and covers no print" {
  set_time_limit(120s)
  tab = open_game(address: each("/?case=1", "/?case=232605", "/?hard=7"))
  expect tab.texts(css(".sign")) == ["Greenhouse", "Stables", "House", "Kitchen"]
  for width in [360, 390] {
    tab.resize(width, 800)
    door_lettering = tab.bounding_boxes(css(".door.greenhouse b"))[0].height
    for wall in ["stables", "house", "kitchen"] {
      (sign, word) =
        (tab.bounding_box(css(".sign.{wall}")), tab.bounding_box(css(".sign.{wall} b")))
      expect (if wall == "house" { word.height } else { word.width }) >= door_lettering - 0.01
      expect is_within(word, sign) and not sign.overlaps(ground(tab))
      expect is_within(sign, BoundingBox { x: 0.0, y: 0.0, width: F64(width), height: 800.0 })
    }
  }
}

test "the kitchen has its sign even when all six of its doors are in use" {
  set_time_limit(120s)
  tab = open_game(address: "/?case=232605")

  // The sign is on the kitchen's roof, here just past the last door.
  (yard, sign) = (tab.bounding_box(css("#yard")), tab.bounding_box(css(".sign", text: "Kitchen")))
  unit = yard.width / 1028.0
  expect yard.x <= sign.x and sign.x + sign.width <= yard.x + 36.0 * unit
  expect yard.y + 760.0 * unit <= sign.y <= yard.y + 780.0 * unit
  expect yard.y + 820.0 * unit <= sign.y + sign.height <= yard.y + yard.height
}
