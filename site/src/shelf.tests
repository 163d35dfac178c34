import test_tabs { css }
import ./helpers { accuse, open_game, sweep }

with test_tabs

test "the casebook shows how each case went, and opens any of them" {
  set_time_limit(120s)
  tab = open_game()
  sweep(tab, ["B1", "E1"])
  accuse(tab, "Lady Vane")
  tab.click("Next case")
  sweep(tab, ["A1"])
  tab.click("Case no. 2")
  expect tab.texts(css("dialog a"))[..3] == ["No. 1 ★★☆", "No. 2 1 swept", "No. 3 unswept"]
  expect tab.is_disabled("Earlier cases")
  tab.click("Later cases")
  tab.click("No. 13 unswept")
  expect tab.is_visible("Case no. 13") and tab.count(css("dialog")) == 0
}

test "the casebook ends at the last case" {
  set_time_limit(120s)
  tab = open_game(address: "/?case=999999")
  tab.click("Case no. 999999")
  expect tab.texts(css("dialog b")) == ["No. 999997", "No. 999998", "No. 999999"]
  expect tab.is_disabled("Later cases")
}

test "the casebook begins with the series being played, and shows the other too" {
  set_time_limit(120s)
  tab = open_game(address: "/?case=2")
  sweep(tab, ["A1"])
  tab.visit("/?hard=7")
  accuse(tab, "Tom Hay")
  tab.visit("/?hard=14")
  tab.click("Hard case no. 14")
  expect tab.texts(css("[aria-selected=true]")) == ["Hard cases"]
  expect tab.texts(css("dialog a.current")) == ["No. 14 unswept"]
  tab.click("Earlier cases")
  expect tab.texts(css("dialog a")).filter(it => not it.ends_with("unswept")) == ["No. 7 ★☆☆"]
  tab.click("Ordinary cases")
  expect tab.texts(css("dialog a")).filter(it => not it.ends_with("unswept")) == ["No. 2 1 swept"]
  tab.click("Later cases")
  expect tab.count(css("dialog a.current")) == 0
  tab.click("No. 14 unswept")
  tab.click("Case no. 14")
  expect tab.texts(css("[aria-selected=true]")) == ["Ordinary cases"]
  tab.click("Hard cases")
  tab.click("No. 3 unswept")
  expect tab.address() == "/?hard=3" and tab.is_visible("Hard case no. 3")
}
