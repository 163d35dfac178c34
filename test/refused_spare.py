#!/usr/bin/env python3
"""Plays in a browser that has room to save, but refuses to open the spare copy."""
import json
import time

from chromium import SPARE_WARNING, Tab, run

LOSS = (
    "Your saved game was damaged. The work on case 5 couldn’t be read, so that case starts afresh."
)


def inquiry(swept, accused):
    before = [{"crossing": person} for person in ("colonel", "groom", "painter", "heiress")]
    after = [{"crossing": person} for person in ("gardener", "cook")]
    return {
        "swept": [{"column": column, "row": row} for column, row in swept],
        "timeline": {"events": before + ["shower"] + after},
        "accused": accused,
    }


# Case 1 is closed with three stars, and case 5 has a sweep outside the courtyard.
SAVE = json.dumps({"latest": 1, "inquiries": [
    [1, inquiry([(3, 3), (1, 0), (4, 0), (5, 5)], accused="heiress")],
    [5, inquiry([(99, 0)], accused=None)],
]})


def dismiss(tab, index):
    tab.run(f"document.querySelectorAll('[role=alert] + button')[{index}].click()")


def each_message_is_dismissed_by_itself_and_only_the_loss_for_good(browser):
    tab = Tab(browser)
    tab.refuse_the_spare()
    tab.send("Page.addScriptToEvaluateOnNewDocument",
             source=f"localStorage.casebook ??= {json.dumps(SAVE)}")
    tab.visit("/?case=1")
    tab.expect("#verdict", ["A flawless case"])
    tab.expect("[role=alert]", [LOSS, SPARE_WARNING])
    dismiss(tab, 1)
    tab.expect("[role=alert]", [LOSS])

    tab.visit("/?case=1")
    tab.expect("[role=alert]", [LOSS, SPARE_WARNING])
    dismiss(tab, 0)
    tab.expect("[role=alert]", [SPARE_WARNING])

    tab.visit("/?case=1")
    tab.expect("[role=alert]", [SPARE_WARNING])


# A kill takes the save and its note of the spare's number, and leaves the spare.
LOSE_THE_SAVE = """{
  localStorage.clear()
  window.open_database = indexedDB.open
}"""


def a_spare_that_comes_within_reach_is_read_at_the_next_change(browser):
    tab = Tab(browser, "/?case=1")
    tab.sweep(["D4"])
    time.sleep(5)
    tab.send("Page.addScriptToEvaluateOnNewDocument", source=LOSE_THE_SAVE)
    tab.refuse_the_spare()
    tab.visit("/?case=1")
    tab.expect("[role=alert]", [SPARE_WARNING])
    assert tab.texts(".spot.swept") == []

    tab.run("indexedDB.open = open_database")
    tab.sweep(["B1"])
    tab.expect(".spot.swept", ["B1", "D4"])
    assert tab.texts("[role=alert]") == [SPARE_WARNING]


run(
    each_message_is_dismissed_by_itself_and_only_the_loss_for_good,
    a_spare_that_comes_within_reach_is_read_at_the_next_change,
)
