#!/usr/bin/env python3
"""Opens a damaged save in a browser that has room to save, but refuses to open the spare copy."""
import json

from chromium import SPARE_WARNING, Tab, run

LOSS = (
    "Your saved game was damaged. The work on case 5 couldn’t be read, so that case starts afresh."
)


def inquiry(swept, accused):
    before = [{"crossing": person} for person in ("colonel", "groom", "painter", "heiress")]
    after = [{"crossing": person} for person in ("gardener", "cook")]
    return {
        "swept": [{"column": column, "row": row} for column, row in swept],
        "timeline": {"events": before + ["shower"] + after},
        "accused": accused,
    }


# Case 1 is closed with three stars, and case 5 has a sweep outside the courtyard.
SAVE = json.dumps({"latest": 1, "inquiries": [
    [1, inquiry([(3, 3), (1, 0), (4, 0), (5, 5)], accused="heiress")],
    [5, inquiry([(99, 0)], accused=None)],
]})


def dismiss(tab, index):
    tab.run(f"document.querySelectorAll('[role=alert] + button')[{index}].click()")


def each_message_is_dismissed_by_itself_and_only_the_loss_for_good(browser):
    tab = Tab(browser)
    tab.refuse_the_spare()
    tab.send("Page.addScriptToEvaluateOnNewDocument",
             source=f"localStorage.casebook ??= {json.dumps(SAVE)}")
    tab.visit("/?case=1")
    tab.expect("#verdict", ["A flawless case"])
    tab.expect("[role=alert]", [LOSS, SPARE_WARNING])
    dismiss(tab, 1)
    tab.expect("[role=alert]", [LOSS])

    tab.visit("/?case=1")
    tab.expect("[role=alert]", [LOSS, SPARE_WARNING])
    dismiss(tab, 0)
    tab.expect("[role=alert]", [SPARE_WARNING])

    tab.visit("/?case=1")
    tab.expect("[role=alert]", [SPARE_WARNING])


run(each_message_is_dismissed_by_itself_and_only_the_loss_for_good)
