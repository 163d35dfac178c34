#!/usr/bin/env python3
"""Kills Chromium five seconds after the last deed, and expects to find all the work again."""
import random
import time

from chromium import FOUR_PATCHES, SPARE_WARNING, TRUE_ORDER, Tab, eventually, run, site_address


def kill_and_restart(browser):
    time.sleep(5)
    browser.kill()
    browser.start()


def open_game(browser, address):
    """Chromium writes a page's first save within seconds, and makes the next ones wait."""
    tab = Tab(browser, address)
    tab.run("localStorage.first_save = Date.now()")
    time.sleep(6)
    return tab


def close_case_1(browser):
    tab = open_game(browser, "/?case=1")
    tab.sweep(FOUR_PATCHES)
    tab.arrange(TRUE_ORDER)
    tab.accuse("Lady Vane")
    tab.expect("#verdict", ["A flawless case"])
    return tab


def a_verdict_outlasts_a_kill(browser):
    close_case_1(browser)
    kill_and_restart(browser)
    tab = Tab(browser, "/?case=1")
    tab.expect("#verdict", ["A flawless case"])
    assert tab.texts("[role=alert]") == []


def a_verdict_outlasts_a_kill_if_another_case_is_opened(browser):
    close_case_1(browser)
    kill_and_restart(browser)
    tab = Tab(browser, "/?case=2")
    tab.click("Case no. 2")
    tab.expect("dialog a:first-child", ["No. 1 ★★★"])


CASES = ["/?case=1", "/?case=2", "/?hard=7"]


def work_shown(tab):
    swept = tab.each(".spot.swept", "it => it.id")
    return swept, tab.timeline(), tab.texts(".verdict, .truth, [role=alert]")


def do_something(tab, rng, may_close):
    names = tab.timeline()
    if not names:
        return
    deed = rng.choice(["sweep", "move", "name"] if may_close else ["sweep", "move"])
    if deed == "sweep" and (covered := tab.each(".sweepable", "it => it.ariaLabel")):
        tab.click(rng.choice(covered))
    elif deed == "move":
        tab.arrange([rng.choice(names[1:])])
    elif deed == "name":
        tab.click("Name the last to leave the greenhouse")
        tab.click(tab.texts("dialog .primary")[0])
        eventually(lambda: len(tab.texts("#verdict")), 1)


def any_work_outlasts_any_kill_whichever_case_is_opened(browser):
    rng = random.Random(26)
    for round_number, first_address in enumerate(["/?case=9", "/", "/?hard=7"]):
        tabs = [open_game(browser, CASES[0])] + [Tab(browser, address) for address in CASES[1:]]
        for tab in rng.choices(tabs, k=6) + tabs:
            tab.send("Page.bringToFront")
            do_something(tab, rng, may_close=round_number > 0)
        work = [work_shown(tab) for tab in tabs]
        kill_and_restart(browser)

        # The page saves as it opens, and the browser is killed again before that's on the disk.
        opened = "?hard=7" if first_address == "/" else first_address[1:]
        tab = Tab(browser, first_address)
        eventually(lambda: tab.run("location.search"), opened)
        time.sleep(rng.random())
        browser.kill()
        browser.start()

        # A browser that restores its session opens them all at once.
        tabs = [Tab(browser) for _ in CASES]
        for tab, address in zip(tabs, CASES):
            tab.send("Page.navigate", url=site_address() + address)
        eventually(lambda: [work_shown(tab) for tab in tabs], work)


# The page hears nothing from IndexedDB until the test calls release().
HOLD_BACK_THE_DISK = """{
  const open = indexedDB.open.bind(indexedDB)
  const released = new Promise(done => window.release = done)
  indexedDB.open = (...names) => {
    const request = open(...names)
    request.addEventListener("success", event => {
      event.stopImmediatePropagation()
      released.then(() => request.dispatchEvent(new Event("success")))
    }, { once: true })
    return request
  }
}"""


def what_is_done_before_the_work_comes_back_is_kept_too(browser):
    tab = open_game(browser, "/?case=1")
    tab.sweep(["D4", "B1"])
    tab.arrange(["Tom Hay"])
    kill_and_restart(browser)
    tab = Tab(browser)
    tab.send("Page.addScriptToEvaluateOnNewDocument", source=HOLD_BACK_THE_DISK)
    tab.visit("/?case=1")
    tab.sweep(["E1"])
    tab.run("release()")
    tab.expect(".spot.swept", ["B1", "E1", "D4"])
    assert tab.timeline()[0] == "Tom Hay"


def a_spare_that_is_out_of_reach_is_reported_and_left_alone(browser):
    close_case_1(browser)
    kill_and_restart(browser)
    tab = Tab(browser)
    tab.refuse_the_spare()
    tab.visit("/?case=2")
    tab.sweep(["A1"])
    tab.expect("[role=alert]", [SPARE_WARNING])
    Tab(browser, "/?case=1").expect("#verdict", ["A flawless case"])
    Tab(browser, "/?case=2").expect(".spot.swept", ["A1"])


def damage_to_one_case_in_the_spare_is_reported_and_costs_no_other(browser):
    tab = close_case_1(browser)
    tab.click("Next case")
    tab.run(r"""window.File = class extends File {
      constructor([bytes], ...rest) {
        super([new TextDecoder().decode(bytes).replace('"column":7', '"column":99')], ...rest)
      }
    }""")
    tab.sweep(["H1"])
    kill_and_restart(browser)
    tab = Tab(browser, "/?case=1")
    tab.expect("#verdict", ["A flawless case"])
    tab.expect("[role=alert]", [SPARE_WARNING])


# These mostly wait, so they run side by side, with the longest first.
run(
    any_work_outlasts_any_kill_whichever_case_is_opened,
    a_verdict_outlasts_a_kill,
    a_verdict_outlasts_a_kill_if_another_case_is_opened,
    what_is_done_before_the_work_comes_back_is_kept_too,
    a_spare_that_is_out_of_reach_is_reported_and_left_alone,
    damage_to_one_case_in_the_spare_is_reported_and_costs_no_other,
    at_a_time=3,
)
