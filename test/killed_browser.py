#!/usr/bin/env python3
"""Kills Chromium five seconds after the last deed, and expects to find all the work again."""
import time

from chromium import FOUR_PATCHES, TRUE_ORDER, Tab, run


def kill_and_restart(browser):
    time.sleep(5)
    browser.kill()
    browser.start()


def open_game(browser, address):
    """Chromium writes a page's first save within seconds, and makes the next ones wait."""
    tab = Tab(browser, address)
    tab.run("""localStorage.ballast = "x".repeat(100_000)""")
    time.sleep(6)
    return tab


def close_case_1(browser):
    tab = open_game(browser, "/?case=1")
    tab.sweep(FOUR_PATCHES)
    tab.arrange(TRUE_ORDER)
    tab.accuse("Lady Vane")
    tab.expect("#verdict", ["A flawless case"])


def a_verdict_outlasts_a_kill(browser):
    close_case_1(browser)
    kill_and_restart(browser)
    tab = Tab(browser, "/?case=1")
    tab.expect("#verdict", ["A flawless case"])
    assert tab.texts("[role=alert]") == []


def a_verdict_outlasts_a_kill_if_another_case_is_opened(browser):
    close_case_1(browser)
    kill_and_restart(browser)
    tab = Tab(browser, "/?case=2")
    tab.click("Case no. 2")
    tab.expect("dialog a:first-child", ["No. 1 ★★★"])


run(a_verdict_outlasts_a_kill, a_verdict_outlasts_a_kill_if_another_case_is_opened)
