#!/usr/bin/env python3
"""Ends Chromium's graphics process, and expects every canvas to come back as it was."""
import time

from chromium import Tab, eventually, run

# A digest of each canvas. It's read from a copy, so that the canvas stays on the GPU.
PICTURES = """Promise.all([...document.querySelectorAll("canvas")].map(async canvas => {
  const pen = new OffscreenCanvas(canvas.width, canvas.height).getContext("2d")
  pen.drawImage(canvas, 0, 0)
  const { data } = pen.getImageData(0, 0, canvas.width, canvas.height)
  const digest = new Uint32Array(await crypto.subtle.digest("SHA-256", data))
  return data.includes(255) ? digest[0] : "blank"
}))"""


def pictures(tab):
    """Waits for the broom to have gone."""
    earlier = None
    while (now := tab.run(PICTURES)) != earlier:
        earlier = now
        time.sleep(1.2)
    assert "blank" not in now, now
    return now


def restart_graphics(tab):
    tab.run("""window.is_restored = false
      document.addEventListener("contextrestored", () => window.is_restored = true, true)""")
    tab.browser.send("Browser.crashGpuProcess")
    eventually(lambda: tab.run("is_restored"), True)


def the_evidence_stays_where_it_was(browser):
    tab = Tab(browser, "/?case=1")
    tab.sweep(["D4", "B1"])
    before = pictures(tab)
    restart_graphics(tab)
    assert pictures(tab) == before
    tab.expect(".sweeps [role=status]", ["10 sweeps left"])

    tab.sweep(["E1"])
    tab.expect(".sweeps [role=status]", ["9 sweeps left"])
    tab.expect(".finding", ["Vane’s print covers Lake’s."])
    swept = pictures(tab)
    tab.visit("/?case=1")
    tab.click("Patch E1")
    assert pictures(tab) == swept != before


run(the_evidence_stays_where_it_was)
