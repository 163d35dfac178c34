#!/usr/bin/env python3
"""Ends Chromium's graphics process, and expects every canvas to come back as it was."""
import time

from chromium import Tab, eventually, run

# A digest of each canvas. It's read from a copy, which leaves the canvas as the page made it.
PICTURES = """Promise.all([...document.querySelectorAll("canvas")].map(async canvas => {
  const pen = new OffscreenCanvas(canvas.width, canvas.height).getContext("2d")
  pen.drawImage(canvas, 0, 0)
  const { data } = pen.getImageData(0, 0, canvas.width, canvas.height)
  const digest = new Uint32Array(await crypto.subtle.digest("SHA-256", data))
  return data.includes(255) ? digest[0] : "blank"
}))"""


# Counts the frames in which the courtyard is drawn with any of A4's middle not as it is now.
WATCH_A_COVERED_PATCH = """{
  const look = () => {
    const pen = new OffscreenCanvas(yard.width, yard.height).getContext("2d")
    pen.drawImage(yard, 0, 0)
    const unit = yard.width / 1028
    return pen.getImageData(134 * unit, 480 * unit, 60 * unit, 60 * unit).data
  }
  const covered = look()
  window.bad_frames = 0
  const watch = () => {
    const now = look()
    if (now.some(it => it != 0) && now.some((it, at) => it != covered[at])) bad_frames += 1
    requestAnimationFrame(watch)
  }
  watch()
}"""

# Lists the canvases that the page makes from now on, since some are never on it.
LIST_CANVASES = """{
  const create = document.createElement.bind(document)
  window.made = []
  document.createElement = name => {
    const element = create(name)
    if (name == "canvas") made.push(element)
    return element
  }
}"""

STOP_THE_CLOCK = """new Promise(done => requestAnimationFrame(now => {
  const request = requestAnimationFrame.bind(window)
  window.requestAnimationFrame = draw => request(() => draw(now))
  done()
}))"""


def wait_for_frames(tab):
    for _ in range(3):
        tab.run("new Promise(requestAnimationFrame)")


def pictures(tab):
    # The broom has gone after a second.
    wait_for_frames(tab)
    time.sleep(1.1)
    wait_for_frames(tab)
    found = tab.run(PICTURES)
    assert "blank" not in found, found
    return found


def restart_graphics(tab, meanwhile=lambda: None):
    tab.run("""{
      const canvas = window.witness = document.createElement("canvas")
      canvas.getContext("2d").fillRect(0, 0, 1, 1)
      for (const name of ["contextlost", "contextrestored"]) {
        canvas.addEventListener(name, () => canvas.dataset[name] = "yes")
      }
    }""")
    wait_for_frames(tab)
    tab.browser.send("Browser.crashGpuProcess")
    eventually(lambda: tab.run("witness.dataset.contextlost"), "yes")
    meanwhile()
    eventually(lambda: tab.run("witness.dataset.contextrestored"), "yes")


def expect_no_change_by_a_restart(tab):
    before = pictures(tab)
    restart_graphics(tab)
    assert pictures(tab) == before


def the_evidence_stays_where_it_was(browser):
    tab = Tab(browser, "/?case=1")
    tab.sweep(["D4", "B1"])
    expect_no_change_by_a_restart(tab)
    tab.expect(".sweeps [role=status]", ["10 sweeps left"])

    tab.sweep(["E1"])
    tab.expect(".sweeps [role=status]", ["9 sweeps left"])
    tab.expect(".finding", ["Vane’s print covers Lake’s."])
    swept = pictures(tab)
    tab.visit("/?case=1")
    tab.click("Patch E1")
    assert pictures(tab) == swept


def every_canvas_comes_back_on_every_screen(browser):
    tab = Tab(browser, "/?hard=7", width=390, height=844, pixel_ratio=3)
    tab.sweep(["H1", "F4"])
    tab.click("How to play")
    assert len(pictures(tab)) == 6
    expect_no_change_by_a_restart(tab)
    tab.click("To the courtyard")

    tab.accuse("Tom Hay")
    eventually(lambda: len(tab.texts(".truth [aria-current]")), 1)
    tab.run(STOP_THE_CLOCK)
    expect_no_change_by_a_restart(tab)
    tab.click("Skip to morning")
    expect_no_change_by_a_restart(tab)


def what_is_done_during_a_restart_shows_after_it(browser):
    tab = Tab(browser, "/?case=1")

    def go_to_case_2():
        tab.click("Case no. 1")
        tab.click("No. 2 unswept")

    for deed in (lambda: tab.sweep(["D4"]), lambda: tab.resize(1000, 700), go_to_case_2):
        restart_graphics(tab, meanwhile=deed)
        restored = pictures(tab)
        address = tab.run("location.search")
        tab.visit("/" + address)
        if address == "?case=1":
            tab.click("Patch D4")
        assert pictures(tab) == restored


def a_tab_in_the_background_comes_back_too(browser):
    tab = Tab(browser, "/?case=1")
    before = pictures(tab)
    other = Tab(browser, "/?case=2")
    eventually(lambda: tab.run("document.hidden"), True)
    restart_graphics(other)
    tab.send("Page.bringToFront")
    eventually(lambda: tab.run(PICTURES), before)


def no_frame_shows_what_is_under_the_leaves(browser):
    tab = Tab(browser)
    tab.send("Page.addScriptToEvaluateOnNewDocument", source=LIST_CANVASES)
    tab.visit("/?case=1")
    pictures(tab)
    tab.run(WATCH_A_COVERED_PATCH)
    restart_graphics(tab, meanwhile=lambda: tab.sweep(["D4"]))
    wait_for_frames(tab)

    # A browser may also take the canvases one at a time. This plays its part for each hidden one.
    hidden = "made.filter(it => !it.isConnected && it.width == yard.width)"
    for index, patch in ((-1, "B1"), (-2, "E1")):
        tab.run(f"""window.taken = {hidden}.at({index})
          taken.getContext("2d").reset()
          taken.getContext("2d").isContextLost = () => true
          taken.dispatchEvent(new Event("contextlost"))""")
        tab.sweep([patch])
        wait_for_frames(tab)
        tab.run("""taken.getContext("2d").reset()
          delete taken.getContext("2d").isContextLost
          taken.dispatchEvent(new Event("contextrestored"))""")
        wait_for_frames(tab)

    restored = pictures(tab)
    assert tab.run("bad_frames") == 0
    tab.visit("/?case=1")
    tab.click("Patch E1")
    assert pictures(tab) == restored


run(
    the_evidence_stays_where_it_was,
    every_canvas_comes_back_on_every_screen,
    what_is_done_during_a_restart_shows_after_it,
    a_tab_in_the_background_comes_back_too,
    no_frame_shows_what_is_under_the_leaves,
)
