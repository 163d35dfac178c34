#!/usr/bin/env python3
"""Looks at the page's pixels with the browser's forced colors on, light and dark."""
import json

from chromium import FOUR_PATCHES, Tab, eventually, run


def looks(tab, selector):
    """For each match, how much each pixel in or just round it contrasts with its background."""
    picture = tab.send("Page.captureScreenshot")["data"]
    return tab.run(f"""(async () => {{
      const bytes = Uint8Array.from(atob("{picture}"), it => it.charCodeAt(0))
      const image = await createImageBitmap(new Blob([bytes]))
      const pen = new OffscreenCanvas(image.width, image.height).getContext("2d")
      pen.drawImage(image, 0, 0)
      return [...document.querySelectorAll({json.dumps(selector)})].map(it => {{
        const box = it.getBoundingClientRect()
        const rim = it.matches(".sortable-handle") ? -5 : 1
        const {{ data }} =
          pen.getImageData(box.x - rim, box.y - rim, box.width + 2 * rim, box.height + 2 * rim)
        const shades = Array.from({{ length: data.length / 4 }}, (_, at) =>
          [0.2126, 0.7152, 0.0722].reduce(
            (sum, share, color) => sum + share * (data[4 * at + color] / 255) ** 2.2, 0.05))
        const usual = shades.toSorted((a, b) => a - b)[shades.length >> 1]
        return shades.map(shade => Math.max(shade / usual, usual / shade))
      }})
    }})()""")


def shapes(tab, selector):
    """Which pixels are plain to see. Two things that differ only by color have one shape."""
    return [[contrast >= 4.5 for contrast in look] for look in looks(tab, selector)]


def stand_out(tab, selector, mark):
    """Whether each match changes its shape if it loses `mark`, a class or an attribute."""
    marked = shapes(tab, selector)
    widths = tab.each(selector, f"""it => {{
      it.dataset.looked = ""
      it.classList.remove("{mark}")
      it.removeAttribute("{mark}")
      return it.offsetWidth
    }}""")
    plain = shapes(tab, "[data-looked]")
    tab.each("[data-looked]", "it => delete it.dataset.looked")

    # It takes at least as many pixels as a line across it has.
    changes = [sum(a != b for a, b in zip(*pair)) for pair in zip(marked, plain)]
    return [change >= width for change, width in zip(changes, widths)]


def case_1_in_each_theme(browser, patches=FOUR_PATCHES):
    tab = Tab(browser, "/?case=1")
    tab.sweep(patches)
    for theme in ("light", "dark"):
        features = {"forced-colors": "active", "prefers-color-scheme": theme}
        tab.send("Emulation.setEmulatedMedia",
                 features=[{"name": name, "value": value} for name, value in features.items()])
        tab.visit("/?case=1")
        yield tab


def the_notes_that_an_order_goes_against_stand_out(browser):
    for tab in case_1_in_each_theme(browser):
        found = list(zip(tab.texts(".note"), stand_out(tab, ".note", "clash")))
        assert found == [
            ("smooth", True), ("over Moss", True),  # Pott
            ("smooth", True),  # Moss
            ("rain-pitted", False),  # Brandt
            ("rain-pitted", True), ("over Lake", True),  # Vane
            ("rain-pitted", True), ("over Brandt", False),  # Hay
            ("rain-pitted", True), ("over Hay", False),  # Lake
        ], found


def every_handle_is_plain_to_see(browser):
    for tab in case_1_in_each_theme(browser):
        # A handle has six dots.
        pixels = [sum(shape) for shape in shapes(tab, ".sortable-handle")]
        assert len(pixels) == 7 and min(pixels) >= 6 * 4, pixels


def all_that_a_color_picks_out_stands_out(browser):
    found = []

    def look(selector, mark):
        eventually(lambda: len(tab.texts(selector)), 1)
        found.append((mark, stand_out(tab, selector, mark) == [True]))

    for tab in case_1_in_each_theme(browser):
        look(".examined", "examined")
        tab.visit("/?case=2")
        tab.click("Case no. 2")
        tab.run("Promise.all(document.getAnimations().map(it => it.finished))")
        look("dialog .current", "current")

    tab.visit("/?case=1")
    tab.accuse("Lady Vane")
    for tab in case_1_in_each_theme(browser, patches=[]):
        look(".answer", "answer")
        tab.click("Replay the night")

        # The replay waits while it gets no frames.
        eventually(lambda: tab.run("""{
          const has_begun = document.querySelector(".truth [aria-current]") != null
          if (has_begun) window.requestAnimationFrame = () => 0
          has_begun
        }"""), True)
        look(".truth [aria-current]", "aria-current")

    assert all(is_seen for _, is_seen in found), found


run(
    the_notes_that_an_order_goes_against_stand_out,
    every_handle_is_plain_to_see,
    all_that_a_color_picks_out_stands_out,
)
