#!/usr/bin/env python3
"""Looks at the page's pixels with the browser's forced colors on, light and dark."""
import json

from chromium import FOUR_PATCHES, Tab, run


def looks(tab, selector):
    """For each match, how much each pixel in or just round it contrasts with its background."""
    picture = tab.send("Page.captureScreenshot")["data"]
    return tab.run(f"""(async () => {{
      const bytes = Uint8Array.from(atob("{picture}"), it => it.charCodeAt(0))
      const image = await createImageBitmap(new Blob([bytes]))
      const pen = new OffscreenCanvas(image.width, image.height).getContext("2d")
      pen.drawImage(image, 0, 0)
      return [...document.querySelectorAll({json.dumps(selector)})].map(it => {{
        const box = it.getBoundingClientRect()
        const rim = it.matches(".sortable-handle") ? -5 : 1
        const {{ data }} =
          pen.getImageData(box.x - rim, box.y - rim, box.width + 2 * rim, box.height + 2 * rim)
        const shades = Array.from({{ length: data.length / 4 }}, (_, at) =>
          [0.2126, 0.7152, 0.0722].reduce(
            (sum, share, color) => sum + share * (data[4 * at + color] / 255) ** 2.2, 0.05))
        const usual = shades.toSorted((a, b) => a - b)[shades.length >> 1]
        return shades.map(shade => Math.max(shade / usual, usual / shade))
      }})
    }})()""")


def shapes(tab, selector):
    """Which pixels are plain to see. Two things that differ only by color have one shape."""
    return [[contrast >= 4.5 for contrast in look] for look in looks(tab, selector)]


def stand_out(tab, selector, mark):
    """Whether each match changes its shape, by a good part of its width, if it loses its mark."""
    marked = shapes(tab, selector)
    tab.each(selector, f"it => (it.had = it.className, it.classList.remove('{mark}'))")
    plain = shapes(tab, selector)
    widths = tab.each(selector, "it => (it.className = it.had, it.offsetWidth)")
    changes = [sum(a != b for a, b in zip(*pair)) for pair in zip(marked, plain)]
    return [change >= width for change, width in zip(changes, widths)]


def case_1_in_each_theme(browser):
    tab = Tab(browser, "/?case=1")
    tab.sweep(FOUR_PATCHES)
    tab.expect(".sweeps [role=status]", ["8 sweeps left"])
    for theme in ("light", "dark"):
        features = {"forced-colors": "active", "prefers-color-scheme": theme}
        tab.send("Emulation.setEmulatedMedia",
                 features=[{"name": name, "value": value} for name, value in features.items()])
        tab.visit("/?case=1")
        yield tab


def the_notes_that_an_order_goes_against_stand_out(browser):
    for tab in case_1_in_each_theme(browser):
        found = list(zip(tab.texts(".note"), stand_out(tab, ".note", "clash")))
        assert found == [
            ("smooth", True), ("over Moss", True),  # Pott
            ("smooth", True),  # Moss
            ("rain-pitted", False),  # Brandt
            ("rain-pitted", True), ("over Lake", True),  # Vane
            ("rain-pitted", True), ("over Brandt", False),  # Hay
            ("rain-pitted", True), ("over Hay", False),  # Lake
        ], found


def every_handle_is_plain_to_see(browser):
    for tab in case_1_in_each_theme(browser):
        # A handle has six dots.
        pixels = [sum(shape) for shape in shapes(tab, ".sortable-handle")]
        assert len(pixels) == 7 and min(pixels) >= 6 * 4, pixels


run(the_notes_that_an_order_goes_against_stand_out, every_handle_is_plain_to_see)
