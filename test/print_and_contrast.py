#!/usr/bin/env -S python3 -B
"""What can be seen on the ordinary screen can be seen in high contrast and in print."""
import tempfile
from collections import Counter

from chromium import Browser, Tab, serve_site
from pictures import WAYS, Camera

# A shape has at least this much ink, and the bar of a wait, which is paler, has FAINT.
STRONG = 60
FAINT = 20

faults = []


def expect(what, got, wanted):
    if got != wanted:
        faults.append(f"{what}: got {got}, and not {wanted}")


def middle(box):
    return box["x"] + box["width"] / 2, box["y"] + box["height"] / 2


def shape(picture, box):
    """All three shapes have ink on the diagonal. A ring has none in the middle, or a cross on top."""
    (x, y), size = middle(box), box["width"]
    ink = picture.ink_at(x + size / 4, y + size / 4)
    if ink < STRONG:
        return "nothing"
    if picture.ink_at(x, y) < 0.7 * ink:
        return "ring"
    return "cross" if picture.ink_at(x, y - 0.39 * size) < 0.7 * ink else "disc"


def check_timeline(tab, picture, way):
    def shapes(selector):
        return [shape(picture, box) for box in tab.boxes(f"{selector} .mark")]

    expect(f"{way}, the legend", shapes(".legend"), ["disc", "ring", "cross"])
    for outcome, drawn in {"on_time": {"disc": 7}, "late": {"ring": 10}, "lost": {"cross": 6}}.items():
        expect(f"{way}, {outcome}", dict(Counter(shapes(f".trip.{outcome}"))), drawn)
    expect(f"{way}, Flash sale", shapes('[aria-label^="Flash sale"]'), ["cross"] * 3)
    expect(f"{way}, Cart reminder", shapes('[aria-label^="Cart reminder"]'), ["disc"])

    bars = [bar for bar in tab.boxes(".trip") if bar["width"] > bar["height"]]
    waits = sum(picture.ink_at(bar["x"] + 3, middle(bar)[1]) >= FAINT for bar in bars)
    expect(f"{way}, the waits", waits, 16)

    # The handle is the head of the clock's line, and is wider than it.
    line = tab.boxes(".future")[0]
    expect(f"{way}, the handle", picture.ink_at(line["x"] + 5, line["y"] - 3) >= STRONG, True)


def check_shares(tab, picture, way, bar):
    shown = [picture.ink_in(box) >= STRONG for box in tab.boxes(f"{bar} .shares span")]
    expect(f"{way}, the shares in {bar}", shown, [True] * 3)


def check_squares(tab, picture, way):
    def contrast(count):
        (square,) = tab.boxes(f'.square[aria-label*=" {count} "]')
        x, y = middle(square)
        figure = {"left": x - 9, "right": x + 9, "top": y - 6, "bottom": y + 6}
        return picture.contrast_in(figure)

    for count in [76, 79, 91]:
        expect(f"{way}, {count} is as readable as 69", contrast(count) >= 0.9 * contrast(69), True)


def ink_by_element(tab, picture):
    """The ink of each element in the window that has words of its own, or nothing inside it."""
    elements = tab.run("""
        // A handle to drag by is no use on paper.
        [...document.querySelectorAll(".app :not(svg *, .sortable-handle)")].flatMap((it, place) => {
          const box = it.getBoundingClientRect().toJSON()
          const has_words = [...it.childNodes].some(node => node.nodeType == 3 && node.data.trim())
          const shows = it.checkVisibility() && box.width > 1 && box.height > 1 && box.right <= innerWidth
          const name = `<${it.localName} class="${it.classList}">${it.textContent}`
          return shows && (has_words || !it.querySelector(":not(svg *)")) ? [[place, name, box]] : []
        })
    """)
    return {(place, name): picture.ink_in(box) for place, name, box in elements}


def check_nothing_fades(inks, on_screen, where):
    """What's strong on the screen keeps most of its ink. Black needn't stay darker than mid gray."""
    for (place, name), ink in on_screen.items():
        if ink >= STRONG and inks.get((place, name), 0) < 0.75 * min(ink, 128):
            faults.append(f"{where}: {name} has faded")


with tempfile.TemporaryDirectory(ignore_cleanup_errors=True) as profile, Browser(profile) as browser:
    camera, tab = Camera(browser), Tab(browser)
    tab.visit(serve_site())
    for report in ["Inboxes", "Crowding out", "Campaigns", "Customers"]:
        tab.click(report)
        for way in WAYS:
            picture = camera.look(tab, way)
            inks = ink_by_element(tab, picture)
            if way == "screen":
                on_screen = inks
            check_nothing_fades(inks, on_screen, f"{way}, {report}")
            if report == "Inboxes":
                check_timeline(tab, picture, way)
                check_shares(tab, picture, way, ".summary")
            if report == "Campaigns":
                check_shares(tab, picture, way, "tbody tr:first-child")
            if report == "Crowding out" and way != "screen":
                check_squares(tab, picture, way)

assert not faults, "\n" + "\n".join(faults)
