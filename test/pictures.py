"""What the page looks like, in shades of gray: on the screen, in high contrast and on paper."""
import base64
import tempfile
import time

from chromium import Tab, wait_for

WAYS = ["screen", "light high contrast", "dark high contrast", "print"]

# Paper of this width holds every table without shrinking it, so the page's own boxes apply to it.
WIDTH = 960
SCALE = 2


class Picture:
    """A screenshot, which is read by the page's own coordinates."""

    def __init__(self, easel, tab):
        png = tab.call("Page.captureScreenshot", optimizeForSpeed=True)["data"]
        self.width, grays = easel.run(f"""(async () => {{
            const image = await createImageBitmap(new Blob([Uint8Array.fromBase64("{png}")]))
            const canvas = new OffscreenCanvas(image.width, image.height).getContext("2d")
            canvas.drawImage(image, 0, 0)
            const rgba = canvas.getImageData(0, 0, image.width, image.height).data
            const grays = new Uint8Array(rgba.length / 4).map(
              (_, at) => .5 + .3 * rgba[4 * at] + .59 * rgba[4 * at + 1] + .11 * rgba[4 * at + 2])
            return [image.width, grays.toBase64()]
        }})()""")
        self.grays = base64.b64decode(grays)
        self.origin = 0

    def index(self, x, y):
        return self.origin + int(y * SCALE) * self.width + int(x * SCALE)

    def margin(self):
        return self.grays[self.index(4, 20)]

    def ink_at(self, x, y):
        """How far this point is from the shade of the page's margin, from 0 to 255."""
        return abs(self.grays[self.index(x, y)] - self.margin())

    def ink_in(self, box):
        """The same for the strongest point in the box."""
        return max(abs(gray - self.margin()) for gray in self.grays_in(box))

    def contrast_in(self, box):
        grays = self.grays_in(box)
        return max(grays) - min(grays)

    def grays_in(self, box):
        rows = (
            self.grays[self.index(box["left"], y / SCALE) : self.index(box["right"], y / SCALE)]
            for y in range(int(box["top"] * SCALE), int(box["bottom"] * SCALE))
        )
        return set().union(*rows)


class Camera:
    def __init__(self, browser):
        self.easel = Tab(browser)
        self.viewer = Tab(browser)

    def look(self, tab, way):
        """Takes a picture of the whole page, and leaves the tab laid out as the picture is."""
        features = {
            "forced-colors": "active" if "contrast" in way else "none",
            "prefers-color-scheme": "dark" if "dark" in way else "light",
        }
        tab.call(
            "Emulation.setEmulatedMedia",
            media="print" if way == "print" else "screen",
            features=[{"name": name, "value": value} for name, value in features.items()],
        )
        tab.resize(WIDTH, 800, SCALE)
        height = tab.run("document.documentElement.scrollHeight")
        tab.resize(WIDTH, height, SCALE)
        tab.run("document.getAnimations().forEach(it => it.finish())")
        return self.print(tab, height) if way == "print" else Picture(self.easel, tab)

    def print(self, tab, height):
        """Only a real printout leaves out backgrounds, so this opens one in Chromium's viewer."""
        margins = {f"margin{side}": 0 for side in ["Top", "Right", "Bottom", "Left"]}
        pdf = tab.call(
            "Page.printToPDF",
            printBackground=False,
            paperWidth=WIDTH / 96,
            paperHeight=height / 96 + 1,
            **margins,
        )
        with tempfile.NamedTemporaryFile(suffix=".pdf") as file:
            file.write(base64.b64decode(pdf["data"]))
            file.flush()
            self.viewer.resize(WIDTH + 40, height + 40, SCALE)
            self.viewer.call("Page.navigate", url=f"file://{file.name}#toolbar=0&zoom=100")
            title = tab.boxes("h1")[0]
            return wait_for("the printout", lambda: self.find_sheet(title))

    def find_sheet(self, title):
        """The viewer draws a white sheet on a dark ground, and what's on the sheet comes later."""
        time.sleep(0.3)
        picture = Picture(self.easel, self.viewer)
        picture.origin = picture.grays.find(b"\xff" * (WIDTH * SCALE - 8))
        if picture.origin > 0 and picture.ink_in(title) > 200:
            return picture
