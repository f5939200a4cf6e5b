"""Takes pictures of a tab in each theme, and measures them."""
import base64
import json

THEMES = {
    "usual": {},
    "dark": {"forced-colors": "active", "prefers-color-scheme": "dark"},
    "light": {"forced-colors": "active", "prefers-color-scheme": "light"},
}


def set_theme(tab, theme):
    features = {"prefers-reduced-motion": "reduce", **THEMES[theme]}
    tab.send("Emulation.setEmulatedMedia",
             features=[{"name": name, "value": value} for name, value in features.items()])


def box_of(tab, selector, margin=0):
    x, y, width, height = tab.run(f"""{{
        const box = document.querySelector({json.dumps(selector)}).getBoundingClientRect();
        [box.x, box.y, box.width, box.height].map(Math.round)
    }}""")
    return x - margin, y - margin, width + 2 * margin, height + 2 * margin


def look(tab, *boxes):
    """Returns the (red, green, blue) of each pixel in each box. The browser decodes the picture."""
    png = tab.send("Page.captureScreenshot", optimizeForSpeed=True)["data"]
    crops = tab.run(f"""(async () => {{
        const image = await createImageBitmap(new Blob([Uint8Array.from(atob("{png}"), it => it.charCodeAt(0))]));
        const canvas = new OffscreenCanvas(image.width, image.height).getContext("2d");
        canvas.drawImage(image, 0, 0);
        const text_of = bytes => Array.from(bytes, it => String.fromCharCode(it)).join("");
        return {json.dumps(boxes)}.map(box => btoa(text_of(canvas.getImageData(...box).data)));
    }})()""")
    return [list(zip(it[0::4], it[1::4], it[2::4])) for it in map(base64.b64decode, crops)]


def difference(first, second):
    """How many pixels differ by enough to see."""
    return sum(a != b and max(abs(x - y) for x, y in zip(a, b)) >= 32 for a, b in zip(first, second))


def contrast(pixels):
    """The contrast ratio, as WCAG has it, of the lightest pixel with the darkest."""
    def linear(part):
        return part / 3294.6 if part <= 10 else ((part / 255 + 0.055) / 1.055) ** 2.4

    levels = [0.2126 * linear(r) + 0.7152 * linear(g) + 0.0722 * linear(b) for r, g, b in set(pixels)]
    return (max(levels) + 0.05) / (min(levels) + 0.05)
