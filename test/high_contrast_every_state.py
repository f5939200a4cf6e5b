#!/usr/bin/env -S python3 -B
"""Whatever the usual colors show is as plain in a dark or a light high-contrast theme.

In each scene, every state that an element is in is taken away in turn. If that changes the usual
picture, it has to change the forced ones too. And all text has to be as easy to read.
"""
import glob
import json
import re
import tempfile

from chromium import Browser, Tab, serve_site
from pictures import THEMES, box_of, contrast, difference, look, set_theme
from player import HAMLET_4, follow_hints, presses_to_solve

site = serve_site()

# The views' own conditional classes are included, so a new one fails until a scene has it.
views = "".join(open(path).read() for path in glob.glob("site/src/**/*.stet", recursive=True))
classes = set(re.findall(r"class\.([a-z-]+)=", views)) | {"solved", "unaided"}
attributes = ["aria-pressed=true", "aria-checked=true", "aria-current=true", "aria-selected=true",
              "disabled", "data-kind=warning"]
states = sorted(f".{it}" for it in classes) + [f"[{it}]" for it in attributes]

# A curve that is drawn again can differ by this many.
STRAY_PIXELS = 10

DESKTOP, PHONE = (1000, 760), (390, 700)
tile = ".rack:nth-child({}) .tile:nth-of-type({})".format
hint = [".tools .primary", ".hint .primary"]

# Each has a puzzle, a window, how many hints to follow, and then what to press.
SCENES = [
    ("hamlet-1", DESKTOP, 0, [
        "#page-0 .to-red", "#page-2 .to-red", "#smudge-3-1", tile(2, 2), "#try", "#page-1 .to-blue",
        "#smudge-1-0", tile(1, 2), tile(3, 1)]),
    ("hamlet-1", DESKTOP, 0, [".pencil", "#smudge-4-1", tile(2, 1), tile(2, 2), "#smudge-4-1", tile(2, 2)]),
    ("hamlet-3", DESKTOP, 5, hint),
    ("hamlet-2", DESKTOP, 17, []),
    ("hamlet-4", DESKTOP, 0, presses_to_solve(HAMLET_4)),
    ("hamlet-1", DESKTOP, 0, ["#choose"]),
    ("city-2", PHONE, 0, [".pencil", "#smudge-6-4", ".tray button"]),
    ("city-99", PHONE, 0, [".toast", *hint]),
]

HELPERS = """
const scope = document.querySelector("dialog") ?? document.body;

function kind_of(it) {
  return [it.closest(".penciling") && "with Pencil", it.tagName, it.getAttribute("class")].join(" ").trim();
}

// One element of each kind will do.
function* one_of_each(elements) {
  const kinds = new Set();
  for (const it of elements) {
    const { x, y, width, height } = it.getBoundingClientRect();
    const kind = [it, it.parentElement].map(e => kind_of(e) + e.ariaPressed).join();
    const top = document.elementFromPoint(x + width / 2, y + height / 2);
    const is_in_sight = width > 1 && top && (top.contains(it) || it.contains(top));
    if (is_in_sight && !kinds.has(kind) && kinds.add(kind)) yield it;
  }
}

// Returns the kind of each element that's in this state, and a selector for it.
function probes_for(state) {
  return [...one_of_each(scope.querySelectorAll(state))]
    .map(it => [kind_of(it), `[data-probe="${it.dataset.probe ??= Math.random()}"]`]);
}

// Returns what will put the state back.
function take_away(it, state) {
  const name = state[0] == "." ? "class" : state.match(/[a-z-]+/)[0], was = it.getAttribute(name);
  if (name == "class") it.classList.remove(state.slice(1));
  else if (name == "disabled") it.removeAttribute(name);
  else it.setAttribute(name, "false");
  return () => it.setAttribute(name, was);
}

// The middle of each piece of text, which leaves out any border round it.
function text_boxes() {
  const text_in = it => [...it.childNodes].find(node => node.nodeType == 3 && node.data.trim());
  return [...one_of_each([...scope.querySelectorAll("*")].filter(text_in))].flatMap(it => {
    const range = new Range();
    range.selectNode(text_in(it));
    const box = range.getClientRects()[0];
    if (!box || box.width < 2) return [];
    return [[it.textContent, [box.x, box.y + box.height / 4, box.width, box.height / 2].map(Math.round)]];
  });
}
"""


def measure(tab, probes):
    """How much each state shows, and each piece of text's contrast, in the tab's theme."""
    texts = tab.run("text_boxes()")
    boxes = [box_of(tab, selector, margin=4) for _, selector in probes]
    pictures = look(tab, *boxes, *[box for _, box in texts])
    changes = []
    for (state, selector), box, picture in zip(probes, boxes, pictures):
        tab.run(f"window.put_back = take_away(document.querySelector({json.dumps(selector)}), '{state}')")
        changes.append(difference(picture, look(tab, box)[0]))
        tab.run("put_back()")
    contrasts = {}
    for (text, _), picture in zip(texts, pictures[len(boxes):]):
        contrasts.setdefault(text, []).append(contrast(picture))
    return changes, contrasts


def faults_in(tab, seen):
    tab.run(HELPERS)
    probes, names = [], []
    for state in states:
        for name, selector in tab.run(f"probes_for('{state}')"):
            if (state, name) not in seen:
                seen.add((state, name))
                probes.append((state, selector))
                names.append(f"{state} on {name}")

    for theme in THEMES:
        set_theme(tab, theme)
        changes, contrasts = measure(tab, probes)
        if theme == "usual":
            usual_changes, usual_contrasts = changes, contrasts
        for name, usual, change in zip(names, usual_changes, changes):
            if usual > STRAY_PIXELS and change < min(usual / 3, 200):
                yield f"{theme}: {name} changes {change} pixels, and usually {usual}"
        for text, ratios in contrasts.items():
            for usual, ratio in zip(usual_contrasts.get(text, []), ratios):
                if ratio < min(usual - 0.1, 4.5):
                    yield f"{theme}: {text[:30]!r} has a contrast of {ratio:.1f}, and usually {usual:.1f}"


with tempfile.TemporaryDirectory(ignore_cleanup_errors=True) as profile, Browser(profile) as browser:
    faults, seen = [], set()
    for slug, size, hints, presses in SCENES:
        tab = Tab(browser, f"{site}/?puzzle={slug}", size)
        set_theme(tab, "usual")
        follow_hints(tab, hints)
        tab.click(*presses)
        faults += [f"{slug}, {it}" for it in faults_in(tab, seen)]

    faults += [f"no scene has {it}" for it in set(states) - {state for state, _ in seen}]
    assert not faults, "\n" + "\n".join(faults)
