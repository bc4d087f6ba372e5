#!/usr/bin/env python3
"""When the browser forces its colors, as in high-contrast mode, the drawings still show."""
from chromium import open_tab

# The colors along the middle of an element's child, or after its last child, in a picture of the window.
PIXELS = """async (picture, selector, child) => {
  const image = await createImageBitmap(new Blob([Uint8Array.from(atob(picture), it => it.charCodeAt(0))]))
  const canvas = new OffscreenCanvas(image.width, image.height).getContext("2d")
  canvas.drawImage(image, 0, 0)
  const element = document.querySelector(selector)
  let { left, right, top, height } = (child ? element.querySelector(child) : element).getBoundingClientRect()
  if (!child && element.lastElementChild) left = element.lastElementChild.getBoundingClientRect().right
  const { data } = canvas.getImageData(Math.round(left), top + height / 2, Math.max(1, right - left - 1), 1)
  return Array.from({ length: data.length / 4 }, (_, at) => data.slice(4 * at, 4 * at + 3).join())
}"""

# Marks the bar that strands the most, of those whose system's share is a few pixels wide.
MARK_BAR = """selector => {
  const width = element => element.getBoundingClientRect().width
  const used = bar => [...bar.children].reduce((sum, part) => sum + width(part), 0)
  const bars = [...document.querySelectorAll(selector)].filter(bar => width(bar.firstElementChild) > 1)
  document.querySelector("#marked")?.removeAttribute("id")
  bars.sort((a, b) => used(a) - used(b))[0].id = "marked"
}"""

# The background of each element that says something by it: those with no text or icon, and those with a pattern.
BACKGROUNDS = """() => [...document.querySelectorAll("body :not(input, select, button)")].map(element => {
  const { backgroundColor: color, backgroundImage: image } = getComputedStyle(element)
  const is_blank = element.textContent == "" && !element.querySelector("svg")
  const is_painted = image != "none" || (is_blank && color != "rgba(0, 0, 0, 0)")
  return [`${element.localName} ${element.getAttribute("class")}`, is_painted && element.checkVisibility() && color + image]
})"""

# The text that has less than 3 to 1 contrast with what's behind it.
FAINT_TEXT = """() => {
  const canvas = new OffscreenCanvas(1, 1).getContext("2d", { willReadFrequently: true })
  const paint = color => {
    canvas.fillStyle = color
    canvas.fillRect(0, 0, 1, 1)
    const [red, green, blue] = [...canvas.getImageData(0, 0, 1, 1).data].map(it => (it / 255) ** 2.2)
    return 0.2126 * red + 0.7152 * green + 0.0722 * blue + 0.05
  }

  const paint_behind = element => {
    if (element.parentElement) paint_behind(element.parentElement)
    return paint(getComputedStyle(element).backgroundColor)
  }

  return [...document.querySelectorAll("body *")].filter(element => {
    if (![...element.childNodes].some(it => it.nodeType == Node.TEXT_NODE) || !element.checkVisibility()) return false
    const ratio = paint_behind(element) / paint(getComputedStyle(element).color)
    return 1 / 3 < ratio && ratio < 3
  }).map(element => element.textContent)
}"""


def colors_of(tab, selector, child=None):
    tab.run("selector => document.querySelector(selector).scrollIntoView({ block: 'center' })", selector)
    tab.settle()
    return set(tab.run(PIXELS, tab.call("Page.captureScreenshot")["data"], selector, child))


def check_bars(tab, place, ground):
    for resource in ["cpu", "memory"]:
        tab.run(MARK_BAR, f"{place} .bar.{resource}")
        system, copy, stranded = [colors_of(tab, "#marked", part) - ground for part in [".system", ".copy", None]]
        assert system, f"{place} shows no system's share"
        assert copy - system, f"{place} shows no copy"
        assert len(stranded - system - copy) > 1, f"{place} shows nothing hatched"


def check_legends(tab, ground):
    selectors = [f".services .service-{id} .swatch" for id in range(8)]
    selectors += [".verdict .key .system", ".verdict .key .unused", ".verdict .key .any-copy"]
    colors = [frozenset(colors_of(tab, selector) - ground) for selector in selectors]
    assert all(colors) and len(set(colors)) == len(colors), "a color or a part of the key is missing"
    assert len(colors_of(tab, ".gauge span") - ground) > 1, "the gauges aren't hatched"


def check_pointing(tab, ground):
    gateway, presence = [colors_of(tab, f".services .service-{id} .swatch") - ground for id in [0, 2]]
    assert presence & colors_of(tab, ".best .memory .service-2")
    tab.point_at(tab.middle_of(".services .service-0 .swatch"))
    assert gateway & colors_of(tab, ".best .memory .service-0"), "Gateway isn't picked out"
    assert not presence & colors_of(tab, ".best .memory .service-2"), "Presence isn't dimmed"


def force_colors(tab, scheme, state="active"):
    features = [dict(name="forced-colors", value=state), dict(name="prefers-color-scheme", value=scheme)]
    tab.call("Emulation.setEmulatedMedia", features=features)
    tab.settle()


def check_nothing_vanishes(tab, scheme):
    force_colors(tab, scheme, "none")
    usual = tab.run(BACKGROUNDS)
    force_colors(tab, scheme)
    lost = {name for (name, was), (_, now) in zip(usual, tab.run(BACKGROUNDS), strict=True) if was and was != now}
    faint = tab.run(FAINT_TEXT)
    assert not lost and not faint, f"these lose their backgrounds: {sorted(lost)}, and these are too faint: {faint}"


def open_each_view(tab):
    """Goes through the messaging team's example, and names each place that has a drawing."""
    tab.open()
    yield ".verdict"
    tab.click(".tray header > button")
    yield ".tray"
    tab.click(".finalist h3 button")
    yield ".inspector"
    tab.click(".inspector [aria-label='Close']")
    tab.click(".tray header > button")
    tab.click(".splitting button")
    tab.wait_for(".pools")
    yield ".pools"


with open_tab() as tab:
    for scheme, ground in [("light", {"255,255,255"}), ("dark", {"0,0,0"})]:
        print(scheme)
        force_colors(tab, scheme)
        for place in open_each_view(tab):
            check_nothing_vanishes(tab, scheme)
            check_bars(tab, place, ground)

        tab.open()
        check_legends(tab, ground)
        check_pointing(tab, ground)
