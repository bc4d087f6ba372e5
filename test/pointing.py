#!/usr/bin/env python3
"""Pointing at a service, or tabbing to it, picks out its copies in under a second."""
from chromium import open_tab, service

# The services whose copies are drawn in their own color, and those whose copies aren't.
DRAWN = """() => {
  const color = element => getComputedStyle(element).backgroundColor
  const [own, other] = [new Set, new Set]
  document.querySelectorAll(".services > li").forEach((row, id) => {
    const wanted = color(row.querySelector(".swatch"))
    for (const copy of document.querySelectorAll(`.copy.service-${id}`)) {
      (color(copy) == wanted ? own : other).add(id)
    }
  })
  return [[...own], [...other]]
}"""


# The click leaves the focus where it is, so that it changes nothing that's picked out.
AWAIT_CLICK = """() => {
  addEventListener("mousedown", event => event.preventDefault(), { once: true })
  window.clicked = new Promise(done => addEventListener("click", () => done(), { once: true }))
}"""


def busy_seconds(tab):
    """The time that the page's thread has worked. Unlike a clock, it leaves out other programs."""
    tab.call("Performance.enable", timeDomain="threadTicks")
    metrics = tab.call("Performance.getMetrics")["metrics"]
    return next(it["value"] for it in metrics if it["name"] == "TaskDuration")


def check(tab, step, picked, act, place):
    """Times a step until it's drawn, and the page has answered a click at the pointer's place."""
    tab.run(AWAIT_CLICK)
    start = busy_seconds(tab)
    act()
    tab.settle()
    tab.click_at(place)
    tab.run("() => clicked")
    seconds = busy_seconds(tab) - start
    print(f"  {step}: {seconds:.2f} s", flush=True)
    assert 0 < seconds < 1, f"{step} took {seconds:.1f} s"

    ids = range(tab.count(".services > li"))
    own, other = tab.run(DRAWN)
    assert own == [id for id in ids if picked in (id, None)], f"{step} picked out {own}"
    assert other == [id for id in ids if id not in own], f"{step} dimmed {other}"


def check_pointing(tab, rows, elsewhere):
    for id in [0, 1]:
        place = tab.middle_of(f"{rows} .service-{id} .swatch")
        check(tab, f"pointing at service {id}", id, lambda: tab.point_at(place), place)

    place = tab.middle_of(elsewhere)
    check(tab, "pointing away", None, lambda: tab.point_at(place), place)


def check_tabbing(tab):
    place = tab.middle_of("h1")
    tab.run("() => document.querySelector('[aria-label=\"Fewer copies of service 0\"]').focus()")
    check(tab, "tabbing to service 1", 1, tab.press_tab, place)
    check(tab, "leaving it", None, lambda: tab.run("() => document.activeElement.blur()"), place)


# Each has as many copies as the page takes. A split list is drawn once more, in its pools.
LISTS = {
    "like services": [service(id, 0.1, 0.25, 60, 30) for id in range(20)],
    "the smallest copies, split": [service(id, 0.01, 0.01, 60, 30, pool=1 + id % 2) for id in range(20)],
    "hundreds of unlike machines, split": [
        service(id, (30 + 13 * id) / 100, (50 + 37 * (7 * id % 20)) / 100, 60, 30, pool=1 + id % 2, is_spread=id % 3 == 0)
        for id in range(20)
    ],
}

with open_tab() as tab:
    for name, services in LISTS.items():
        tab.open(dict(services=services), ["Tern 8", "Pelican 8", "Tern 32", "Tern 64"])
        print(f"{name}, with the tray shut")
        check_pointing(tab, ".services", "h1")

        print(f"{name}, with the tray open")
        tab.click(".tray header > button")
        check_pointing(tab, ".services", "h1")
        check_tabbing(tab)

        print(f"{name}, in a sheet over the tray, with a zone lost in both")
        tab.click(".tray [aria-label='Lose Zone A']")
        tab.click(".finalist[aria-label='Tern 8'] h3 button")
        tab.click(".inspector [aria-label='Lose Zone A']")
        check_pointing(tab, ".inspector .survivors", ".inspector h2")
