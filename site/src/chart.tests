import test_tabs { css, open_tab }
import ./catalog { machine_types }
import ./examples { Example }
import ./filters { Filters }
import ./helpers { Sketch, service, services_from, workload_in }
import ./pages { open_with }
import ./quotes { quotes_for }
import ./samples { encoder_and_cache, three_small_copies }
import ./shortlist { rank }
import ./workload { Workload, ZoneCount }

with test_tabs

test "each ranked type has a dot, placed by its price and its fleet's cost" {
  tab = open_tab("/")
  expect tab.count(css(".chart circle")) == tab.count(css(".ranking .name"))
  expect tab.texts(css(".cost-tick")) == ["$2k", "$5k", "$10k", "$20k", "$50k"]
  expect tab.texts(css(".chart .label")) == ["Wren 64", "Pelican 8"]

  // $15.56 is 9% of the way from $10 to $70, and $5,976 is 34% of the way from $2k to $50k.
  dot = css("circle[data-tip='Wren 64: $5,976 a month, $15.56 per vCPU']")
  expect tab.attribute(dot, "cx") == "67" and tab.attribute(dot, "cy") == "139"
}

test "a dot opens its packing" {
  tab = open_tab("/")
  tab.click(css("circle[data-tip^='Albatross 64:']"))
  expect tab.texts(css(".inspector h2")) == ["Albatross 64"]
}

test "no text in the chart covers a dot, and no label covers other text" {
  set_time_limit(3m)
  tab = open_with(
    each(
      Example.messaging.workload(),
      Example.video.workload(),
      encoder_and_cache(),
      three_small_copies(),
      Workload([service(0, 0.5, 100, 60)]),
      Workload([service(0, 63, 1, 1)]),
    )
  )
  if each(false, true) { tab.click("Survives losing a zone") }
  (texts, labels) = (tab.bounding_boxes(css(".chart text")), tab.bounding_boxes(css(".label")))
  expect labels.size == tab.count(css("circle.named"))
  for dot in tab.bounding_boxes(css(".chart circle")) {
    expect not texts.any(it => it.overlaps(dot))
  }

  for label in labels { expect texts.count(it => it.overlaps(label)) == 1 }
}

test "there's room for any two labels, however the dots fall" (
  first: Sketch,
  others: List<Sketch>,
  zones: ZoneCount,
  picks: (u8, u8),
) {
  set_time_limit(2m)
  workload = workload_in(zones, services_from([first] + others, 3))
  ranked = rank(quotes_for(workload, machine_types), Filters { must_survive: false })
  named = [picks.0, picks.1].map(pick => "{ranked[Int(pick) % ranked.size].name()}")
  scale = Scale(ranked[0].cost().units / 100, ranked[ranked.size - 1].cost().units.ceil_div(100))
  expect labels_for(ranked, named, scale).size == Set.of(named).size
}
