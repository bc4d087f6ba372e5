// The fields for the budget, the most machines and the system's share.
import test_tabs { BrowserTab, css, open_blank_tab, open_tab, wait }
import ./pages { open_with, ranked_names }
import ./samples { small_workload }

with test_tabs

const budget_advice =
  "Monthly budget: Enter an amount in dollars, from $0 to $100,000,000, with at most two decimals."

test "a budget can be written as the page writes a price" {
  tab = open_tab("/")
  tab.type("Monthly budget", "$2,400")
  expect ranked_names(tab) == ["Pelican 8", "Pelican 4"]
  expect tab.texts(css(".ranking .cost")) == ["$2,324", "$2,352"]
  tab.type("Monthly budget", "$2351.99")
  expect ranked_names(tab) == ["Pelican 8"]
  tab.type("Monthly budget", "2400")
  expect ranked_names(tab) == ["Pelican 8", "Pelican 4"]
}

test "a budget that's refused asks for an amount in dollars" {
  tab = open_tab("/")
  tab.type("Monthly budget", "cheap")
  tab.press("tab")
  expect tab.screen().contains(budget_advice) and ranked_names(tab).size == 27
}

fn alerts(tab: BrowserTab) -> List<Text> { tab.texts(css("#notices, .toast")) }

test "each price in the catalog, typed as it's shown, is a budget that just admits its type" {
  set_time_limit(2m)
  tab = open_with(small_workload())
  costs = tab.texts(css(".ranking .cost"))
  for cost in costs {
    tab.type("Monthly budget", cost)
    expect tab.texts(css(".ranking .cost")).last() == cost
  }
}

test "each field refuses what it can't take, says what it takes, and changes nothing" {
  set_time_limit(2m)
  share = "Enter a number from 0 to 16, with at most two decimals."
  (field, too_much, advice) = each(
    ("Monthly budget", "$100,000,001", budget_advice[..]),
    ("Most machines", "10000", "Most machines: Enter a whole number from 1 to 9999."),
    ("vCPUs kept for the system", "16.01", "vCPUs kept for the system: {share}"),
    ("GiB kept for the system", "16.01", "GiB kept for the system: {share}"),
  )
  tab = open_with(small_workload())
  (before, ranked) = (tab.value(field), ranked_names(tab))
  for typed in [too_much, "lots", "-1", "1.555", "2,40", "$", "$$5", "5$", "$2,40", "$2.400"] {
    tab.type(field, typed)
    expect ranked_names(tab) == ranked
    tab.press("tab")
    expect alerts(tab).size == 1 and alerts(tab)[0].starts_with(advice)
    expect tab.value(field) == before and ranked_names(tab) == ranked and tab.is_disabled("Undo")
    wait(10s)
  }
}

test "a budget is read in the reader's language, and a price in the page's" {
  tab = open_blank_tab()
  (language, plain) = each(("en", "2,351.99"), ("de", "2351,99"))
  tab.set_language(language)
  tab.visit("/")
  for (typed, count) in [(plain, 1), ("$2,400", 2), (" $ 2,351.99 ", 1), ("", 27)] {
    tab.type("Monthly budget", typed)
    tab.press("tab")
    expect ranked_names(tab).size == count and alerts(tab) == []
    expect tab.value("Monthly budget") == typed
  }
}

test "the system's share shows what Undo and another tab make of it" {
  (first, second) = (open_with(small_workload()), open_tab("/"))
  first.type("GiB kept for the system", "2")
  first.press("enter")
  expect second.value("GiB kept for the system") == "2.00"
  first.click("Undo")
  expect first.value("GiB kept for the system") == "1.00" and first.is_disabled("Undo")
}
