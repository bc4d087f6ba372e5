// The fields for the budget, the most machines and the system's share.
import test_tabs { BrowserTab, css, open_tab }

with test_tabs

const budget_advice =
  "Monthly budget: Enter an amount in dollars, from $0 to $100,000,000, with at most two decimals."

fn names(tab: BrowserTab) -> List<Text> { tab.texts(css(".ranking .name")) }

test "a budget can be written as the page writes a price" {
  tab = open_tab("/")
  tab.type("Monthly budget", "$2,400")
  expect names(tab) == ["Pelican 8", "Pelican 4"]
  expect tab.texts(css(".ranking .cost")) == ["$2,324", "$2,352"]
  tab.type("Monthly budget", "$2351.99")
  expect names(tab) == ["Pelican 8"]
  tab.type("Monthly budget", "2400")
  expect names(tab) == ["Pelican 8", "Pelican 4"]
}

test "a budget that's refused asks for an amount in dollars" {
  tab = open_tab("/")
  tab.type("Monthly budget", "cheap")
  tab.press("tab")
  expect tab.screen().contains(budget_advice) and names(tab).size == 27
}
