import test_tabs { css }
import ./pages { open_with, ranked_names }
import ./samples { small_workload }

with test_tabs

test "each row shows its fleet's cost, size, limit and waste" {
  tab = open_with(small_workload())
  expect ranked_names(tab)[..3] == ["Tern 4", "Heron 4", "Pelican 4"]
  expect tab.texts(css(".ranking .cost"))[..3] == ["$354", "$396", "$504"]
  expect tab.texts(css(".ranking .extra"))[..3] == ["cheapest", "+12%", "+42%"]
  expect tab.texts(css(".ranking .machines"))[..3] == ["3", "3", "3"]
  expect tab.texts(css(".ranking .vcpu-price"))[..3] == ["$29.50", "$33.00", "$42.00"]
  expect tab.texts(css(".ranking .limit"))[..3]
    == ["set by memory", "set by memory", "set by processors"]
  expect tab.texts(css(".ranking .limit")).last() == "set by zones"
  expect tab.texts(css(".ranking .stranded"))[..6] == ["31%", "6%", "31%", "6%", "31%", "53%"]
  expect tab.attribute(css("tbody tr:first-child td:nth-child(5) .gauge span"), "style")
    == "width: 31%;"
}

test "sorting by the price per vCPU keeps each type's rank" {
  tab = open_with(small_workload())
  tab.click("Per vCPU")
  expect ranked_names(tab)[0] == "Wren 64"
  expect tab.texts(css(".ranking .cost"))[0] == "$2,988"
  expect tab.texts(css(".ranking .rank"))[0] != "1"
}
