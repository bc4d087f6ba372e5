import test_tabs { css, open_tab }

with test_tabs

test "each ranked type has a dot, placed by its price and its fleet's cost" {
  tab = open_tab("/")
  expect tab.count(css(".chart circle")) == tab.count(css(".ranking .name"))
  expect tab.texts(css(".cost-tick")) == ["$2k", "$5k", "$10k", "$20k", "$50k"]
  expect tab.texts(css(".chart .label")) == ["Wren 64", "Pelican 8"]

  // $15.56 is 9% of the way from $10 to $70, and $5,976 is 34% of the way from $2k to $50k.
  dot = css("circle[data-tip='Wren 64: $5,976 a month, $15.56 per vCPU']")
  expect tab.attribute(dot, "cx") == "67" and tab.attribute(dot, "cy") == "139"
}

test "a dot opens its packing" {
  tab = open_tab("/")
  tab.click(css("circle[data-tip^='Albatross 64:']"))
  expect tab.texts(css(".inspector h2")) == ["Albatross 64"]
}
