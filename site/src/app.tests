import test_tabs { css, open_tab }

with test_tabs

test "the street is drawn with its gates and hedges" {
  tab = open_tab("/")
  expect tab.count(css(".boundary-gate")) == 3 and tab.count(css(".boundary-hedge")) == 2
}
