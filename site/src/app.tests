import test_tabs { css, open_tab }

with test_tabs

test "the street is drawn with its gates and hedges" {
  tab = open_tab("/")
  expect tab.count(css(".boundary-gate")) == 3 and tab.count(css(".boundary-hedge")) == 2
}

test "each home shows what it grows and what it wants" {
  tab = open_tab("/")
  expect tab.count(css("[data-lot='5'] .ripening .crop-tomato")) == 3
  expect tab.texts(css("[data-lot='5'] .appetite")) == ["4", "3"]
  expect tab.texts(css("[data-lot='3'] .refusal")) == ["No, thanks"]
}
