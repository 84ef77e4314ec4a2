import test_tabs { css, open_tab }

with test_tabs

// The answers for the example were worked out by hand, from its levels and its gates.
test "the summary and the map show what becomes of each fish" {
  tab = open_tab("/")
  expect tab.texts(css(".areas .area")) == ["205 ha", "305 ha", "300 ha"]
  expect tab.texts(css(".pool[data-outcome=stranded] .name"))
    == ["Hijal Beel", "Nali Beel", "Chhoto Beel"]
  expect tab.texts(css(".pool[data-outcome=useful] .outcome"))
    == ["120 ha · Useful", "85 ha · Useful"]

  tab.click("Tengra")
  expect tab.texts(css(".areas .area")) == ["575 ha", "95 ha", "140 ha"]
  tab.click("Puti")
  expect tab.texts(css(".areas .area")) == ["365 ha", "60 ha", "385 ha"]
}
