import test_tabs { css, open_tab, wait }
import ./steps { areas }

with test_tabs

test "the ideas come best first, and build on what's ticked" {
  tab = open_tab("/")
  tab.click("Find ideas for Boal")
  wait(1s)
  expect tab.texts(css(".idea strong"))
    == ["Dig Mora Khal to 6.8 m", "Open Bazar Khal in week 23", "Open Dakkhin Khal in week 40"]
  expect tab.texts(css(".idea .gain b")) == ["+210 ha", "+160 ha", "+95 ha"]

  tab.click("Propose: Open Bazar Khal in week 23")
  wait(1s)
  expect tab.is_checked("Open Bazar Khal in week 23")

  // At 6.8 m the adults pass Bhanga Khal in week 26, so their young are grown for week 40.
  expect tab.texts(css(".idea strong"))
    == ["Dig Mora Khal to 6.8 m", "Dig Bhanga Khal to 6.8 m", "Open Dakkhin Khal in week 40"]
}

test "taking every idea opens the whole floodplain" {
  tab = open_tab("/")
  tab.click("Find ideas for Boal")
  for _ in 0..4 {
    wait(1s)
    tab.click(css(".idea:first-child button"))
  }

  wait(1s)
  expect areas(tab) == ["810 ha", "0 ha", "0 ha"]
  expect tab.is_visible("No one change to a channel or a gate would gain Boal any more.")
}

test "choosing another fish during the search shows only that fish's ideas" {
  tab = open_tab("/")
  tab.click("Find ideas for Boal")
  tab.click("Tengra")
  wait(1s)
  expect tab.texts(css(".idea strong"))
    == ["Dig Bhanga Khal to 7.6 m", "Open Dakkhin Khal in week 38"]
}
