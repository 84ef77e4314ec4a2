import test_tabs { css, open_tab }
import ./steps { areas, enter }

with test_tabs

const dug_level = "After digging, passable at (m)"

test "a proposal to dig is made, ticked, changed and removed" {
  tab = open_tab("/")
  tab.type("Make a proposal for", "Mora Khal")
  tab.click("Propose digging")
  expect tab.is_checked("Dig Mora Khal to 6.4 m") and areas(tab)[0] == "415 ha"

  enter(tab, dug_level, "7")
  expect tab.texts(css(".ticked .gain")) == ["Alone: no gain."]
  enter(tab, dug_level, "9")
  expect tab.texts(css(".ticked .detail")) == ["It's already passable at 7.4 m"]
  expect areas(tab) == ["205 ha", "305 ha", "300 ha"]

  tab.click("Remove")
  expect tab.count(css(".proposal")) == 4
}

test "a proposal to open a gate is made from its channel's form" {
  tab = open_tab("/")
  tab.type("Week", "46")
  tab.press_in("Channel Dakkhin Khal", "enter")
  tab.click("Propose opening")

  // The river has fallen below the channel by week 46.
  expect tab.is_checked("Open Dakkhin Khal in week 46") and areas(tab)[0] == "205 ha"
  tab.type("Extra opening 1, from", "44")
  expect tab.is_checked("Open Dakkhin Khal in weeks 44–46") and areas(tab)[0] == "300 ha"
  tab.click("Done")
  expect not tab.is_visible("Extra opening 1, from")
  tab.click("Change: Open Dakkhin Khal in weeks 44–46")
  expect tab.value("Extra opening 1, from") == "44"
}

test "only a channel with a gate can be opened" {
  tab = open_tab("/")
  expect not tab.is_visible("Propose opening")
  tab.type("Make a proposal for", "Bazar Khal")
  expect tab.is_visible("Propose opening")
}

test "the same proposal isn't listed twice" {
  tab = open_tab("/")
  tab.click("Propose digging")
  tab.click("Propose digging")
  expect tab.count(css(".proposal")) == 5
}
