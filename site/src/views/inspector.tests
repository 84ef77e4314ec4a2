import test_tabs { BrowserTab, css, open_tab }
import ./steps { areas, enter }

with test_tabs

const level_field = "Passable when the river reaches (m)"

fn inspect(name: Str) -> BrowserTab {
  tab = open_tab("/")
  tab.click("Map")
  tab.click("Edit {name}")
  tab
}

test "a wetland's name and area show on the map and in the totals" {
  tab = inspect("Shapla Beel")
  enter(tab, "Name", "Padma Beel")
  enter(tab, "Area in hectares", "1000.5")
  expect areas(tab) == ["1,085.5 ha", "305 ha", "300 ha"]
  expect tab.texts(css(".pool.selected text")) == ["Padma Beel", "1,000.5 ha · Useful"]
}

test "a blank name and an impossible area are turned down" {
  tab = inspect("Shapla Beel")
  enter(tab, "Name", "  ")
  for area in ["0", "-5", "lots", ""] { enter(tab, "Area in hectares", area) }
  expect tab.texts(css(".pool.selected text")) == ["Shapla Beel", "120 ha · Useful"]
  expect tab.is_disabled("Undo")
}

test "a channel's level decides to the centimetre" {
  tab = inspect("Mora Khal")
  enter(tab, level_field, "6.81")
  expect areas(tab)[0] == "205 ha"
  enter(tab, level_field, "6.8")
  expect areas(tab)[0] == "415 ha"
  expect tab.texts(css(".finding"))
    == ["As it is today, in a typical year, fish can cross in weeks 26–40."]
}

test "a gate is added, given its weeks, and taken away" {
  tab = inspect("Kalmi Khal")
  tab.click("It has a sluice gate")
  expect areas(tab) == ["205 ha", "305 ha", "300 ha"]
  tab.type("Gate opening 1, to", "39")
  expect areas(tab) == ["120 ha", "390 ha", "300 ha"]
  tab.click("Remove Gate opening 1")
  expect areas(tab) == ["120 ha", "95 ha", "595 ha"]
  tab.click("Add open weeks")
  expect tab.texts(css(".finding"))
    == ["As it is today, in a typical year, fish can cross in week 28."]
  tab.click("It has a sluice gate")
  expect areas(tab) == ["205 ha", "305 ha", "300 ha"]
}

test "a channel's form shows today's level, even while a proposal to dig it is ticked" {
  tab = open_tab("/")
  tab.click("Dig Mora Khal to 5.8 m")
  tab.press_in("Channel Mora Khal", "enter")
  enter(tab, "Name", "Notun Khal")
  expect tab.value(level_field) == "7.40"
}

test "what's half typed stays with the thing that it was typed for" {
  tab = inspect("Shapla Beel")
  tab.type("Name", "Padma Beel")
  tab.click("Wetland Kalmi Beel")
  expect tab.value("Name") == "Kalmi Beel"
  expect tab.texts(css(".pool[data-outcome=useful] .name")) == ["Padma Beel", "Kalmi Beel"]
}

test "removing a wetland takes its channels and proposals, and Undo brings them back" {
  tab = inspect("Kalmi Beel")
  tab.click("Remove")
  expect areas(tab) == ["120 ha", "95 ha", "510 ha"] and tab.count(css(".channel")) == 7
  tab.click("Proposals")
  expect tab.count(css(".proposal")) == 3
  tab.click("Undo")
  expect areas(tab) == ["205 ha", "305 ha", "300 ha"] and tab.count(css(".proposal")) == 4
}

test "a channel's weeks follow the kind of year, as the map does" {
  tab = inspect("Mora Khal")
  tab.type("Kind of year", "River 1 m lower")
  expect tab.attribute("Channel Mora Khal", "data-passage") == "too_shallow"
  expect tab.texts(css(".finding"))[0].ends_with("fish can cross in weeks 34–35.")
}
