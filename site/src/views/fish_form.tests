import test_tabs { css, open_tab }
import ./steps { areas, enter }

with test_tabs

const growing = "Weeks before the young can travel"

test "each of a fish's seasons changes where it can go" {
  tab = open_tab("/")
  tab.click("Fish")
  tab.type("Spawning run, from", "21")
  expect areas(tab) == ["365 ha", "445 ha", "0 ha"]

  // Mora Khal is last passable in week 38, and the boal reach it in week 28.
  tab.type("Return, from", "38")
  expect areas(tab)[0] == "365 ha"
  enter(tab, growing, "10")
  expect areas(tab)[0] == "575 ha"
  expect tab.attribute(css(".seasons [data-kind=spawning]"), "data-weeks") == "21-30"
  expect tab.attribute(css(".seasons [data-kind=returning]"), "data-weeks") == "38-48"

  tab.click("Puti")
  expect tab.value(growing) == "8"
}

test "the young need at least a week to grow" {
  tab = open_tab("/")
  tab.click("Fish")
  for weeks in ["0", "52", "2.5"] { enter(tab, growing, weeks) }
  expect tab.is_disabled("Undo")
}

test "a season over New Year is drawn in two pieces" {
  tab = open_tab("/")
  tab.click("Fish")
  tab.type("Return, to", "3")
  expect tab.count(css(".seasons [data-weeks='1-3'], .seasons [data-weeks='40-52']")) == 2
}

test "every fish can be removed, and new ones added" {
  tab = open_tab("/")
  tab.click("Fish")
  for _ in 0..3 { tab.click("Remove this fish") }
  expect tab.is_visible("Add a fish to see where it can go.") and areas(tab) == []

  tab.click("Add a fish")
  tab.click("Add a fish")
  enter(tab, "Name", "Shol")
  expect tab.texts(css(".fish-choice button")) == ["New fish", "Shol"]
  expect areas(tab) == ["205 ha", "305 ha", "300 ha"]
}

test "a week is offered by its first day, except at the end of a span" {
  tab = open_tab("/")
  tab.click("Fish")
  expect tab.texts(css("[aria-label='Spawning run, from'] option"))[29] == "Wk 30 · 23 Jul"
  expect tab.texts(css("[aria-label='Spawning run, to'] option"))[29] == "Wk 30 · 29 Jul"
  tab.click("Levels")
  expect tab.texts(css(".pair option"))[29] == "Wk 30 · 23 Jul"
}
