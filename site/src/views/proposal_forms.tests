import test_tabs { css, open_tab, wait }
import ../rules/sketches { costed_example, promising }
import ./labels { dig_mora, dug_level, open_dakkhin, pencil }
import ./steps { areas, enter, open_plan, promised, toggle_promise }

with test_tabs

test "a proposal to dig is made, ticked, changed and removed" {
  tab = open_tab("/")
  tab.type("Make a proposal for", "Mora Khal")
  tab.click("Propose digging")
  expect tab.is_checked("Dig Mora Khal to 6.4 m") and areas(tab)[0] == "415 ha"

  enter(tab, dug_level, "7")
  expect tab.texts(css(".ticked .gain")) == ["Alone: no gain."]
  enter(tab, dug_level, "9")
  expect tab.texts(css(".ticked .detail")) == ["It's already passable at 7.4 m"]
  expect areas(tab) == ["205 ha", "305 ha", "300 ha"]

  tab.click("Remove")
  expect tab.count(css(".proposal")) == 4
}

test "a proposal to open a gate is made from its channel's form" {
  tab = open_tab("/")
  tab.type("Week", "46")
  tab.press_in("Channel Dakkhin Khal", "enter")
  tab.click("Propose opening")

  // The river has fallen below the channel by week 46.
  expect tab.is_checked("Open Dakkhin Khal in week 46") and areas(tab)[0] == "205 ha"
  tab.type("Extra opening 1, from", "44")
  expect tab.is_checked("Open Dakkhin Khal in weeks 44–46") and areas(tab)[0] == "300 ha"
  tab.click("Done")
  expect not tab.is_visible("Extra opening 1, from")
  tab.click(pencil("Open Dakkhin Khal in weeks 44–46"))
  expect tab.value("Extra opening 1, from") == "44"
}

test "only a channel with a gate can be opened" {
  tab = open_tab("/")
  expect not tab.is_visible("Propose opening")
  tab.type("Make a proposal for", "Bazar Khal")
  expect tab.is_visible("Propose opening")
}

test "the same proposal isn't listed twice" {
  tab = open_tab("/")
  tab.click("Propose digging")
  tab.click("Propose digging")
  expect tab.count(css(".proposal")) == 5
}

test "a promise is marked in the list, can be undone, and outlasts a reload" {
  tab = open_tab("/")
  tab.click(pencil(dig_mora))
  expect promised(tab) == [] and not tab.is_checked("Promised")
  tab.click("Promised")
  expect promised(tab) == [dig_mora]
  tab.click("Undo")
  expect promised(tab) == [] and not tab.is_checked("Promised")
  tab.click("Redo")
  tab.reload()
  tab.click(pencil(dig_mora))
  expect promised(tab) == [dig_mora] and tab.is_checked("Promised")
}

test "a promise ticks nothing, and changes no figure" {
  tab = open_plan(costed_example())
  tab.click(open_dakkhin)
  tab.click("Find ideas for Boal")
  wait(1s)
  figures = css(".map, .overview, .wetlands td, .gain-cell, .gain, .idea, .ticked-cost")
  before = tab.texts(figures)
  toggle_promise(tab, dig_mora)
  wait(1s)
  expect promised(tab) == [dig_mora]
    and not tab.is_checked(dig_mora)
    and tab.texts(figures) == before
}

test "a promised proposal can be unticked, changed and removed" {
  tab = open_plan(promising([1], costed_example()))
  for _ in 0..2 { tab.click(dig_mora) }
  expect not tab.is_checked(dig_mora) and promised(tab) == [dig_mora]
  tab.click(pencil(dig_mora))
  enter(tab, dug_level, "5")
  expect promised(tab) == ["Dig Mora Khal to 5.0 m"]
  tab.click("Remove")
  expect promised(tab) == [] and tab.count(css(".proposal")) == 3
}

test "new proposals and ideas aren't promised, and proposing one again keeps its promise" {
  tab = open_plan(promising([1], costed_example()))
  tab.click("Find ideas for Boal")
  wait(1s)
  tab.click("Propose: Dig Mora Khal to 6.8 m")
  tab.click("Propose digging")
  expect promised(tab) == [dig_mora]
  tab.click("Promised")
  tab.click("Propose digging")
  expect promised(tab) == [dig_mora, "Dig Boro Khal to 2.8 m"] and tab.count(css(".proposal")) == 6
}

test "a cost that has just been typed isn't lost by promising its proposal" {
  tab = open_tab("/")
  tab.click(pencil(dig_mora))
  tab.type("Cost (Tk)", "500")
  tab.click("Promised")
  expect tab.texts(css(".proposal .cost"))[0] == "Cost: Tk 500 Promised"
}
