import test_tabs { BrowserTab, css, open_tab }
import ../rules/sketches { costed_example, promising }
import ./labels { dig_bhanga, dig_mora, open_bazar, open_dakkhin }
import ./steps { areas, has_style, open_plan }

with test_tabs

// The gains for boal, tengra and puti.
fn gains(tab: BrowserTab, row: Int) -> List<Text> {
  tab.texts(css(".gain-cell b"))[3 * row..3 * row + 3]
}

test "the table has each proposal's gain for each fish" {
  tab = open_tab("/")
  expect tab.texts(css(".comparison th")) == ["Proposal", "Boal", "Tengra", "Puti"]
  expect gains(tab, 0) == ["+210 ha", "No gain", "+210 ha"]
  expect gains(tab, 1) == ["+160 ha", "No gain", "No gain"]
  expect gains(tab, 2) == ["No gain", "+140 ha", "+140 ha"]
  expect gains(tab, 3) == ["+95 ha", "+95 ha", "+60 ha"]
  expect tab.texts(css(".gain-cell small")) == ["Strands young in 140 ha more"]
}

test "the ticked proposals get a row together, and the other rows stay as they were" {
  tab = open_tab("/")
  tab.click(open_bazar)
  tab.click(dig_bhanga)
  expect tab.texts(css(".comparison .title")).last() == "The 2 ticked ones together"
  expect gains(tab, 4) == ["+300 ha", "+140 ha", "+140 ha"]
  expect gains(tab, 2) == ["No gain", "+140 ha", "+140 ha"]
}

test "a drier year changes every figure, but not the levels that were entered" {
  tab = open_tab("/")
  tab.type("Kind of year", "River 1 m lower")

  // The boal don't reach Hijal Beel now, and Chhoto Beel is cut off before week 40.
  expect areas(tab) == ["205 ha", "95 ha", "510 ha"]
  expect gains(tab, 3)[0] == "+60 ha"
  expect tab.texts(css(".proposal .gain")).last() == "Alone: +60 ha in Nali Beel."
  expect tab.texts(css(".date strong")) == ["Week 28 · river at 6.7 m"]
  tab.click(open_dakkhin)
  expect tab.texts(css(".together")) == ["1 proposal ticked: +60 ha in Nali Beel."]
  tab.click("Levels")
  expect tab.value("Level (m)") == "7.70"
}

test "a bar shows the gain and the trap as parts of all 810 ha" {
  tab = open_tab("/")
  expect has_style(tab, ".gain-cell:has(small) [data-outcome=useful]", "width: 19.7")
  expect has_style(tab, ".gain-cell:has(small) [data-outcome=stranded]", "width: 17.2")
}

test "a printout has no controls, and still says which proposals are ticked" {
  tab = open_tab("/")
  tab.click(dig_mora)
  expect tab.is_visible("Play")
  tab.set_printing(true)
  expect not tab.is_visible("Play")
  expect tab.texts(css(".comparison td:has(.badge) .title")) == [dig_mora]
}

test "a printout says which proposals are promised" {
  tab = open_plan(promising([1, 3], costed_example()))
  tab.click(dig_mora)
  tab.click(open_bazar)
  tab.set_printing(true)
  expect tab.texts(css(".comparison td:first-child")) == [
    "Dig Mora Khal to 5.8 m Ticked Promised",
    "Open Bazar Khal in weeks 23–25 Ticked",
    "Dig Bhanga Khal to 5.5 m Promised",
    open_dakkhin,
    "The 2 ticked ones together",
  ]
}
