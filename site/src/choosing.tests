import test_tabs { BrowserTab, css, open_tab, wait }
import ./rules/sketches { costed_example }
import ./views/labels { dig_mora, dug_level, gate_switch, pencil }
import ./views/steps { choose_for, enter }

with test_tabs

fn answer(tab: BrowserTab) -> List<Text> { tab.texts(css(".best-choice :is(h2, li, p, td)")) }

test "the answer stays through ticking, playing the year and looking at other panels" {
  tab = choose_for(costed_example())
  first = answer(tab)
  always(
    () => answer(tab) == first,
    () => {
      for target in [dig_mora, "Tick these", "Undo", "Levels", "Proposals", "Play"] {
        tab.click(target)
      }

      wait(3s)
    },
  )

  expect answer(tab) == first and tab.value("Week") != "28"
}

test "the answer stays when a wetland is moved, and follows its name" {
  tab = choose_for(costed_example())
  tab.press_in("Wetland Nali Beel", "right")
  tab.press_in("Wetland Nali Beel", "enter")
  enter(tab, "Name", "Notun Beel")
  expect tab.has_text(css(".best-choice .gain"), "Notun Beel and Chhoto Beel")
}

// Each is some clicks, and then perhaps an entry in a field.
const changes: List<(List<Text>, (Text, Text)?)> = [
  (["Tengra"], none),
  (["Strand no more young"], none),
  (["Propose digging"], none),
  ([pencil(dig_mora), "Remove"], none),
  ([pencil(dig_mora), "Promised"], none),
  (["Map", "Edit Dhalia Beel", "Remove"], none),
  (["Map", "Edit Bazar Khal", gate_switch], none),
  (["Fish", "Remove this fish"], none),
  ([], ("Kind of year", "River 1 m lower")),
  ([], ("Budget (Tk)", "300001")),
  ([], ("Budget (Tk)", "")),
  ([pencil(dig_mora)], ("Cost (Tk)", "400001")),
  ([pencil(dig_mora)], (dug_level, "5")),
  (["Levels"], ("Level (m)", "7.71")),
  (["Map", "Edit Nali Beel"], ("Area in hectares", "61")),
  (["Fish"], ("Weeks before the young can travel", "11")),
]

test "the answer goes once anything that it depends on has changed, and no search starts by itself" {
  (clicks, entry) = each(changes)
  tab = choose_for(costed_example())
  for target in clicks { tab.click(target) }
  if entry is some((field, text)) { enter(tab, field, text) }
  expect answer(tab) == []
  wait(20s)
  expect answer(tab) == []
}

test "an old answer doesn't come back with its question" {
  tab = choose_for(costed_example())
  tab.click("Tengra")
  tab.click("Boal")
  expect answer(tab) == []
}

test "another tab's tick leaves the answer, but its change to a fish that isn't on show ends it" {
  tab = choose_for(costed_example())
  other = open_tab("/")
  other.click(dig_mora)
  expect answer(tab).has("The best choice for Tk 300,000")
  other.click("Puti")
  other.click("Fish")
  other.type("Return, from", "40")
  expect answer(tab) == []
}
