import test_tabs { css, open_tab }
import ./labels { channel_level, dig_mora, dug_level, pencil }

with test_tabs

const level_advice = "Give a level from -100 to 1000 m, with up to two decimals."
const money_advice = "Give whole taka from 0 to 1,000,000,000, or leave it blank."

// What opens the field, its label, some bad entries, and what the page should then say.
const fields: List<(Text, Text, List<Text>, Text)> = [
  (
    "Wetland Kalmi Beel",
    "Area in hectares",
    ["0", "1000000.01", "1.234"],
    "Give an area from 0.01 to 1,000,000 ha, with up to two decimals.",
  ),
  ("Channel Mora Khal", channel_level, ["-101", "1001", "deep"], level_advice),
  (pencil(dig_mora), dug_level, ["-101", "1001", "5.555"], level_advice),
  ("Levels", "Level (m)", ["-101", "1001", "5 m"], level_advice),
  (
    "Fish",
    "Weeks before the young can travel",
    ["0", "52", "2.5"],
    "Give a whole number of weeks from 1 to 51.",
  ),
  (pencil(dig_mora), "Cost (Tk)", ["-1", "2.5", "1000000001"], money_advice),
  ("Proposals", "Budget (Tk)", ["-1", "2.5", "1000000001"], money_advice),
]

test "a bad number is turned down with what's allowed, however the entry ends" {
  (opener, label, entries, advice) = each(fields)
  tab = open_tab("/")
  tab.press_in(opener, "enter")
  tab.type(label, each(entries))
  if each(true, false) { tab.press(each("enter", "tab")) } else { tab.click("Select") }
  expect tab.texts(css(".field-notices span")) == ["{label}: {advice}"]
  expect not tab.has_text(css("body"), "isn't valid") and tab.is_disabled("Undo")
}
