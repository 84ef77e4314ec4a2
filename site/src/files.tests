import test_tabs { BrowserTab, css, open_tab }
import ./rules/sketches { costed_example }
import ./views/labels { dig_mora }
import ./views/steps { areas, choose_file, promised, save_to_file, toggle_promise }

with test_tabs

fn choose(tab: BrowserTab, item: Str) {
  tab.click("Plan")
  tab.click(item)
}

test "a plan that's saved to a file opens on another device" {
  tab = open_tab("/")
  tab.click(dig_mora)
  saved = save_to_file(tab)

  other = open_tab("/", browser: "phone")
  expect areas(other)[0] == "205 ha"
  choose_file(other, saved)
  expect areas(other)[0] == "415 ha"
}

test "a file that isn't a plan changes nothing" {
  tab = open_tab("/")
  choose_file(tab, `{"title": "Half a plan"}`)
  expect tab.is_visible("That file isn't a plan from this page, so nothing was changed.")
  expect tab.is_disabled("Undo")
}

// The example with Mora Khal ticked, as the page saved it before there were costs.
const file_without_costs: [u8] = embed "golden/before_costs.json"

test "an older plan opens with blank costs and budget, from a file or from the browser" {
  tab = open_tab("/")
  if each(true, false) {
    choose_file(tab, file_without_costs)
  } else {
    tab.store(:local, "plan", file_without_costs.utf8_lossy())
    tab.reload()
  }

  expect areas(tab) == ["415 ha", "95 ha", "300 ha"]
  expect tab.texts(css(".proposal .cost")) == List.filled(4, "Cost: not given")
  expect tab.value("Budget (Tk)") == "" and not tab.is_checked("Strand no more young")
}

test "a promise is kept in a file" {
  tab = open_tab("/")
  toggle_promise(tab, dig_mora)
  saved = save_to_file(tab)

  other = open_tab("/", browser: "phone")
  choose_file(other, saved)
  expect promised(other) == [dig_mora]
}

// The example with costs and a budget, as the page saved it before there were promises.
const file_without_promises: [u8] = embed "golden/before_promises.json"

test "a plan from before promises opens with its costs and budget, and nothing promised" {
  tab = open_tab("/")
  if each(true, false) {
    choose_file(tab, file_without_promises)
  } else {
    tab.store(:local, "plan", file_without_promises.utf8_lossy())
    tab.reload()
  }

  expect tab.texts(css(".proposal .cost"))
    == ["Cost: Tk 400,000", "Cost: Tk 20,000", "Cost: Tk 250,000", "Cost: Tk 15,000"]
  expect tab.value("Budget (Tk)") == "300000" and promised(tab) == []
}

test "a file with a bad cost or budget is refused, with what's allowed" {
  tab = open_tab("/")
  choose_file(
    tab,
    json.encode(costed_example())
      .replace(each("400000", "300000"), each("-1", "2.5", "1000000001")),
  )
  expect tab.has_text(css(".toast"), "isn't whole taka from 0 to 1,000,000,000")
  expect tab.is_disabled("Undo")
}

test "starting afresh leaves a river and a fish, and can be undone" {
  tab = open_tab("/")
  choose(tab, "Start a new plan")
  expect areas(tab) == ["0 ha", "0 ha", "0 ha"] and tab.count(css(".river")) == 1
  expect tab.is_visible("Draw a wetland on the map to see its year.")
  expect tab.is_visible("There are no proposals yet.")
  tab.click("Undo")
  expect areas(tab) == ["205 ha", "305 ha", "300 ha"]
}

test "the page says so if the saved plan can't be read" {
  tab = open_tab("/")
  expect tab.count(css(".alert")) == 0
  tab.store(:local, "plan", "damaged")
  tab.reload()
  expect tab.has_text(css(".alert"), "couldn't be read")
}

test "a plan that has been worked on is replaced only if that's confirmed" {
  tab = open_tab("/")
  tab.click(dig_mora)
  choose(tab, "Start a new plan")
  tab.click("Cancel")
  expect areas(tab)[0] == "415 ha"
  choose(tab, "Open the example")
  tab.click("Replace")
  expect areas(tab)[0] == "205 ha"
  tab.click("Undo")
  expect areas(tab)[0] == "415 ha"
}

// Works on the example and replaces it. Returns what the page said before it did so.
fn replace_worked_plan(tab: BrowserTab) -> Text {
  tab.click(dig_mora)
  choose(tab, "Start a new plan")
  question = tab.texts(css("dialog")).join(" ")
  tab.click("Replace")
  question
}

test "the question warns that another tab can put a replaced plan out of Undo's reach" {
  tab = open_tab("/")
  question = replace_worked_plan(tab)
  open_tab("/").press_in("River River", "right")
  expect tab.is_disabled("Undo") and question.contains("another tab")
}

test "a replaced plan comes back from as many changes ago as the question says" {
  set_time_limit(120s)
  tab = open_tab("/")
  promised = replace_worked_plan(tab).words().list().filter_map(word => word.to_int())
  expect promised.size == 1
  for step in 1..promised[0] { tab.press_in("River River", ["left", "right"][step % 2]) }
  for _ in 0..promised[0] { tab.click("Undo") }
  expect areas(tab)[0] == "415 ha"
}
