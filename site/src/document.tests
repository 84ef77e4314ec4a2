// A tab that the browser has frozen doesn't hear what other tabs save.
import json
import test_tabs { BrowserTab, css, open_tab }
import ./rules/floodplain { Point }
import ./views/labels { dig_bhanga, dig_mora, gate_switch, open_dakkhin }
import ./views/steps { areas }

with test_tabs

// Another tab adds a wetland, and this one misses it. Returns the plan that was saved.
fn miss_a_change(tab: BrowserTab) -> Plan {
  var newer = example_plan()
  newer.put_water(10, Water { name: "Notun Beel", kind: :wetland(7), at: Point { x: 200, y: 400 } })
  tab.store(:local, "plan", json.encode(newer), is_heard: false)
  newer
}

test "a tab that missed a new wetland doesn't put a junction in its place" {
  tab = open_tab("/")
  _ = miss_a_change(tab)
  tab.click("Junction")
  tab.click("put it anywhere")
  expect tab.texts(css(".pool .name")).has("Notun Beel")
}

const edits: List<List<Text>> = [
  ["Undo"],
  ["Redo"],
  [dig_mora],
  ["Propose digging"],
  ["Fish", "Add a fish"],
  ["Map", "Edit Kalmi Beel", "Remove"],
  ["Map", "Edit Mora Khal", gate_switch],
  ["Plan", "Start a new plan", "Replace"],
]

test "no edit is saved from a plan that's out of date, and the page says so" {
  tab = open_tab("/")
  for target in [open_dakkhin, dig_mora, "Undo"] { tab.click(target) }

  steps = each(edits)
  for target in steps[..steps.size - 1] { tab.click(target) }
  newer = miss_a_change(tab)
  tab.click(steps[steps.size - 1])
  expect tab.stored(:local, "plan") == json.encode(newer)
  expect areas(tab) == ["205 ha", "305 ha", "307 ha"]
  expect tab.is_disabled("Undo") and tab.is_disabled("Redo")
  expect tab.has_text(css("body"), "Another tab has changed the plan")
}

test "a tab catches up when it's shown again, and can then be edited" {
  tab = open_tab("/")
  tab.hide()
  _ = miss_a_change(tab)
  tab.show()
  expect areas(tab) == ["205 ha", "305 ha", "307 ha"]
  tab.click(dig_mora)
  expect areas(tab) == ["415 ha", "95 ha", "307 ha"]
}

test "changes that a full browser couldn't save aren't taken to be out of date" {
  tab = open_tab("/")
  tab.click(dig_bhanga)
  tab.set_storage_full(true)
  tab.click(dig_mora)
  tab.hide()
  tab.show()
  tab.click(open_dakkhin)
  expect areas(tab)[0] == "510 ha"
  tab.click("Undo")
  expect areas(tab)[0] == "415 ha"
}
