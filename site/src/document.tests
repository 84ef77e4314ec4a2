// A tab that the browser has frozen doesn't hear what other tabs save.
import json
import test_tabs { BrowserTab, css, open_tab }
import ./rules/floodplain { Point }

with test_tabs

// Another tab adds a wetland, and this one misses it. Returns the plan that was saved.
fn miss_a_change(tab: BrowserTab) -> Plan {
  var newer = example_plan()
  newer.put_water(10, Water { name: "Notun Beel", kind: :wetland(7), at: Point { x: 200, y: 400 } })
  tab.store(:local, "plan", json.encode(newer), is_heard: false)
  newer
}

test "a tab that missed a new wetland doesn't put a junction in its place" {
  tab = open_tab("/")
  _ = miss_a_change(tab)
  tab.click("Junction")
  tab.click("put it anywhere")
  expect tab.texts(css(".pool .name")).has("Notun Beel")
}
