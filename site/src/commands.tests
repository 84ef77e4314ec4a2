import test_tabs { css, open_tab }
import ./views/steps { areas }

with test_tabs

test "Delete removes what's selected, but not while its name is being typed" {
  tab = open_tab("/")
  tab.press_in("Wetland Kalmi Beel", "enter")
  tab.press_in("Name", "delete")
  expect tab.count(css(".pool")) == 8
  tab.press_in("Wetland Kalmi Beel", "delete")
  expect tab.count(css(".pool")) == 7
  tab.press("ctrl+z")
  expect tab.count(css(".pool")) == 8
}

test "Delete removes what's selected only while the Map panel is open" {
  tab = open_tab("/")
  for target in ["Wetland Kalmi Beel", "Fish"] { tab.click(target) }
  tab.press("delete")
  expect areas(tab) == ["205 ha", "305 ha", "300 ha"]
  tab.click("Map")
  tab.press("delete")
  expect areas(tab) == ["120 ha", "95 ha", "510 ha"]
}

test "Escape puts back a wetland that's being dragged" {
  tab = open_tab("/")
  tab.point_at(css(".map"), 600.0, 80.0)
  tab.pointer_down()
  tab.point_at(css(".map"), 500.0, 200.0)
  tab.press("escape")
  tab.pointer_up()
  expect tab.attribute("Wetland Kalmi Beel", "transform") == "translate(600 80)"
  expect tab.is_disabled("Undo")
}

test "keys move through the weeks" {
  tab = open_tab("/")
  for key in [".", ".", ","] { tab.press(key) }
  expect tab.value("Week") == "29"
}

test "the help opens and closes" {
  tab = open_tab("/")
  tab.click("How it works")
  expect tab.is_visible("What it leaves out")
  tab.click("Close")
  expect not tab.is_visible("What it leaves out")
}
