import test_tabs { BrowserTab, css, open_tab }
import ./views/steps { areas, enter, open_on }

with test_tabs

const map = css(".map")
const wetland_tool = css(".tools button", text: "Wetland")

fn click_at(tab: BrowserTab, x: F64, y: F64) {
  tab.point_at(map, x, y)
  tab.pointer_down()
  tab.pointer_up()
}

fn start_drag(tab: BrowserTab, from: (F64, F64), to: (F64, F64)) {
  tab.point_at(map, from.0, from.1)
  tab.pointer_down()
  tab.point_at(map, (from.0 + to.0) / 2.0, (from.1 + to.1) / 2.0)
  tab.point_at(map, to.0, to.1)
}

fn is_at(tab: BrowserTab, label: Str, x: Int, y: Int) -> Bool {
  tab.attribute(label, "transform") == "translate({x} {y})"
}

test "a wetland is drawn, and becomes useful once a channel joins it to the river" {
  tab = open_on(:large_desk)
  tab.click(wetland_tool)
  click_at(tab, 230.0, 400.0)
  expect is_at(tab, "Wetland New beel", 230, 400)
  enter(tab, "Area in hectares", "42")
  expect areas(tab) == ["205 ha", "305 ha", "342 ha"]

  tab.click("Channel")
  click_at(tab, 85.0, 300.0)
  expect tab.texts(css(".hint")) == ["Now choose where the channel from Kajla River leads."]
  click_at(tab, 230.0, 400.0)
  expect tab.value("Name") == "New khal" and areas(tab) == ["247 ha", "305 ha", "300 ha"]
}

test "a channel can be dragged out, and a second way into a wetland adds no area" {
  tab = open_on(:large_desk)
  tab.click("Channel")
  start_drag(tab, (600.0, 80.0), (345.0, 115.0))
  tab.pointer_up()
  expect tab.value("Name") == "New khal" and tab.count(css(".channel")) == 10
  expect areas(tab)[0] == "205 ha" and is_at(tab, "Wetland Kalmi Beel", 600, 80)
}

test "a channel that ends in a field, or where it began, isn't made" {
  tab = open_on(:large_desk)
  tab.click("Channel")
  start_drag(tab, (600.0, 80.0), (480.0, 220.0))
  tab.pointer_up()
  click_at(tab, 600.0, 80.0)
  click_at(tab, 600.0, 80.0)
  expect tab.count(css(".channel")) == 9 and tab.is_disabled("Undo")
}

test "a drag moves a wetland as one step, and can't take it off the map" {
  tab = open_on(:large_desk)
  start_drag(tab, (610.0, 90.0), (510.0, 210.0))
  expect is_at(tab, "Wetland Kalmi Beel", 500, 200) and tab.is_disabled("Undo")
  tab.point_at(map, 1100.0, 210.0)
  tab.pointer_up()
  expect is_at(tab, "Wetland Kalmi Beel", 975, 200)
  tab.click("Undo")
  expect is_at(tab, "Wetland Kalmi Beel", 600, 80) and tab.is_disabled("Undo")
}

test "a drag saves what has been typed first, and each is a step of Undo" {
  tab = open_on(:desk)
  click_at(tab, 600.0, 80.0)
  tab.type("Area in hectares", "100")
  start_drag(tab, (600.0, 80.0), (500.0, 200.0))
  tab.pointer_up()
  expect areas(tab) == ["220 ha", "305 ha", "300 ha"] and is_at(tab, "Wetland Kalmi Beel", 500, 200)

  tab.click("Undo")
  expect areas(tab) == ["220 ha", "305 ha", "300 ha"] and is_at(tab, "Wetland Kalmi Beel", 600, 80)
  tab.click("Undo")
  expect areas(tab) == ["205 ha", "305 ha", "300 ha"] and tab.is_disabled("Undo")
}

test "a click selects a channel, and a click on a field lets it go" {
  tab = open_on(:large_desk)
  click_at(tab, 730.0, 118.0)
  expect tab.value("Name") == "Mora Khal"
  click_at(tab, 480.0, 220.0)
  expect tab.count(css(".selected")) == 0
}

test "a wetland lands under the pointer when the map is zoomed in" {
  tab = open_on(:large_desk)
  tab.click("Zoom in")
  tab.click(wetland_tool)
  click_at(tab, 480.0, 220.0)
  expect is_at(tab, "Wetland New beel", 480, 220)
}

test "the map can be drawn with the keys alone" {
  tab = open_tab("/")
  for _ in 0..2 {
    tab.click(wetland_tool)
    tab.click("put it anywhere")
  }

  tab.click("Channel")
  tab.press_in("Wetland New beel 2", "enter")
  tab.press_in("River Kajla River", "enter")
  expect areas(tab) == ["255 ha", "305 ha", "350 ha"]
  tab.press_in("Wetland Kalmi Beel", "left")
  expect is_at(tab, "Wetland Kalmi Beel", 590, 80)
}

test "a channel's first end is forgotten if Undo takes it away" {
  tab = open_tab("/")
  tab.click("Junction")
  tab.click("put it anywhere")
  tab.click("Channel")
  tab.press_in("Junction New junction", "enter")
  tab.click("Undo")
  tab.press_in("River Kajla River", "enter")
  expect tab.texts(css(".hint")) == ["Now choose where the channel from Kajla River leads."]
}

test "a finger selects a wetland with a tap, and can then drag it" {
  tab = open_on(:tablet)
  tab.finger_down(map, 600.0, 80.0)
  tab.finger_up()
  expect tab.value("Name") == "Kalmi Beel"

  tab.finger_down(map, 600.0, 80.0)
  tab.finger_move(map, 550.0, 140.0)
  tab.finger_move(map, 500.0, 200.0)
  tab.finger_up()
  expect is_at(tab, "Wetland Kalmi Beel", 500, 200)
}

test "a wetland that another tab removes during a drag stays removed" {
  (tab, other) = (open_on(:large_desk), open_tab("/"))
  start_drag(tab, (600.0, 80.0), (500.0, 200.0))
  other.press_in("Wetland Kalmi Beel", "enter")
  other.click("Remove")
  tab.pointer_up()
  expect tab.count(css(".pool")) == 7 and other.count(css(".pool")) == 7
}

const frame = css(".map-frame")

const fields = (250.0, 220.0)
const boalia = (590.0, 285.0)
const kajla = (85.0, 300.0)

// Where a place on the whole map is in its frame, which stays still while the map zooms.
fn in_frame(tab: BrowserTab, place: (F64, F64)) -> (F64, F64) {
  scale = tab.bounding_box(frame).width / 1000.0
  (place.0 * scale, place.1 * scale)
}

// Puts one finger down and then another, and spreads them. Returns how many times larger the map
// is.
fn pinch(tab: BrowserTab, first: (F64, F64), second: (F64, F64)) -> F64 {
  (a, b) = (in_frame(tab, first), in_frame(tab, second))
  (dx, dy) = ((b.0 - a.0) / 10.0, (b.1 - a.1) / 10.0)
  tab.finger_down(frame, a.0, a.1)
  tab.finger_down(frame, b.0, b.1, finger: 2)
  tab.finger_move(frame, b.0 + dx, b.1 + dy, finger: 2)
  tab.finger_move(frame, a.0 - dx, a.1 - dy)
  tab.finger_up(finger: 2)
  tab.finger_up()
  tab.bounding_box(map).width / tab.bounding_box(frame).width
}

test "a pinch zooms, though a finger lands on a beel or the river" {
  water = each(boalia, kajla)
  (first, second) = each((fields, water), (water, fields))
  tab = open_on(:phone)
  expect 1.19 < pinch(tab, first, second) < 1.21
  expect is_at(tab, "Wetland Boalia Beel", 590, 285) and tab.is_disabled("Undo")
}

test "a pinch leaves what's half typed in its field, to be saved by Enter" {
  tab = open_on(:phone)
  tab.type("Budget (Tk)", "5000")
  expect 1.19 < pinch(tab, fields, boalia) < 1.21
  expect tab.value("Budget (Tk)") == "5000" and tab.stored(:local, "plan") is none
  tab.press("enter")
  tab.reload()
  expect tab.value("Budget (Tk)") == "5000"
}

const mora_khal = (730.0, 118.0)

test "a pinch zooms and changes nothing, wherever it lands, whatever the tool or the selection" {
  set_time_limit(120s)
  tab = open_on(:phone)
  tab.tap(each("Select", "Wetland Boalia Beel", wetland_tool, "Channel"))
  first = each(fields, boalia, kajla)
  for second in [fields, boalia, kajla, mora_khal] {
    if second == first { continue }
    expect 1.19 < pinch(tab, first, second) < 1.21
    expect tab.stored(:local, "plan") is none and is_at(tab, "Wetland Boalia Beel", 590, 285)
    tab.tap("Show all")
  }
}

test "a second finger, even off the map, calls off a drag, and the next drag counts" {
  tab = open_on(:phone)
  tab.tap("Wetland Boalia Beel")
  tab.finger_down(map, 590.0, 285.0)
  tab.finger_move(map, 500.0, 200.0)
  expect is_at(tab, "Wetland Boalia Beel", 500, 200)
  tab.finger_down(each(frame, css(".hint")), 100.0, 10.0, finger: 2)
  tab.finger_up(finger: 2)
  tab.finger_up()
  expect is_at(tab, "Wetland Boalia Beel", 590, 285) and tab.is_disabled("Undo")

  tab.finger_down(map, 590.0, 285.0)
  tab.finger_move(map, 500.0, 200.0)
  tab.finger_up()
  expect is_at(tab, "Wetland Boalia Beel", 500, 200) and tab.is_enabled("Undo")
}
