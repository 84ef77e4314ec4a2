import test_tabs { BrowserTab, css, open_tab }
import ./steps { areas, enter, open_on }

with test_tabs

const paste_field = "Or paste 12 monthly or 52 weekly levels, from January"
const pad = css(".sketchpad")

fn open_levels() -> BrowserTab {
  tab = open_tab("/")
  tab.click("Levels")
  tab
}

test "one week's level can let the young out" {
  tab = open_levels()
  tab.type("For the week", "41")
  expect tab.value("Level (m)") == "6.30"
  enter(tab, "Level (m)", "7.4")
  expect areas(tab)[0] == "415 ha"
  expect tab.texts(css(".date strong")) == ["Week 41 · river at 7.4 m"]
}

test "pasted levels replace the year, and a mistake is kept for mending" {
  tab = open_levels()
  tab.type(paste_field, "4 4 4")
  tab.click("Use these levels")
  expect tab.is_visible("That's 3 levels. Give 12 for the months, or 52 for the weeks.")
  tab.click("Map")
  tab.click("Levels")
  expect tab.value(paste_field) == "4 4 4" and tab.is_disabled("Undo")

  tab.type(paste_field, "4 ".repeat(12))
  tab.click("Use these levels")
  expect areas(tab) == ["120 ha", "0 ha", "690 ha"] and tab.value(paste_field) == ""
}

test "a stroke across the bars sets each week that it passes, as one step" {
  tab = open_levels()
  size = tab.bounding_box(pad)

  // The pad runs from 1 m to 10 m, so a third of the way down is 7 m.
  tab.point_at(pad, size.width * 1.5 / 52.0, size.height / 3.0)
  tab.pointer_down()
  tab.point_at(pad, size.width * 9.5 / 52.0, size.height / 3.0)
  tab.pointer_up()
  for (week, level) in [
    ("1", "3.00"), ("2", "7.00"), ("6", "7.00"), ("10", "7.00"), ("11", "2.30"),
  ] {
    tab.type("For the week", week)
    expect tab.value("Level (m)") == level
  }

  tab.click("Undo")
  expect tab.is_disabled("Undo")
}

test "a typed level stays with its week when a finger chooses another on the chart" {
  tab = open_on(:tablet)
  tab.tap("Levels")
  tab.type("Level (m)", "1.5")
  tab.finger_down("Week", 100.0, 30.0)
  tab.finger_up()
  expect (tab.value("Week"), tab.value("Level (m)")) == ("6", "2.50")
  tab.type("For the week", "28")
  expect tab.value("Level (m)") == "1.50"
}

fn open_levels_on_phone() -> BrowserTab {
  tab = open_on(:phone)
  tab.tap("Levels")
  tab
}

// The pad runs from 1 m to 10 m.
fn point_of(tab: BrowserTab, week: Int, level: F64) -> (F64, F64) {
  size = tab.bounding_box(pad)
  (size.width * (F64(week) - 0.5) / 52.0, size.height * (10.0 - level) / 9.0)
}

fn levels_in(tab: BrowserTab, weeks: [Int]) -> List<Text> {
  weeks.map(week => {
    tab.type("For the week", "{week}")
    tab.value("Level (m)")
  })
}

test "a swipe up from a bar scrolls the page, and a sideways one draws" {
  tab = open_levels_on_phone()
  (x, y) = point_of(tab, 41, 4.0)
  tab.finger_down(pad, x, y)
  top = tab.bounding_box(pad).y
  tab.finger_move(pad, x, y - 200.0)
  tab.finger_up()
  expect areas(tab) == ["205 ha", "305 ha", "300 ha"] and tab.is_disabled("Undo")
  expect tab.bounding_box(pad).y < top - 100.0
  expect levels_in(tab, [41]) == ["6.30"]

  (from, to) = (point_of(tab, 2, 7.0), point_of(tab, 10, 7.0))
  tab.finger_down(pad, from.0, from.1)
  tab.finger_move(pad, to.0, to.1)
  tab.finger_up()
  expect levels_in(tab, List.filled_by(11, i => i + 1))
    == ["3.00"] + List<Text>.filled(9, "7.00") + ["2.30"]
  tab.tap("Undo")
  expect levels_in(tab, [2, 10]) == ["2.90", "2.30"] and tab.is_disabled("Undo")
}

test "a finger draws just if it sets off sideways, wherever it goes next" {
  set_time_limit(120s)
  (dx, dy) = each((0.0, -40.0), (25.0, -40.0), (-25.0, 40.0), (40.0, 0.0), (-40.0, 25.0))
  (then_dx, then_dy) = each((0.0, -120.0), (100.0, 0.0))
  tab = open_levels_on_phone()
  (x, y) = point_of(tab, 26, 8.0)
  tab.finger_down(pad, x, y)
  top = tab.bounding_box(pad).y
  tab.finger_move(pad, x + dx, y + dy)
  tab.finger_move(pad, x + dx + then_dx, y + dy + then_dy)
  tab.finger_up()

  is_sideways = dx.abs() > dy.abs()
  expect tab.is_enabled("Undo") == is_sideways
  expect (tab.bounding_box(pad).y == top) == is_sideways
}

test "a tap sets one week's level" {
  tab = open_levels_on_phone()
  (x, y) = point_of(tab, 41, 8.0)
  tab.finger_down(pad, x, y)
  tab.finger_up()
  expect levels_in(tab, [40, 41, 42]) == ["6.80", "8.00", "5.80"]
}

test "a swipe up or down changes no figure, wherever it starts and whatever is being typed" {
  set_time_limit(120s)
  tab = open_levels_on_phone()
  tab.type("Level (m)", "1.5")
  (target, x, y) = each(
    (pad, 250.0, 70.0),
    (css(".map"), 590.0, 285.0),
    (css(".map"), 480.0, 220.0),
    ("Week", 100.0, 65.0),
  )
  tab.finger_down(target, x, y)
  tab.finger_move(target, x, y + each(-60.0, 60.0))
  tab.finger_up()
  expect tab.stored(:local, "plan") is none and tab.value("Level (m)") == "1.5"
  expect tab.texts(css(".date strong")) == ["Week 28 · river at 7.7 m"]
}

test "levels with decimal commas are refused, and kept for mending" {
  (text, piece) = each(
    ("2,9 2,5 2,3 2,9 4,1 6,0", "2,9"),
    ("২,৯; ২,৫; ২,৩; ২,৯; ৪,১; ৬,০", "২,৯"),
    ("2,9 2,5 2,3 2,9 4,1 6,0 7,9 8,3 7,9 6,0 4,1 3,2", "2,9"),
  )
  tab = open_levels()
  tab.type(paste_field, text)
  tab.click("Use these levels")
  expect tab.texts(css("form [role=alert]")) == [
    "“{piece}” looks like a decimal comma. Use a decimal point, as in 4.25, or put a space between two levels.",
  ]
  expect tab.value(paste_field) == text and tab.is_disabled("Undo")
}

test "other commas still separate levels" {
  tab = open_levels()
  tab.type(
    paste_field,
    each(
      "2.9,2.5,2.3,2.9,4.1,6.0,7.9,8.3,7.9,6.0,4.1,3.2",
      "2.9,2.5 2.3,2.9 4.1,6.0 7.9,8.3 7.9,6.0 4.1,3.2",
      "3,3,2,3,4,6,8,8,8,6,4,3",
    ),
  )
  tab.click("Use these levels")
  expect areas(tab) == ["205 ha", "305 ha", "300 ha"] and tab.is_enabled("Undo")
}

test "a pinch on the pad changes no level, even once its first finger has begun to draw" {
  tab = open_levels_on_phone()
  tab.finger_down(pad, 120.0, 40.0)
  if each(true, false) { tab.finger_move(pad, 80.0, 40.0) }
  second = each(pad, css(".side-body > p"))
  tab.finger_down(second, 200.0, 10.0, finger: 2)
  tab.finger_move(second, 250.0, 10.0, finger: 2)
  tab.finger_up(finger: 2)
  tab.finger_up()
  expect tab.stored(:local, "plan") is none
}
