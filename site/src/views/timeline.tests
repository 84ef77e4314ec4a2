import test_tabs { css, open_tab, wait }
import ./steps { enter, open_on }

with test_tabs

test "the map's channels follow the week" {
  tab = open_tab("/")
  tab.type("Week", "22")
  expect tab.texts(css(".date > *")) == ["Week 22 · river at 4.9 m", "From 28 May · 14 Joishtho"]
  expect tab.texts(css(".channel[data-passage=passable] .name"))
    == ["Boro Khal", "Boalia Khal", "Dakkhin Khal"]
  expect tab.texts(css(".channel[data-passage=gate_shut] .name")) == ["Bazar Khal"]

  tab.click("Week before")
  expect tab.texts(css(".channel[data-passage=passable] .name"))
    == ["Boro Khal", "Bazar Khal", "Boalia Khal"]
  expect tab.count(css(".gate.open")) == 2
}

test "the chart has each week's level, from 1 m to 9 m" {
  tab = open_tab("/")
  tab.type("Week", "29")
  expect tab.texts(css(".timeline .level-bars small")) == ["9 m", "1 m"]
  expect tab.attribute(css(".timeline .current"), "style") is some(style)
    and style.contains("87.5%")
}

test "the year goes round, and playing stops when a week is chosen" {
  tab = open_tab("/")
  tab.type("Week", "1")
  tab.click("Week before")
  expect tab.value("Week") == "52"

  tab.click("Play")
  wait(900ms)
  expect tab.value("Week") == "2"
  tab.type("Week", "10")
  wait(5s)
  expect tab.value("Week") == "10" and tab.is_visible("Play")
}

test "a selected channel's level is drawn across the chart" {
  tab = open_tab("/")
  tab.press_in("Channel Mora Khal", "enter")
  expect tab.texts(css(".sill")) == ["Mora Khal, 7.4 m"]
  expect tab.attribute(css(".sill"), "style") is some(style) and style.contains("80%")
}

test "each chart's labels lie beside its bars, and inside its panel" {
  tab = open_tab("/")
  tab.click("Levels")
  for level in ["7.7", "-100", "1000"] {
    enter(tab, "Level (m)", level)
    for width in [360, 1280] {
      tab.resize(width, 800)
      for panel in [".stage", ".side"] {
        (frame, bars) = (tab.bounding_box(css(panel)), tab.bounding_box(css("{panel} .level-bars")))
        labels = tab.bounding_boxes(css("{panel} .level-bars small"))
        expect labels.count(label => frame.x <= label.x and label.x + label.width <= bars.x) == 2
      }
    }
  }
}

test "a finger slides along the year" {
  tab = open_on(:phone)
  week_width = tab.bounding_box("Week").width / 52.0
  tab.finger_down("Week", 9.5 * week_width, 30.0)
  tab.finger_move("Week", 39.5 * week_width, 30.0)
  tab.finger_up()
  expect tab.texts(css(".date strong")) == ["Week 40 · river at 6.8 m"]
}

test "a tap on the year counts, though a second finger has landed elsewhere" {
  tab = open_on(:phone)
  tab.finger_down("Week", 9.5 * tab.bounding_box("Week").width / 52.0, 30.0)
  tab.finger_down(css(".date"), 10.0, 10.0, finger: 2)
  tab.finger_up()
  tab.finger_up(finger: 2)
  expect tab.value("Week") == "10"
}
