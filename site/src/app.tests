import test_tabs { css, open_tab }
import ./rules/example { example_plan }
import ./rules/fish { Fish }
import ./rules/floodplain { Area, Channel, Water }
import ./views/labels { dig_bhanga, dig_mora, open_bazar, open_dakkhin, pencil }
import ./views/steps { areas, enter, find_choice, open_plan }

with test_tabs

// The answers for the example were worked out by hand, from its levels and its gates.
test "the summary and the map show what becomes of each fish" {
  tab = open_tab("/")
  expect tab.texts(css(".areas .area")) == ["205 ha", "305 ha", "300 ha"]
  expect tab.texts(css(".pool[data-outcome=stranded] .name"))
    == ["Hijal Beel", "Nali Beel", "Chhoto Beel"]
  expect tab.texts(css(".pool[data-outcome=useful] .outcome"))
    == ["120 ha · Useful", "85 ha · Useful"]

  tab.click("Tengra")
  expect tab.texts(css(".areas .area")) == ["575 ha", "95 ha", "140 ha"]
  tab.click("Puti")
  expect tab.texts(css(".areas .area")) == ["365 ha", "60 ha", "385 ha"]
}

test "README.md's worked example runs as it's shown" {
  tab = open_tab("/")
  expect areas(tab) == ["205 ha", "305 ha", "300 ha"]
  costs = [
    (dig_mora, "400000"),
    (open_bazar, "20000"),
    (dig_bhanga, "250000"),
    (open_dakkhin, "15000"),
  ]
  for (title, cost) in costs {
    tab.click(pencil(title))
    tab.type("Cost (Tk)", cost)
    tab.click("Done")
  }

  tab.type("Budget (Tk)", "300000")
  find_choice(tab)
  expect tab.texts(css(".chosen strong")) == [open_bazar, dig_bhanga, open_dakkhin]
  expect tab.texts(css(".best-choice > p")) == [
    "Total: Tk 285,000, with Tk 15,000 left.",
    "Gain: +395 ha in Boalia Beel, Dhalia Beel, Nali Beel and Chhoto Beel.",
    "The smallest budget that gains more is Tk 435,000, which would gain 465 ha.",
  ]

  tab.click("Tick these")
  expect areas(tab) == ["600 ha", "210 ha", "0 ha"]
}

test "each panel fits a phone" {
  tab = open_tab("/")
  tab.resize(360, 760)
  for panel in ["Proposals", "Map", "Fish", "Levels"] {
    tab.click(panel)
    expect not tab.overflows_horizontally(css("html, .side-body, .wetlands table"))
  }
}

test "no order of clicks and keys breaks the page" {
  set_time_limit(120s)
  open_tab("/").run_random_steps(150)
}

test "the bar's three parts are as long as the areas" {
  tab = open_tab("/")
  for (outcome, share) in [("useful", "20500"), ("stranded", "30500"), ("unreached", "30000")] {
    expect tab.attribute(css(".shares [data-outcome={outcome}]"), "style") is some(style)
      and style.contains(share)
  }
}

test "the map takes the room that there is, and the fish lie exactly over it" {
  tab = open_tab("/")
  for (width, height, map_width) in [(1440, 900, 900.0), (1440, 1400, 982.0), (390, 800, 372.0)] {
    tab.resize(width, height)
    expect tab.bounding_box(css(".map")).width == map_width
    expect tab.bounding_box(css(".shoals")) == tab.bounding_box(css(".map"))
  }
}

test "a long area stays on one line, and in the summary" {
  area = Area.units(each(329_078, 99_999_999))
  var plan = example_plan()
  for id in [2, 4, 6] {
    plan.put_water(id, Water { ..plan.plain.waters[id], kind: :wetland(area) })
  }

  tab = open_plan(plan)
  for width in [360, 1280] {
    tab.resize(width, 800)
    figures = tab.bounding_boxes(css(".areas .area"))
    expect figures.count(figure => figure.height <= 30.0) == 3
    expect not tab.overflows_horizontally(css("html, .areas, .areas .area"))
    if area < 10_000 {
      expect tab.texts(css(".areas .area"))[0] == "3,375.78 ha" and figures[0].y == figures[2].y
    }
  }
}

const long_name = "Small indigenous species (mola, dhela, chela, darkina and others)"

test "a fish's long name doesn't push the areas off a phone" {
  tab = open_tab("/")
  tab.resize(360, 760)
  tab.click("Fish")
  enter(tab, "Name", long_name)
  expect not tab.overflows_horizontally(css("html"))
}

test "each panel fits a phone when everything has a long name" {
  set_time_limit(120s)
  example = example_plan()
  var plan = copy example
  plan.set_title(long_name)
  for id, water in example.plain.waters { plan.put_water(id, Water { ..water, name: long_name }) }
  for id, fish in example.fish { plan.put_fish(id, Fish { ..fish, name: long_name }) }
  for id, channel in example.plain.channels {
    plan.put_channel(id, Channel { ..channel, name: long_name })
  }

  tab = open_plan(plan)
  tab.resize(360, 760)
  for panel in ["Proposals", "Map", "Fish", "Levels"] {
    tab.click(panel)
    expect not tab.overflows_horizontally(css("html, .side-body, .side-body button, .overview"))
  }
}
