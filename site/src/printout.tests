// Paper can't be scrolled, and has no button for a table's next page.
import test_tabs { BrowserTab, css }
import ./rules/example { fresh_plan, monsoon_fish }
import ./rules/floodplain { Point, Water }
import ./rules/proposals { Proposal }
import ./rules/sketches { canal, costed_example, promising }
import ./views/steps { choose_for, open_plan }

with test_tabs

// An A4 sheet, less margins of a centimetre, in pixels.
const a4_upright = 718

// Each wetland has a ticked proposal, and every other one of those makes a trap.
fn print_plan(wetlands: Int, fish: Int) -> BrowserTab {
  var plan = fresh_plan()
  for i in 1..=wetlands {
    at = Point { x: 200 + i % 8 * 100, y: 50 + i / 8 * 60 }
    plan.put_water(i + 1, Water { name: "Beel {i}", kind: :wetland(1250), at })
    plan.put_channel(i, canal(1, i + 1, 9))
    plan.put_proposal(i, Proposal {
      channel: i,
      work: :dig(if i % 2 == 0 { 7.5 } else { 5 }),
      is_ticked: true,
    })
  }

  for i in 1..=fish { plan.put_fish(i, monsoon_fish("Tengra {i}")) }
  tab = open_plan(plan)
  tab.resize(a4_upright, 1000)
  tab.set_printing(true)
  tab
}

test "a printout has the 26th wetland" {
  expect print_plan(26, 1).texts(css(".wetlands td strong")).last() == "Beel 26"
}

test "a printout has room for six fish" {
  expect not print_plan(2, 6).overflows_horizontally(css("html"))
}

test "a wetland's year is wide enough to read on A4" {
  expect print_plan(1, 1).bounding_box(css(".wetland-year")).width >= 208.0
}

test "every row and every fish is printed, and fits, on A5 and on A4 either way up" {
  set_time_limit(120s)
  (wetlands, fish) = each((2, 3), (2, 12), (45, 2))
  tab = print_plan(wetlands, fish)
  expect tab.texts(css(".wetlands td strong")) == List.filled_by(wetlands, i => "Beel {i + 1}")
  expect tab.texts(css(".comparison .title")).last() == "The {wetlands} ticked ones together"
  expect tab.texts(css(".gain-cell b")).size == (wetlands + 1) * fish
  expect tab.texts(css(".fish-name"))[..fish] == List.filled_by(fish, i => "Tengra {i + 1}")

  // Four pixels for each week are enough to tell it from the next.
  for width in [484, a4_upright, 1047] {
    tab.resize(width, 1000)
    expect not tab.overflows_horizontally(css("html, .report"))
    expect tab.bounding_boxes(css(".wetland-year")).all(box => box.width >= 4.0 * 52.0)
  }
}

test "the best choice fits a phone, and is printed whole from any panel, without its button" {
  set_time_limit(120s)
  var plan = costed_example(269_999)
  for id in 4..=26 {
    plan.put_fish(id, monsoon_fish("Small indigenous species, number {id}"))
  }

  tab = choose_for(plan)
  parts = css(".best-choice :is(h2, li, p, td)")
  on_screen = tab.texts(parts)
  tab.resize(360, 760)
  expect not tab.overflows_horizontally(css("html, .best-choice"))

  tab.click("Levels")
  tab.set_printing(true)
  for width in [484, a4_upright, 1047] {
    tab.resize(width, 1000)
    expect tab.texts(parts) == on_screen and not tab.is_visible("Tick these")
    expect tab.texts(css(".year-gain")).size == 26 * 5
      and tab.texts(css(".best-choice th")).size == 6
    expect not tab.overflows_horizontally(css("html, .best-choice, .best-choice td"))
  }
}

test "a printed answer marks the promised work, whether or not there's a choice" {
  tab = choose_for(promising([1], costed_example(each(300_000, 420_000))))
  tab.resize(a4_upright, 1000)
  tab.set_printing(true)
  expect tab.texts(css(".chosen li"))[0] == "Dig Mora Khal to 5.8 m, Tk 400,000 Promised"
  expect tab.texts(css(".best-choice .promised")) == ["Promised"]
}
