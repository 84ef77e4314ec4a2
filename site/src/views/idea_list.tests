import test_tabs { BrowserTab, css, open_tab, wait }
import ../rules/example { fresh_plan }
import ../rules/fish { Fish }
import ../rules/floodplain { Channel, Point, Water }
import ../rules/sketches { levels_with, sluice, weeks }
import ./labels { channel_level, dig_mora, dug_level, pencil }
import ./steps { areas, enter, inspect, open_on, open_plan }

with test_tabs

fn with_dakkhin_khal_open(first: Int, last: Int) -> BrowserTab {
  tab = inspect("Dakkhin Khal")
  tab.type("Gate opening 1, from", "{first}")
  tab.type("Gate opening 1, to", "{last}")
  tab
}

// Returns the title and the gain of each idea whose title mentions the channel.
fn find_ideas(tab: BrowserTab, channel: Str) -> List<(Text, Text)> {
  tab.click("Proposals")
  tab.click("Find ideas for Boal")
  wait(1s)
  gains = tab.texts(css(".idea .gain"))
  var ideas = List<(Text, Text)>()
  for i, title in tab.texts(css(".idea strong")) {
    if title.contains(channel) { ideas.push((title, gains[i])) }
  }

  ideas
}

const both_beels = "Gain: +95 ha in Nali Beel and Chhoto Beel."

test "the ideas come best first, and build on what's ticked" {
  tab = open_tab("/")
  tab.click("Find ideas for Boal")
  wait(1s)
  expect tab.texts(css(".idea strong"))
    == ["Dig Mora Khal to 6.8 m", "Open Bazar Khal in week 23", "Open Dakkhin Khal in week 40"]
  expect tab.texts(css(".idea .gain b")) == ["+210 ha", "+160 ha", "+95 ha"]

  tab.click("Propose: Open Bazar Khal in week 23")
  wait(1s)
  expect tab.is_checked("Open Bazar Khal in week 23")

  // At 6.8 m the adults pass Bhanga Khal in week 26, so their young are grown for week 40.
  expect tab.texts(css(".idea strong"))
    == ["Dig Mora Khal to 6.8 m", "Dig Bhanga Khal to 6.8 m", "Open Dakkhin Khal in week 40"]
}

test "taking every idea opens the whole floodplain" {
  tab = open_tab("/")
  tab.click("Find ideas for Boal")
  for _ in 0..4 {
    wait(1s)
    tab.click(css(".idea:first-child button"))
  }

  wait(1s)
  expect areas(tab) == ["810 ha", "0 ha", "0 ha"]
  expect tab.is_visible("No one change to a channel or a gate would gain Boal any more.")
}

test "choosing another fish during the search shows only that fish's ideas" {
  tab = open_tab("/")
  tab.click("Find ideas for Boal")
  tab.click("Tengra")
  wait(1s)
  expect tab.texts(css(".idea strong"))
    == ["Dig Bhanga Khal to 7.6 m", "Open Dakkhin Khal in week 38"]
}

test "a click on an idea doesn't count if the entry that it saves does away with that idea" {
  tab = open_on(:desk)
  for target in [dig_mora, pencil(dig_mora)] { tab.click(target) }
  enter(tab, dug_level, "7")
  tab.click("Find ideas for Boal")
  wait(1s)
  expect tab.texts(css(".idea strong"))[0] == "Dig Mora Khal to 6.8 m"

  tab.type(dug_level, "6")
  tab.click("Propose: Dig Mora Khal to 6.8 m")
  wait(1s)
  titles = tab.texts(css(".proposal .heading label"))
  expect titles.size == 4 and titles[0] == "Dig Mora Khal to 6.0 m"
  expect tab.texts(css(".idea strong"))
    == ["Open Bazar Khal in week 23", "Open Dakkhin Khal in week 40"]
  expect areas(tab) == ["415 ha", "95 ha", "300 ha"]
}

test "the ideas follow another tab that renames one of their wetlands, or removes one" {
  (tab, other) = (open_tab("/"), inspect("Hijal Beel"))
  tab.click("Find ideas for Boal")
  wait(1s)
  enter(other, "Name", "Notun Beel")
  wait(1s)
  expect tab.texts(css(".idea .gain"))[0] == "Gain: +210 ha in Notun Beel."
  other.click("Remove")
  wait(1s)
  expect tab.texts(css(".idea strong"))
    == ["Open Bazar Khal in week 23", "Open Dakkhin Khal in week 40"]
}

test "an idea's depth is measured from today's channel, though a ticked proposal has dug it" {
  (tab, other) = (open_tab("/"), inspect("Mora Khal"))
  for target in [dig_mora, pencil(dig_mora)] { tab.click(target) }
  enter(tab, dug_level, "7")
  tab.click("Find ideas for Boal")
  wait(1s)
  expect tab.texts(css(".idea small"))[0].starts_with("0.6 m deeper")
  enter(other, channel_level, "8")
  expect tab.texts(css(".idea small"))[0].starts_with("1.2 m deeper")
}

test "one later week is offered where it gains as much as two earlier ones" {
  tab = with_dakkhin_khal_open(29, 30)
  expect find_ideas(tab, "Dakkhin Khal") == [("Open Dakkhin Khal in week 41", both_beels)]

  tab.click("Propose: Open Dakkhin Khal in week 41")
  expect areas(tab) == ["300 ha", "210 ha", "300 ha"]
  expect tab.texts(css(".wetlands .outcome small"))[5..]
    == ["In week 29, home week 41", "In week 29, home week 41"]
}

test "two weeks are offered in a drier year, when one would gain less" {
  tab = with_dakkhin_khal_open(29, 30)
  tab.type("Kind of year", "River 0.5 m lower")
  expect find_ideas(tab, "Dakkhin Khal") == [("Open Dakkhin Khal in weeks 23 and 40", both_beels)]
}

test "two weeks are offered if the usual week lets the adults in too late" {
  tab = with_dakkhin_khal_open(30, 30)
  expect find_ideas(tab, "Dakkhin Khal") == [("Open Dakkhin Khal in weeks 23 and 40", both_beels)]
}

test "the one week waits for young that grow slowly" {
  tab = with_dakkhin_khal_open(26, 30)
  tab.click("Fish")
  enter(tab, "Weeks before the young can travel", "15")
  expect find_ideas(tab, "Dakkhin Khal") == [("Open Dakkhin Khal in week 41", both_beels)]
}

test "a ticked week serves as a usual one would" {
  tab = inspect("Dakkhin Khal")
  tab.click("Remove Gate opening 1")
  tab.type("Week", "29")
  tab.click("Propose opening")
  expect tab.is_checked("Open Dakkhin Khal in week 29")
  expect find_ideas(tab, "Dakkhin Khal") == [("Open Dakkhin Khal in week 41", both_beels)]
}

test "the one week may come after New Year" {
  var plan = fresh_plan()
  plan.set_levels(levels_with([(weeks(1, 52), 5)]))
  plan.put_water(2, Water { name: "Beel", kind: :wetland(50), at: Point { x: 400, y: 300 } })
  plan.put_channel(1, Channel { ..sluice(1, 2, 4, [weeks(50, 50)]), name: "Khal" })
  plan.put_fish(1, Fish {
    name: "Boal",
    spawning: weeks(45, 50),
    growing_weeks: 4,
    returning: weeks(51, 6),
  })

  expect find_ideas(open_plan(plan), "Khal") == [("Open Khal in week 2", "Gain: +50 ha in Beel.")]
}

test "each of 40 gates that are always shut gets its two weeks" {
  var plan = fresh_plan()
  plan.set_levels(levels_with([(weeks(1, 52), 5)]))
  for i in 1..=40 {
    at = Point { x: 200 + i % 8 * 100, y: 50 + i / 8 * 100 }
    plan.put_water(i + 1, Water { name: "Beel {i}", kind: :wetland(10), at })
    plan.put_channel(i, Channel { ..sluice(1, i + 1, 4, []), name: "Khal {i}" })
  }

  expect find_ideas(open_plan(plan), "Khal") == List.filled_by(
    40,
    i => ("Open Khal {i + 1} in weeks 23 and 40", "Gain: +10 ha in Beel {i + 1}."),
  )
}
