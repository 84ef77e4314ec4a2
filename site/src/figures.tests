// Compares the page's figures with the slow model, on drawn plans. No proof can say that the views
// ask the rules about the right proposals, fish and kind of year.
import test_tabs { BrowserTab, css }
import ./rules/calendar { Span, Week, spans_where }
import ./rules/fates { survey }
import ./rules/fish { Fish }
import ./rules/floodplain { Channel, Floodplain, Id, Level, Metres }
import ./rules/model/draws { draw_floodplain, draw_proposals }
import ./rules/model/slow {
  area_in, changed_by, first_weeks, gain_from, is_open, joined_to_rivers, outcomes, wetlands,
}
import ./rules/plan { Plan }
import ./rules/proposals { Gain, Proposal, Work }
import ./rules/reasons { explain }
import ./rules/story { swims }
import ./rules/words { hectares, names_of, weeks_named }
import ./views/steps { areas, has_band, open_plan }

with test_tabs

// The drawn levels are centimetres apart, which a wetter or a drier year would swamp.
fn stretched(level: Level) -> Level { level * 50 }

fn draw_plan(seed: u64) -> Plan {
  drawn = draw_floodplain(seed)
  var plan = Plan("Drawn", drawn.plain.levels.map(stretched))
  for id, water in drawn.plain.waters { plan.put_water(id, water) }
  for id, channel in drawn.plain.channels {
    plan.put_channel(id, Channel { ..channel, passable_at: stretched(channel.passable_at) })
  }

  for id, proposal in draw_proposals(seed, drawn) {
    work = if proposal.work is :dig(level) { Work.dig(stretched(level)) } else { proposal.work }
    plan.put_proposal(id, Proposal { ..proposal, work })
  }

  plan.put_fish(1, Fish {
    ..drawn.fish,
    name: "Late",
    returning: Span { first: drawn.floods[6], last: drawn.floods[6] },
  })

  plan.put_fish(2, Fish { ..drawn.fish, name: "Usual" })
  plan
}

fn gain_line(label: Str, plain: Floodplain, gained: Gain) -> Text {
  won = if gained.won.is_empty() {
    "no gain"
  } else {
    "+{hectares(gained.area)} in {names_of(plain, gained.won)}"
  }

  if gained.traps.is_empty() { return "{label}: {won}." }
  "{label}: {won}. It would strand young in {names_of(plain, gained.traps)} ({hectares(gained.trap_area)})."
}

fn check_wetlands(tab: BrowserTab, plain: Floodplain, fish: Fish) {
  all = outcomes(plain, fish)
  expect areas(tab)
    == [all.useful, all.stranded, all.unreached].map(places => hectares(area_in(plain, places)))
  labels: List<Text> = wetlands(plain).map(id => {
    if all.useful.has(id) {
      "Useful"
    } else if all.stranded.has(id) {
      "Stranded"
    } else {
      "Not reached"
    }
  })

  expect tab.texts(css(".wetlands .outcome b")) == labels
}

fn check_proposals(tab: BrowserTab, plain: Floodplain, proposals: [Proposal], fish: Fish) {
  var lines = List<Text>()
  for at, proposal in proposals {
    others = (proposals[..at] + proposals[at + 1..]).filter(other => other.is_ticked)
    (alone, added) =
      (gain_from(plain, [proposal], fish), gain_from(changed_by(plain, others), [proposal], fish))
    lines.push(gain_line("Alone", plain, alone))
    if added != alone {
      lines.push(gain_line("With the others ticked", plain, added))
    }
  }

  expect tab.texts(css(".proposal .gain")) == lines

  ticked = proposals.filter(proposal => proposal.is_ticked)
  label = ticked.size.with_noun("proposal ticked", "proposals ticked")
  together = gain_line(label, plain, gain_from(plain, ticked, fish))
  expect tab.texts(css(".together .gain")) == if ticked.is_empty() { [] } else { [together] }
}

fn check_comparison(tab: BrowserTab, plain: Floodplain, proposals: [Proposal], fish: [Fish]) {
  var rows: List<List<Proposal>> = proposals.map(proposal => [proposal])
  ticked = proposals.filter(proposal => proposal.is_ticked)
  if ticked.size > 1 { rows.push(ticked) }
  gains = rows.flat_map(row => fish.map(each => gain_from(plain, row, each)))
  expect tab.texts(css(".gain-cell b"))
    == gains.map(gained => if gained.area == 0 { "No gain" } else { "+{hectares(gained.area)}" })
  expect tab.texts(css(".gain-cell small")) == gains
    .filter(gained => gained.trap_area > 0)
    .map(gained => "Strands young in {hectares(gained.trap_area)} more")
}

fn calendar_week(running: Int) -> Int { (running - 1) % 52 + 1 }

fn check_years(tab: BrowserTab, plain: Floodplain, fish: Fish) {
  joined = List.filled_by(52, i => joined_to_rivers(plain, i + 1))
  var said = List<Text>()
  for id in wetlands(plain) {
    open = spans_where(week => joined[week - 1].has(id))
    expect tab.count(css("[data-wetland='{id}'] [data-kind=open]")) == open.size
    expect open.all(span => has_band(tab, id, "open", "{span.first}-{span.last}"))

    (first_in, first_home) = first_weeks(plain, fish, id)
    week_in = calendar_week(first_in else continue)
    expect has_band(tab, id, "spawning", "{week_in}-{week_in}")
    if first_home.map(calendar_week) is some(week_home) {
      expect has_band(tab, id, "home", "{week_home}-{week_home}")
      said.push("In week {week_in}, home week {week_home}")
    } else {
      said.push("In week {week_in}")
    }
  }

  expect tab.texts(css(".wetlands .outcome small")).filter(text => not text.is_empty()) == said
}

// The model has no words, so these are the rules' own reasons for the model's floodplain.
fn check_reasons(tab: BrowserTab, plain: Floodplain, fish: Fish) {
  found = survey(plain, fish)
  reasons = wetlands(plain).map(id => explain(plain, fish, found, id))
  expect tab.texts(css(".wetlands .reason")) == reasons
  for i, id in wetlands(plain) {
    tab.press_in("Wetland {plain.waters[id].name}", "enter")
    expect tab.texts(css(".finding")) == ["{fish.name}: {reasons[i]}"]
  }
}

fn check_map(tab: BrowserTab, plain: Floodplain, fish: Fish, now: Int) {
  week = Week(calendar_week(now))
  tab.type("Week", "{week}")
  expect tab.texts(css(".channel[data-passage=passable] .name"))
    == plain.channels.values()
      .filter(channel => is_open(channel, plain, now))
      .map(channel => channel.name)

  firsts = wetlands(plain).map(id => first_weeks(plain, fish, id))
  expect tab.count(css(".brood.spawning")) == firsts.count(weeks => weeks.0 == now)
  expect tab.count(css(".brood.home"))
    == firsts.count(weeks => weeks.1 is some(home) and home <= now)

  // Which of several routes is drawn is left to the rules.
  drawn = swims(plain, fish, survey(plain, fish), week)
  expect tab.count(css(".swimmers")) == drawn.size
  expect tab.count(css(".swimmers.young")) == drawn.count(each => each.is_young)
}

test "every area, outcome and gain agrees with the model, for each fish and kind of year" {
  set_time_limit(120s)
  seed = each(0..20)
  plan = draw_plan(u64(seed))
  proposals = plan.proposals.values()
  tab = open_plan(plan)
  years: List<(Text, Metres)> = [
    ("River 1 m lower", -1), ("River 0.5 m higher", 0.5), ("Typical year", 0),
  ]
  for (year, shift) in years {
    tab.type("Kind of year", year)
    plain = Floodplain { ..plan.plain, levels: plan.plain.levels.map(level => level + shift) }
    check_comparison(tab, plain, proposals, plan.fish.values())
    for _, fish in plan.fish {
      tab.click(fish.name)
      check_wetlands(tab, changed_by(plain, proposals.filter(proposal => proposal.is_ticked)), fish)
      check_proposals(tab, plain, proposals, fish)
    }
  }
}

test "the map and each wetland's year follow the ticked proposals and the kind of year" {
  set_time_limit(120s)
  seed = u64(each(0..20))
  plan = draw_plan(seed)
  tab = open_plan(plan)
  tab.type("Kind of year", "River 1 m higher")
  tab.click("Usual")

  fish = plan.fish[2]
  wetter = Floodplain { ..plan.plain, levels: plan.plain.levels.map(level => level + 1) }
  plain = changed_by(wetter, plan.proposals.values().filter(proposal => proposal.is_ticked))
  check_years(tab, plain, fish)
  check_reasons(tab, plain, fish)
  for flood in draw_floodplain(seed).floods {
    check_map(tab, plain, fish, if flood < fish.spawning.first { flood + 52 } else { flood })
  }
}

test "each channel's form has the model's weeks for the kind of year, without the proposals" {
  set_time_limit(120s)
  (seed, year, shift) = each(
    (0, "River 1 m lower", -100),
    (1, "River 0.5 m lower", -50),
    (2, "Typical year", 0),
    (3, "River 0.5 m higher", 50),
    (4, "River 1 m higher", 100),
  )
  plan = draw_plan(u64(seed))
  tab = open_plan(plan)
  tab.type("Kind of year", year)
  levels: List<Level> = plan.plain.levels.map(level => level + Metres.units(shift))
  plain = Floodplain { ..plan.plain, levels }
  for _, channel in plain.channels {
    tab.press_in("Channel {channel.name}", "enter")
    open = spans_where(week => is_open(channel, plain, week))
    expect tab.texts(css(".finding"))[0].ends_with("fish can cross in {weeks_named(open)}.")
  }
}
