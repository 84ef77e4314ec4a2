// Compares the page's figures with the slow model, on drawn plans. No proof can say that the views
// ask the rules about the right proposals, fish and kind of year.
import test_tabs { BrowserTab, css }
import ./rules/calendar { Span }
import ./rules/draws { draw_floodplain, draw_proposals }
import ./rules/fish { Fish }
import ./rules/floodplain { Channel, Floodplain, Level, Metres }
import ./rules/model { area_in, changed_by, gain_from, outcomes, wetlands }
import ./rules/plan { Plan }
import ./rules/proposals { Gain, Proposal, Work }
import ./rules/words { hectares, names_of }
import ./views/steps { areas, open_plan }

with test_tabs

// The drawn levels are centimetres apart, which a wetter or a drier year would swamp.
fn stretched(level: Level) -> Level { level * 50 }

fn draw_plan(seed: u64) -> Plan {
  drawn = draw_floodplain(seed)
  var plan = Plan("Drawn", drawn.plain.levels.map(stretched))
  for id, water in drawn.plain.waters { plan.put_water(id, water) }
  for id, channel in drawn.plain.channels {
    plan.put_channel(id, Channel { ..channel, passable_at: stretched(channel.passable_at) })
  }

  for id, proposal in draw_proposals(seed, drawn) {
    work = if proposal.work is :dig(level) { Work.dig(stretched(level)) } else { proposal.work }
    plan.put_proposal(id, Proposal { ..proposal, work })
  }

  plan.put_fish(1, Fish {
    ..drawn.fish,
    name: "Late",
    returning: Span { first: drawn.floods[6], last: drawn.floods[6] },
  })

  plan.put_fish(2, Fish { ..drawn.fish, name: "Usual" })
  plan
}

fn gain_line(label: Str, plain: Floodplain, gained: Gain) -> Text {
  won = if gained.won.is_empty() {
    "no gain"
  } else {
    "+{hectares(gained.area)} in {names_of(plain, gained.won)}"
  }

  if gained.traps.is_empty() { return "{label}: {won}." }
  "{label}: {won}. It would strand young in {names_of(plain, gained.traps)} ({hectares(gained.trap_area)})."
}

fn check_wetlands(tab: BrowserTab, plain: Floodplain, fish: Fish) {
  all = outcomes(plain, fish)
  expect areas(tab)
    == [all.useful, all.stranded, all.unreached].map(places => hectares(area_in(plain, places)))
  labels: List<Text> = wetlands(plain).map(id => {
    if all.useful.has(id) {
      "Useful"
    } else if all.stranded.has(id) {
      "Stranded"
    } else {
      "Not reached"
    }
  })

  expect tab.texts(css(".wetlands .outcome b")) == labels
}

fn check_proposals(tab: BrowserTab, plain: Floodplain, proposals: [Proposal], fish: Fish) {
  var lines = List<Text>()
  for at, proposal in proposals {
    others = (proposals[..at] + proposals[at + 1..]).filter(other => other.is_ticked)
    (alone, added) =
      (gain_from(plain, [proposal], fish), gain_from(changed_by(plain, others), [proposal], fish))
    lines.push(gain_line("Alone", plain, alone))
    if added != alone {
      lines.push(gain_line("With the others ticked", plain, added))
    }
  }

  expect tab.texts(css(".proposal .gain")) == lines

  ticked = proposals.filter(proposal => proposal.is_ticked)
  label = ticked.size.with_noun("proposal ticked", "proposals ticked")
  together = gain_line(label, plain, gain_from(plain, ticked, fish))
  expect tab.texts(css(".together .gain")) == if ticked.is_empty() { [] } else { [together] }
}

fn check_comparison(tab: BrowserTab, plain: Floodplain, proposals: [Proposal], fish: [Fish]) {
  var rows: List<List<Proposal>> = proposals.map(proposal => [proposal])
  ticked = proposals.filter(proposal => proposal.is_ticked)
  if ticked.size > 1 { rows.push(ticked) }
  gains = rows.flat_map(row => fish.map(each => gain_from(plain, row, each)))
  expect tab.texts(css(".gain-cell b"))
    == gains.map(gained => if gained.area == 0 { "No gain" } else { "+{hectares(gained.area)}" })
  expect tab.texts(css(".gain-cell small")) == gains
    .filter(gained => gained.trap_area > 0)
    .map(gained => "Strands young in {hectares(gained.trap_area)} more")
}

test "every area, outcome and gain agrees with the model, for each fish and kind of year" {
  seed = each(0..20)
  plan = draw_plan(u64(seed))
  proposals = plan.proposals.values()
  tab = open_plan(plan)
  years: List<(Text, Metres)> = [
    ("River 1 m lower", -1), ("River 0.5 m higher", 0.5), ("Typical year", 0),
  ]
  for (year, shift) in years {
    tab.type("Kind of year", year)
    plain = Floodplain { ..plan.plain, levels: plan.plain.levels.map(level => level + shift) }
    check_comparison(tab, plain, proposals, plan.fish.values())
    for _, fish in plan.fish {
      tab.click(fish.name)
      check_wetlands(tab, changed_by(plain, proposals.filter(proposal => proposal.is_ticked)), fish)
      check_proposals(tab, plain, proposals, fish)
    }
  }
}
