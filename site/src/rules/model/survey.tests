// Compares the outcomes, and all that's told about them, with the slow model.
import ../calendar { Span }
import ../fates { survey }
import ../fish { Fish, GrowingWeeks }
import ../floodplain { Channel, Floodplain, Level }
import ../proposals { Proposal }
import ../reasons { explain, open_to_river }
import ../sketches { levels_with, sketch, weeks }
import ../story { news, swims }
import ../words { names_of }
import ./draws { Drawn, draw_floodplain }
import ./slow {
  area_in, changed_by, first_weeks, is_open, is_river, joined_to_rivers, outcomes, wetlands,
}

fn check_survey(plain: Floodplain, fish: Fish) {
  found = survey(plain, fish)
  expect found.fates.keys() == wetlands(plain)
  for wetland, fate in found.fates {
    reported: (Int?, Int?) = match fate {
      :unreached => (none, none)
      :stranded(way_in) => (way_in.week, none)
      :useful(way_in, way_home) => (way_in.week, way_home.week)
    }

    expect reported == first_weeks(plain, fish, wetland)
    if fate is :useful(_, way_home) {
      expect not way_home.route.any(crossing => is_river(plain, crossing.from))
    }
  }

  all = outcomes(plain, fish)
  expect [found.useful, found.stranded, found.unreached]
    == [all.useful, all.stranded, all.unreached].map(places => area_in(plain, places))
}

type Place = Int where 0 <= it <= 3
type Height = Int where 0 <= it <= 3
data Link { from: Place, to: Place, height: Height, gate_open: Span? }

fn metres(height: Height) -> Level { Level.units(100 * height) }

fn channel_for(link: Link) -> Channel {
  Channel {
    name: "Canal",
    from: link.from,
    to: link.to,
    passable_at: metres(link.height),
    gate: if link.gate_open is some(span) { :working([span]) } else { :absent },
  }
}

test "the survey agrees with the model" (
  links: [Link; 5],
  floods: [(Span, Height); 3],
  spawning: Span,
  growing_weeks: GrowingWeeks,
  returning: Span,
) {
  levels = levels_with(floods.map(((span, height)) => (span, metres(height))))
  plain = sketch([1, 2, 4], links.map(channel_for), levels)
  check_survey(plain, Fish { name: "Fish", spawning, growing_weeks, returning })
}

test "the survey agrees with the model among several rivers and junctions" (seed: u64) {
  for offset in 0..10 {
    drawn = draw_floodplain(seed +% u64(offset), flood_count: [7, 26][offset % 2])
    check_survey(drawn.plain, drawn.fish)
  }
}

test "the fish that are drawn, and the waters open to a river, agree with the model" (seed: u64) {
  Drawn { plain, floods, fish } = draw_floodplain(seed)
  found = survey(plain, fish)
  for week in floods {
    drawn = swims(plain, fish, found, week)
    expect drawn.all(each => is_open(plain.channels[each.crossing.channel], plain, week))

    // The map tells its shoals apart by these three.
    expect Set.of(drawn.map(each => (each.crossing.channel, each.crossing.to, each.is_young))).size
      == drawn.size

    expect open_to_river(plain, week) == Set.of(joined_to_rivers(plain, week))
  }
}

test "the news tells of each arrival and each return in the model's week" (seed: u64) {
  Drawn { plain, fish, .. } = draw_floodplain(seed)
  found = survey(plain, fish)
  firsts = Map.of(wetlands(plain), wetland => (wetland, first_weeks(plain, fish, wetland)))
  for week in fish.spawning.first..fish.spawning.first + 52 {
    told = news(plain, fish, found, (week - 1) % 52 + 1)
    for (opening, places) in [
      ("Fish reach", wetlands(plain).filter(wetland => firsts[wetland].0 == week)),
      (
        "Young are back in the river from",
        wetlands(plain).filter(wetland => firsts[wetland].1 == week),
      ),
    ] {
      expect told.filter(sentence => sentence.starts_with(opening))
        == if places.is_empty() { [] } else { ["{opening} {names_of(plain, places)}."] }
    }
  }
}

// Clearing some other channel may help too, by getting the adults to one of these before it shuts.
test "the reason for a miss names channels that the adults come to and can't cross" (seed: u64) {
  Drawn { plain, fish, .. } = draw_floodplain(seed)
  found = survey(plain, fish)
  cleared = changed_by(plain, plain.channels.keys().flat_map(channel => [
    Proposal { channel, work: :dig(0) },
    Proposal { channel, work: :open_gate([weeks(1, 52)]) },
  ]))

  for wetland in outcomes(plain, fish).unreached {
    reason = explain(plain, fish, found, wetland)
    named = plain.channels.values().filter(channel => reason.contains("{channel.name} "))
    expect named.is_empty() == (first_weeks(cleared, fish, wetland).0 is none)
    for channel in named {
      expect [channel.from, channel.to].count(end => first_weeks(plain, fish, end).0 is none) == 1
    }
  }
}

// The comparisons would say little if the drawn fish seldom got anywhere, or always did.
test "each outcome is common in the drawn floodplains" {
  all = List
    .filled_by(100, seed => draw_floodplain(u64(seed)))
    .map(drawn => outcomes(drawn.plain, drawn.fish))
  expect all.count(each => not each.useful.is_empty()) >= 30
  expect all.count(each => not each.stranded.is_empty()) >= 30
  expect all.count(each => not each.unreached.is_empty()) >= 30
}
