// Compares the survey with a slow model that shares none of its code. The model tries every week
// in which the adults might spawn, and keeps a plain list of where the fish are.
import ./calendar { Span }
import ./fates { survey }
import ./fish { Fish, GrowingWeeks }
import ./floodplain { Channel, Floodplain, Level }
import ./sketches { levels_with, sketch }

type Place = Int where 0 <= it <= 3
type Height = Int where 0 <= it <= 3
data Link { from: Place, to: Place, height: Height, gate_open: Span? }

fn is_within(span: Span, running_week: Int) -> Bool {
  (running_week - span.first).floor_mod(52) <= (span.last - span.first).floor_mod(52)
}

fn is_open(channel: Channel, plain: Floodplain, week: Int) -> Bool {
  plain.levels[(week - 1) % 52] >= channel.passable_at
    and (not channel.has_gate or channel.gate_open.any(span => is_within(span, week)))
}

fn swim(plain: Floodplain, week: Int, edit has_fish: List<Bool>) {
  for _ in 0..has_fish.size {
    for _, channel in plain.channels {
      if is_open(channel, plain, week) and (has_fish[channel.from] or has_fish[channel.to]) {
        has_fish[channel.from] = true
        has_fish[channel.to] = true
      }
    }
  }
}

fn week_home(plain: Floodplain, fish: Fish, wetland: Int, spawned: Int) -> Int? {
  var has_young = List.filled_by(4, place => place == wetland)
  for week in spawned + fish.growing_weeks..fish.spawning.first + 52 {
    if is_within(fish.returning, week) { swim(plain, week, edit has_young) }
    if has_young[0] { return week }
  }

  none
}

// The first week in which adults are in the wetland, and the first in which any young are home.
fn first_weeks(plain: Floodplain, fish: Fish, wetland: Int) -> (Int?, Int?) {
  var has_adults: List<Bool> = [true, false, false, false]
  var spawned = List<Int>()
  for week in fish.spawning.first..fish.spawning.first + 52 {
    if not is_within(fish.spawning, week) { break }
    swim(plain, week, edit has_adults)
    if has_adults[wetland] { spawned.push(week) }
  }

  (spawned.first(), spawned.filter_map(week => week_home(plain, fish, wetland, week)).min())
}

fn metres(height: Height) -> Level { Level.units(100 * height) }

fn channel_for(link: Link) -> Channel {
  Channel {
    name: "Canal",
    from: link.from,
    to: link.to,
    passable_at: metres(link.height),
    has_gate: link.gate_open is not none,
    gate_open: if link.gate_open is some(span) { [span] } else { [] },
  }
}

test "the survey agrees with the model" (
  links: [Link; 5],
  floods: [(Span, Height); 3],
  spawning: Span,
  growing_weeks: GrowingWeeks,
  returning: Span,
) {
  levels = levels_with(floods.map(((span, height)) => (span, metres(height))))
  plain = sketch([1, 2, 4], links.map(channel_for), levels)
  fish = Fish { name: "Fish", spawning, growing_weeks, returning }
  for wetland, fate in survey(plain, fish).fates {
    found: (Int?, Int?) = match fate {
      :unreached => (none, none)
      :stranded(way_in) => (way_in.week, none)
      :useful(way_in, way_home) => (way_in.week, way_home.week)
    }

    expect found == first_weeks(plain, fish, wetland)
  }
}
