// Compares the gains and the ideas with the slow model.
import random
import ../calendar { Week }
import ../fish { Fish }
import ../floodplain { Channel, Floodplain, Level }
import ../ideas { ideas_for }
import ../proposals { gain }
import ../sketches { canal, levels_with, sketch, sluice, weeks }
import ./draws { draw_floodplain, draw_proposals }
import ./slow { best_digging, best_weeks, gain_from, is_within, useful_with }

// Only about one draw in fourteen makes a trap, so each run has several.
test "a gain agrees with the model" (seed: u64) {
  for offset in 0..5 {
    drawn = draw_floodplain(seed +% u64(offset))
    proposals = draw_proposals(seed +% u64(offset), drawn)
    expect gain(drawn.plain, proposals, drawn.fish) == gain_from(drawn.plain, proposals, drawn.fish)
  }
}

test "an idea for digging is the best of every level" (seed: u64) {
  drawn = draw_floodplain(seed)
  for id in drawn.plain.channels.keys() {
    offered = ideas_for(drawn.plain, id, drawn.fish).filter(idea => idea.proposal.work is :dig(_))
    expect offered.size <= 1 and offered.first() == best_digging(drawn.plain, id, drawn.fish)
  }
}

fn metres(height: Int) -> Level { Level.units(100 * height) }

// A year that has seven weeks of flood, among which the seasons begin and end. Weeks that are drawn
// from the whole year seldom leave a gate anything to gain.
fn draw_year(seed: u64) -> (Floodplain, List<Week>, Fish) {
  var rng = random.new(seed)
  (start, gap) = (rng.below(52), 1 + rng.below(8))
  floods: List<Week> = List.filled_by(7, i => (start + i * gap) % 52 + 1)
  levels = levels_with(floods.map(week => (weeks(week, week), metres(2 + rng.below(2)))))

  var channels = List<Channel>()
  for to in [1, 2, 3, 1 + rng.below(3)] {
    (from, level) = (rng.below(to), metres(2 + rng.below(2)))
    usual = floods.filter(_ => rng.below(4) == 0).map(week => weeks(week, week))
    channels.push(
      if rng.below(2) == 0 { canal(from, to, level) } else { sluice(to, from, level, usual) }
    )
  }

  fish = Fish {
    name: "Fish",
    spawning: weeks(floods[0], floods[rng.below(7)]),
    growing_weeks: gap * (1 + rng.below(3)),
    returning: weeks(floods[rng.below(7)], floods[6 - rng.below(3)]),
  }

  (sketch([1, 2, 4], channels, levels), floods, fish)
}

fn check_gates(plain: Floodplain, floods: [Week], fish: Fish) {
  for id in plain.channels.keys() {
    var offered = List<Week>()
    for idea in ideas_for(plain, id, fish) {
      :open_gate(spans) = idea.proposal.work else continue
      for week in 1..=52 {
        if spans.any(span => is_within(span, week)) { offered.push(week) }
      }

      expect idea.gained.area
        == useful_with(plain, id, floods, fish) - useful_with(plain, id, [], fish)
    }

    expect offered == best_weeks(plain, id, floods, fish).sorted()
  }
}

// Few years offer a choice between one week and two, so each run draws many.
test "a gate's idea is the best of every choice of weeks" (seed: u64) {
  for offset in 0..20 {
    (plain, floods, fish) = draw_year(seed +% u64(offset))
    check_gates(plain, floods, fish)
  }
}

test "a gate's idea is the best among several rivers and junctions too" (seed: u64) {
  drawn = draw_floodplain(seed)
  check_gates(drawn.plain, drawn.floods, drawn.fish)
}

test "gains, traps and ideas for digging turn up in them too" {
  var gains = 0, traps = 0, digs = 0
  for seed in 0..100 {
    drawn = draw_floodplain(u64(seed))
    gained = gain_from(drawn.plain, draw_proposals(u64(seed), drawn), drawn.fish)
    if gained.area > 0 { gains += 1 }
    if gained.trap_area > 0 { traps += 1 }
    if drawn.plain.channels.any((id, _) => best_digging(drawn.plain, id, drawn.fish) is not none) {
      digs += 1
    }
  }

  expect gains >= 10 and traps >= 5 and digs >= 30
}
