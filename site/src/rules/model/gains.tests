// Compares the gains and the ideas with the slow model.
import ../calendar { Week }
import ../floodplain { Id }
import ../ideas { ideas_for }
import ../proposals { gain }
import ./draws { Drawn, draw_floodplain, draw_proposals, draw_small_floodplain }
import ./slow { best_digging, best_weeks, gain_from, is_within, useful_with }

// Only about one draw in fourteen makes a trap, so each run has several.
test "a gain agrees with the model" (seed: u64) {
  for offset in 0..5 {
    drawn = draw_floodplain(seed +% u64(offset))
    proposals = draw_proposals(seed +% u64(offset), drawn)
    expect gain(drawn.plain, proposals, drawn.fish) == gain_from(drawn.plain, proposals, drawn.fish)
  }
}

test "an idea for digging is the best of every level" (seed: u64) {
  drawn = draw_floodplain(seed)
  for id in drawn.plain.channels.keys() {
    offered = ideas_for(drawn.plain, id, drawn.fish).filter(idea => idea.proposal.work is :dig(_))
    expect offered.size <= 1 and offered.first() == best_digging(drawn.plain, id, drawn.fish)
  }
}

fn check_gates(drawn: Drawn) {
  Drawn { plain, floods, fish } = drawn
  for id in plain.channels.keys() {
    var offered = List<Week>()
    for idea in ideas_for(plain, id, fish) {
      :open_gate(spans) = idea.proposal.work else continue
      for week in 1..=52 {
        if spans.any(span => is_within(span, week)) { offered.push(week) }
      }

      expect idea.gained.area
        == useful_with(plain, id, floods, fish) - useful_with(plain, id, [], fish)
    }

    expect offered == best_weeks(plain, id, floods, fish).sorted()
  }
}

// Few years offer a choice between one week and two, so each run draws many.
test "a gate's idea is the best of every choice of weeks" (seed: u64) {
  for offset in 0..20 { check_gates(draw_small_floodplain(seed +% u64(offset))) }
}

test "a gate's idea is the best among several rivers and junctions too" (seed: u64) {
  check_gates(draw_floodplain(seed))
}

// The comparisons would say little if these were rare.
test "gains, traps and ideas for digging turn up in the drawn floodplains" {
  var gains = 0, traps = 0, digs = 0
  for seed in 0..100 {
    drawn = draw_floodplain(u64(seed))
    gained = gain_from(drawn.plain, draw_proposals(u64(seed), drawn), drawn.fish)
    if gained.area > 0 { gains += 1 }
    if gained.trap_area > 0 { traps += 1 }
    if drawn.plain.channels.any((id, _) => best_digging(drawn.plain, id, drawn.fish) is not none) {
      digs += 1
    }
  }

  expect gains >= 10 and traps >= 5 and digs >= 30
}

// One week gains all that the gate can, and so do two weeks that both come before it.
fn has_one_week_or_two(drawn: Drawn, id: Id) -> Bool {
  Drawn { plain, floods, fish } = drawn
  [week] = best_weeks(plain, id, floods, fish) else return false
  earlier = floods[..floods.find(week) else panic("the best week is a flood")]
  useful_with(plain, id, earlier, fish) == useful_with(plain, id, [week], fish)
}

// At this rate, the hundreds that are compared with the model have several such gates.
test "the small floodplains' gates often offer a choice between one week and two" {
  all = List.filled_by(2000, seed => draw_small_floodplain(u64(seed)))
  expect all.count(drawn => drawn.plain.channels.any((id, _) => has_one_week_or_two(drawn, id)))
    >= 40
}
