// What the fish can do if one channel is dug out.
import ../calendar { Week }
import ../fates { total_useful }
import ../fish { Fish }
import ../floodplain { Floodplain, Hectares, Id, Level, lets_fish_through }
import ../proposals { Proposal, is_after }
import ./likeness { have_the_same_outcomes, keeps_every_wetland }

// A proof can't tell that carry_out returns for a level that was never tried, so it uses this.
fn dug_to(plain: Floodplain, channel: Id, level: Level) -> Floodplain {
  var dug = plain
  if edit dug.channels.get(channel) is some(bed) { bed.passable_at = min(level, bed.passable_at) }

  dug
}

// The area that the fish could use if the channel were dug to this level.
pub spec fn useful_at(plain: Floodplain, channel: Id, level: Level, fish: Fish) -> Hectares {
  opaque
  total_useful(dug_to(plain, channel, level), fish)
}

// `useful_at` is the area that a survey would find once the channel had been dug.
pub proof fn is_as_dug(plain: Floodplain, channel: Id, level: Level, dug: Floodplain, fish: Fish) {
  require plain.channels.has(channel)
  require is_after(plain, [Proposal { channel, work: :dig(level) }], dug)
  claim useful_at(plain, channel, level, fish) == total_useful(dug, fish)

  prove every id, _ in plain.channels {
    dug.channels[id].passable_at == dug_to(plain, channel, level).channels[id].passable_at
  }

  prove every id, before in plain.channels {
    every week: Week {
      dug.channels[id].is_gate_open(week) == before.is_gate_open(week)
    }
  }

  prove every id, _ in plain.channels {
    every week: Week {
      lets_fish_through(dug.channels[id], plain.levels, week)
        == lets_fish_through(dug_to(plain, channel, level).channels[id], plain.levels, week)
    }
  }

  have_the_same_outcomes(dug_to(plain, channel, level), dug, fish)
}

// Digging only makes a difference in the weeks when the river is too low for the channel.
pub proof fn gains_no_more(plain: Floodplain, channel: Id, level: Level, other: Level, fish: Fish) {
  require plain.channels.has(channel)

  spec too_low = plain.levels.filter(river => river < plain.channels[channel].passable_at)
  claim if too_low.all(river => river < level or river >= other) {
    useful_at(plain, channel, level, fish) <= useful_at(plain, channel, other, fish)
  }

  claim total_useful(plain, fish) <= useful_at(plain, channel, level, fish)
  claim if too_low.all(river => river < level) {
    useful_at(plain, channel, level, fish) == total_useful(plain, fish)
  }

  dug = dug_to(plain, channel, level)
  keeps_every_wetland(plain, dug, fish)
  if too_low.all(river => river < level) { keeps_every_wetland(dug, plain, fish) }
  if too_low.all(river => river < level or river >= other) {
    keeps_every_wetland(dug, dug_to(plain, channel, other), fish)
  }
}
