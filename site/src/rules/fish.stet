// A kind of fish, and the two journeys of its year.
import json { Json }
import ./calendar { RunningWeek, Span, weeks_in_year }
import ./floodplain { Floodplain, Id, Name }
import ./routes { Trip }

// The young can't leave in the week that their parents came, so it takes at least a week.
pub type GrowingWeeks = Int where 1 <= it < weeks_in_year, "Give from 1 to 51 weeks."

pub data Fish is Json { name: Name, spawning: Span, growing_weeks: GrowingWeeks, returning: Span }

// A fish's year is the 52 weeks from the start of its spawning season.
pub fn Fish.last_week(self) -> RunningWeek { @spawning.first + weeks_in_year - 1 }

// The adults set out from every river.
pub fn Fish.trip_in(self, plain: Floodplain) -> Trip {
  Trip { starts: plain.rivers(), first: @spawning.first, last: @last_week(), season: @spawning }
}

// The young set out from where they hatched, once they've grown. It's none if that's after the
// fish's year has ended.
pub fn Fish.trip_home(self, wetland: Id, spawned: RunningWeek) -> Trip? {
  ready = spawned + @growing_weeks
  if ready > @last_week() { return none }
  Trip { starts: [wetland], first: ready, last: @last_week(), season: @returning }
}
