// The two floodplains that the page works from. proofs/showing has why they agree.
import ./floodplain { Floodplain }
import ./proposals { Proposal, carry_out }
import ./years { Year, in_year }

part proofs/showing

// The map, the areas, the table of wetlands and the ideas are all about this floodplain.
pub fn as_shown(today: Floodplain, year: Year, ticked: [Proposal]) -> Floodplain {
  claim terminates
  claim never panics

  carry_out(in_year(today, year), ticked)
}

// Gains are measured against this. It has no labels, so that moving or renaming something doesn't
// make the page work out every gain again.
pub fn baseline_for(today: Floodplain, year: Year) -> Floodplain {
  claim terminates
  claim never panics

  in_year(today.unlabelled(), year)
}
