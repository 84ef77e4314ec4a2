// Why a proposal never costs the fish a wetland, and why a gain's areas add up.
part of proposals

import ../fates { stranded_area, useful_area }
import ../floodplain { Water }
import ./likeness { keeps_every_wetland }

// No digging and no opening of gates ever costs the fish a wetland that they could use before.
// README.md relies on this, under "Proposals".
pub proof fn nothing_is_lost(plain: Floodplain, proposals: [Proposal], fish: Fish, wetland: Id) {
  claim if can_be_used(plain, fish, wetland) {
    can_be_used(carry_out(plain, proposals), fish, wetland)
  }

  keeps_every_wetland(plain, carry_out(plain, proposals), fish)
}

proof fn areas_add_up(
  waters: [MapEntry<Id, Water>],
  plain: Floodplain,
  after: Floodplain,
  fish: Fish,
  won: [Id],
) {
  require every entry in waters {
    (if won.has(entry.key) { entry.value.area() } else { 0 })
      == useful_area(after, fish, entry.key, entry.value)
        - useful_area(plain, fish, entry.key, entry.value)
  }

  claim waters.sum(entry => if won.has(entry.key) { entry.value.area() } else { 0 })
    == waters.sum(entry => useful_area(after, fish, entry.key, entry.value))
      - waters.sum(entry => useful_area(plain, fish, entry.key, entry.value))

  if not waters.is_empty() {
    areas_add_up(waters[..waters.size - 1], plain, after, fish, won)
  }
}

proof fn traps_add_up(
  waters: [MapEntry<Id, Water>],
  plain: Floodplain,
  after: Floodplain,
  fish: Fish,
  traps: [Id],
) {
  require every entry in waters {
    (if traps.has(entry.key) { entry.value.area() } else { 0 })
      >= stranded_area(after, fish, entry.key, entry.value)
        - stranded_area(plain, fish, entry.key, entry.value)
  }

  claim waters.sum(entry => if traps.has(entry.key) { entry.value.area() } else { 0 })
    >= waters.sum(entry => stranded_area(after, fish, entry.key, entry.value))
      - waters.sum(entry => stranded_area(plain, fish, entry.key, entry.value))

  if not waters.is_empty() {
    traps_add_up(waters[..waters.size - 1], plain, after, fish, traps)
  }
}
