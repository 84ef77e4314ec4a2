// What's selected on the map, and which side panel is open.
import ./document
import ./rules/floodplain { Id }

pub type Thing = water(Id) | channel(Id)

pub table Panel | label: Str {
  proposals     | "Proposals"
  map           | "Map"
}

pub var panel = Panel.proposals

var picked: Thing? = none

// What was picked may have gone since, by Undo or in another tab.
pub live selection: Thing? = if @picked is some(thing) and is_on_map(thing) { thing } else { none }

fn is_on_map(thing: Thing) -> Bool {
  match thing {
    :water(id) => document.plan.plain.waters.has(id)
    :channel(id) => document.plan.plain.channels.has(id)
  }
}

pub fn open_panel(chosen: Panel) { @panel = chosen }

pub fn select(thing: Thing) {
  @picked = thing
  @panel = :map
}

pub fn deselect() { @picked = none }

pub fn remove_selection() {
  match @selection else return {
    :water(id) => document.remove_water(id)
    :channel(id) => document.remove_channel(id)
  }

  deselect()
}
