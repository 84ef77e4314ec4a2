// What's selected on the map, and what's open in the side panel.
import ./document
import ./rules/floodplain { Id }
import ./rules/plan { unused_id }
import ./rules/proposals { Proposal }

pub type Thing = water(Id) | channel(Id)

pub table Panel | label: Str {
  proposals     | "Proposals"
  map           | "Map"
  fish          | "Fish"
  levels        | "Levels"
}

pub var panel = Panel.proposals

pub var open_proposal: Id? = none

var picked: Thing? = none

// What was picked may have gone since, by Undo or in another tab.
pub live selection: Thing? = if @picked is some(thing) and is_on_map(thing) { thing } else { none }

fn is_on_map(thing: Thing) -> Bool {
  match thing {
    :water(id) => document.plan.plain.waters.has(id)
    :channel(id) => document.plan.plain.channels.has(id)
  }
}

pub fn open_panel(chosen: Panel) { @panel = chosen }

pub fn select(thing: Thing) {
  @picked = thing
  @panel = :map
}

pub fn deselect() { @picked = none }

pub fn remove_selection() {
  match @selection else return {
    :water(id) => document.remove_water(id)
    :channel(id) => document.remove_channel(id)
  }

  deselect()
}

pub fn edit_proposal(id: Id?) { @open_proposal = id }

pub fn remove_proposal(id: Id) {
  document.remove_proposal(id)
  @open_proposal = none
}

// Adds a proposal, unless it's there already, and ticks it so that its effect shows at once.
pub fn tick_new(proposal: Proposal) -> Id {
  all = copy document.plan.proposals
  same = all.keys()
    .first_where(id => (all[id].channel, all[id].work) == (proposal.channel, proposal.work))
  id = same else unused_id(all)
  document.put_proposal(id, Proposal { ..(all.get(id) else proposal), is_ticked: true })
  id
}

pub fn propose(proposal: Proposal) {
  id = tick_new(proposal)
  (@open_proposal, @panel) = (id, :proposals)
  Window.scroll_into_view("proposal-{id}")
}
