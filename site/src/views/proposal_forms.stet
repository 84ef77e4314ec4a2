// The controls that make a proposal, or change one.
import icons { Icon }
import ../document
import ../editing
import ../rules/calendar { Span }
import ../rules/floodplain { Channel, Id, Level }
import ../rules/proposals { Proposal }
import ../viewing
import ./number_fields { NumberField }
import ./week_fields { PeriodsField }

pub view NewProposal() {
  var chosen: Id? = none

  live channels = viewing.today.channels
  live id: Id? = if @chosen is some(id) and @channels.has(id) {
    id
  } else {
    @channels.keys().first()
  }

  if @id is some(id) and @channels.get(id) is some(channel) {
    <label>
      "Make a proposal for"
      <select value={id} on.change={@chosen = value}>
        for each, option in @channels key each { <option value={each}>{option.name}</option> }
      </select>
    </label>
    <ProposeButtons id={id} channel={channel}/>
  } else {
    <p class="muted">"Draw a channel first, and then you can propose to dig it out."</p>
  }
}

// A proposal begins as a metre of digging, or as opening the gate in the week that's on show.
pub view ProposeButtons(id: Id, channel: Channel) {
  live deeper = Level.of(channel.passable_at - 1) else channel.passable_at
  live this_week = Span { first: viewing.week, last: viewing.week }

  <div class="row">
    <button on.click={editing.propose(Proposal { channel: id, work: :dig(@deeper) })}>
      <Icon name={icons.shovel}/>"Propose digging"
    </button>
    if channel.gate.is_working() {
      <button on.click={editing.propose(Proposal { channel: id, work: :open_gate([@this_week]) })}>
        <Icon name={icons.door_open}/>"Propose opening"
      </button>
    }
  </div>
}

pub view ProposalForm(id: Id, proposal: Proposal) {
  fn save(changed: Proposal) { document.put_proposal(id, changed) }

  match proposal.work {
    :dig(level) => <NumberField
      of={:dug_level}
      autofocus
      value={level}
      on.change={save(Proposal { ..proposal, work: :dig(value) })}
    />
    :open_gate(weeks) => <PeriodsField
      label="Extra opening"
      spans={weeks}
      on.change={save(Proposal { ..proposal, work: :open_gate(value) })}
    />
  }
  <NumberField
    of={:cost}
    value={proposal.cost}
    on.change={save(Proposal { ..proposal, cost: value })}
  />
  <label>
    <input
      type="checkbox"
      checked={proposal.is_promised}
      on.change={save(Proposal { ..proposal, is_promised: checked })}
    />
    "Promised"
  </label>
  <div class="row">
    <button class="small" on.click={editing.edit_proposal(none)}>"Done"</button>
    <button class="ghost small danger end" on.click={editing.remove_proposal(id)}>
      <Icon name={icons.trash_2}/>"Remove"
    </button>
  </div>
}
