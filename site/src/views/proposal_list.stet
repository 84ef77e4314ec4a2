// The proposals, each with what it would gain for the fish that's on show.
import icons { Icon }
import ../document
import ../editing
import ../rules/fish { Fish }
import ../rules/floodplain { Id }
import ../rules/proposals { Proposal, carry_out, gain, total_cost }
import ../rules/words { taka, title_of, work_detail }
import ../viewing
import ./budget { BudgetFields, ChoiceButton, ChoiceStatus }
import ./gains { GainLine }
import ./idea_list { IdeaButton, IdeaList }
import ./promise_mark { PromiseMark }
import ./proposal_forms { NewProposal, ProposalForm }

pub view ProposalList() {
  <BudgetFields/>
  <Searches/>
  <TickedCost/>
  <ul class="cards">
    for id, proposal in document.plan.proposals key id {
      <ProposalCard id={id} proposal={proposal}/>
    }
  </ul>
  <NewProposal/>
}

// These come before the proposals, so that they're in view however many of those there are.
view Searches() {
  var shows_ideas = false

  if viewing.fish is some(fish) {
    <div class="searches"><ChoiceButton/><IdeaButton fish={fish} is_open={edit @shows_ideas}/></div>
    <ChoiceStatus/>
    if @shows_ideas { <IdeaList plain={viewing.plain} fish={fish}/> }
  }
}

view TickedCost() {
  live ticked = document.plan.ticked()
  live blanks = @ticked.count(proposal => proposal.cost is none)

  if @ticked.is_empty() {
    <p class="muted">"Tick proposals to try them. Some only pay off together."</p>
  } else {
    <p class="ticked-cost">
      "Ticked: " <b>{taka(total_cost(@ticked))}</b> " in all"
      if @blanks > 0 { ", and {@blanks} with no cost." } else { "." }
    </p>
  }
}

view ProposalCard(id: Id, proposal: Proposal) {
  live title = title_of(viewing.today, proposal)
  live is_open = editing.open_proposal == id

  fn save(changed: Proposal) { document.put_proposal(id, changed) }

  <li id="proposal-{id}" class="proposal" class.ticked={proposal.is_ticked}>
    <div class="heading">
      <label>
        <input
          type="checkbox"
          checked={proposal.is_ticked}
          on.change={save(Proposal { ..proposal, is_ticked: checked })}
        />
        <span>{@title}</span>
      </label>
      <button
        class="icon ghost small"
        aria-label="Change: {@title}"
        aria-expanded={@is_open}
        on.click={editing.edit_proposal(if @is_open { none } else { id })}
      >
        <Icon name={icons.pencil}/>
      </button>
    </div>
    <small class="detail">{work_detail(viewing.today, proposal)}</small>
    <p class="cost" class.muted={proposal.cost is none}>
      if proposal.cost is some(cost) { "Cost: {taka(cost)}" } else { "Cost: not given" }
      <PromiseMark proposal={proposal}/>
    </p>
    if viewing.fish is some(fish) { <Gains id={id} proposal={proposal} fish={fish}/> }
    if @is_open {
      <div class="form"><ProposalForm id={id} proposal={proposal}/></div>
    }
  </li>
}

view Gains(id: Id, proposal: Proposal, fish: Fish) {
  live others = document.plan.ticked(except: id)
  live alone = gain(viewing.baseline, [proposal], fish)
  live added = gain(carry_out(viewing.baseline, @others), [proposal], fish)

  <GainLine label="Alone" gained={@alone} plain={viewing.today}/>
  if @added != @alone {
    <GainLine label="With the others ticked" gained={@added} plain={viewing.today}/>
  }
}
