// The best choice for the budget, and what it would do for every fish in every kind of year.
import fields
import extra/data_table { column }
import ../choosing
import ../document
import ../rules/choice { Choice, Weighed }
import ../rules/floodplain { Id }
import ../rules/proposals { Gain, Proposal, total_cost }
import ../rules/question { Question }
import ../rules/words { hectares, taka, title_of, titles_of, traps_named }
import ../rules/years { Year }
import ../viewing
import ./gains { GainFigure, GainLine }
import ./paging { on_one_page }
import ./promise_mark { PromiseMark }

pub view BestChoice() {
  if choosing.search is some(search) and search.choice is some(choice) {
    <Answer question={search.question} choice={choice}/>
  }
}

view Answer(question: Question, choice: Choice) {
  live left_out = document.plan.proposals.values().filter(proposal => proposal.cost is none)

  <section id="best-choice" class="panel report best-choice">
    <header>
      <h2>
        if choice.best is none { "No choice" } else { "The best choice" }
        " for {taka(question.budget)}"
      </h2>
      <small class="muted">
        "For {question.fish.name}, in {question.year.phrase}"
        if question.forbids_traps {
          ", stranding no more young of any fish in that year."
        } else {
          "."
        }
      </small>
    </header>
    match choice.best {
      none => <NoChoice question={question}/>
      some(best) if best.ids.is_empty() => <p class="nothing">
        "No set of costed proposals within the budget gains anything"
        if question.forbids_traps { " without stranding more young" }
        ", so nothing is chosen."
      </p>
      some(best) => <Chosen question={question} best={best}/>
    }
    <p class="more-money">{more_money(choice)}</p>
    if not @left_out.is_empty() {
      <p class="left-out">"Left out for having no cost: {titles_of(viewing.today, @left_out)}."</p>
    }
    if choice.best is some(best) and not best.ids.is_empty() {
      <EveryYear question={question} ids={best.ids}/>
    }
  </section>
}

fn more_money(choice: Choice) -> Text {
  match (choice.best, choice.next) {
    (some(_), some(next)) => "The smallest budget that gains more is {taka(next.cost)}, which would gain {hectares(next.area)}."
    (some(_), none) => "More money gains nothing."
    (none, some(next)) => "The smallest budget that allows a choice is {taka(next.cost)}, which would gain {hectares(next.area)}."
    (none, none) => "More money wouldn't allow a choice."
  }
}

view ProposalLines(proposals: List<Proposal>) {
  <ul class="chosen">
    for i, proposal in proposals key i {
      <li>
        <strong>{title_of(viewing.today, proposal)}</strong>
        if proposal.cost is some(cost) { ", {taka(cost)}" }
        <PromiseMark proposal={proposal}/>
      </li>
    }
  </ul>
}

// Says what keeps the promises from being kept: the budget, the box, or both.
view NoChoice(question: Question) {
  live promised = question.proposals_in(question.promised())
  live cost = total_cost(@promised)

  <p class="nothing">
    if @cost > question.budget {
      "The promised work costs {taka(@cost)}, which is {taka(@cost - question.budget)} more than the budget"
    } else {
      "No set within the budget keeps every promise without stranding more young"
    }
    ", so nothing is chosen."
  </p>
  <ProposalLines proposals={@promised}/>
  if question.forbids_traps {
    for i, fish in question.all_fish key i {
      gained = question.gain_of(question.promised(), fish, question.year)
      if gained.traps.is_empty() { continue }
      <p class="trap">
        "By itself, the promised work would strand young {fish.name} in {traps_named(viewing.today, gained)}."
      </p>
    }
  }
}

view Chosen(question: Question, best: Weighed) {
  live is_ticked =
    document.plan.proposals.all((id, proposal) => proposal.is_ticked == best.ids.has(id))

  <ProposalLines proposals={question.proposals_in(best.ids)}/>
  <p class="spent">
    "Total: " <b>{taka(best.cost)}</b> ", with {taka(question.budget - best.cost)} left."
  </p>
  <GainLine
    label="Gain"
    gained={question.gain_of(best.ids, question.fish, question.year)}
    plain={viewing.today}
  />
  if best.area == 0 {
    <p class="nothing">
      "This choice gains nothing for {question.fish.name}. "
      if best.ids == question.promised() {
        "It's just the promised work."
      } else {
        "What isn't promised is there to keep the promised work from stranding young."
      }
    </p>
  }
  <div class="row ticking">
    <button class="primary" on.click={document.tick_only(best.ids)}>"Tick these"</button>
    <small class="muted" role="status">
      if @is_ticked { "Just these are ticked." }
    </small>
  </div>
}

data Row { at: Int, name: Text }
Row is fields.Fields

// There may be any number of fish, so they're the rows, and five columns always fit on paper.
view EveryYear(question: Question, ids: List<Id>) {
  live rows =
    List.filled_by(question.all_fish.size, at => Row { at, name: question.all_fish[at].name })
  live columns = [column("name", "Fish", sortable: false, cell_class: "wrap")]
    + Year.all.map(year => column(year.name, year.label, cell_class: "wrap", has_data: false))
  live table = data_table.table(@rows, row => "{row.at}", @columns, on_one_page(@rows.size))

  <h3>"What this set gains for each fish, in each kind of year"</h3>
  <data_table.Table table={@table} label="The choice in each kind of year">
    view cell(row, field) {
      fish = question.all_fish.get(row.at) else return
      if Year.from_name(field) is some(year) {
        <YearCell gained={question.gain_of(ids, fish, year)}/>
      } else {
        <strong>{row.name}</strong>
      }
    }
  </data_table.Table>
}

view YearCell(gained: Gain) {
  <div class="year-gain">
    <GainFigure gained={gained} stranded={traps_named(viewing.today, gained)}/>
  </div>
}
