// A table of what each proposal gains for each fish.
import fields
import extra/data_table { column }
import ../document
import ../rules/floodplain { Id }
import ../rules/proposals { Proposal, gain }
import ../rules/words { hectares, title_of }
import ../viewing
import ./gains { GainFigure }
import ./paging { on_one_page }
import ./promise_mark { PromiseMark }

// The row for the ticked proposals together has no id.
data Row { id: Id?, title: Text }
Row is fields.Fields

fn all_rows() -> List<Row> {
  plan = document.plan
  each =
    plan.proposals.keys().map(id => Row { id, title: title_of(plan.plain, plan.proposals[id]) })
  ticked = plan.ticked().size
  if ticked < 2 {
    each
  } else {
    each + [Row { id: none, title: "The {ticked} ticked ones together" }]
  }
}

fn proposals_in(row: Row) -> List<Proposal> {
  id = row.id else return document.plan.ticked()
  if document.plan.proposals.get(id) is some(proposal) { [proposal] } else { [] }
}

pub view Comparison() {
  live columns = [column("title", "Proposal", sortable: false, cell_class: "wrap")]
    + document.plan.fish.map((id, fish) => column("{id}", fish.name, has_data: false))
  live rows = all_rows()
  live table = data_table.table(
    @rows,
    row => row.id.map(id => "{id}") else "together",
    @columns,
    on_one_page(@rows.size),
  )

  <section class="panel report comparison">
    <header>
      <h2>"What each proposal gains"</h2>
      <small class="muted">
        "Wetland that becomes useful, in {viewing.year.phrase}. The same wetland may serve several fish, so don't add up a row."
      </small>
    </header>
    <data_table.Table table={@table} label="Proposals compared" empty="There are no proposals yet.">
      view cell(row, field) {
        if field.to_int() is some(fish_id) {
          <GainCell proposals={proposals_in(row)} fish_id={fish_id}/>
        } else {
          <span class="title" class.total={row.id is none}>{row.title}</span>
          if row.id is not none and proposals_in(row).any(proposal => proposal.is_ticked) {
            " " <span class="badge primary">"Ticked"</span>
          }
          if row.id is some(id) and document.plan.proposals.get(id) is some(proposal) {
            <PromiseMark proposal={proposal}/>
          }
        }
      }
    </data_table.Table>
  </section>
}

view GainCell(proposals: List<Proposal>, fish_id: Id) {
  live gained = document.plan.fish.get(fish_id).map(fish => gain(viewing.baseline, proposals, fish))
  live whole = max(viewing.baseline.wetland_area().units, 1)

  if @gained is some(gained) {
    <div class="gain-cell">
      <span class="fish-name">{document.plan.fish.get(fish_id)?.name else ""}</span>
      <GainFigure gained={gained} stranded="{hectares(gained.trap_area)} more">
        <span class="bar" aria-hidden="true">
          <span
            data-outcome="useful"
            style.width="{100.0 * F64(gained.area.units) / F64(@whole)}%"
          ></span>
          <span
            data-outcome="stranded"
            style.width="{100.0 * F64(gained.trap_area.units) / F64(@whole)}%"
          ></span>
        </span>
      </GainFigure>
    </div>
  }
}
