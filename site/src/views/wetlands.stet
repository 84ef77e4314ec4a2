// A table with a row for each wetland, which shows its year and the reason for its fate.
import fields
import extra/data_table { Query, column }
import ../rules/calendar {
  Span, Week, first_date, months, running_from, spans_where, week_of_year, whole_year,
}
import ../rules/fates { Fate, Survey }
import ../rules/fish { Fish }
import ../rules/floodplain { Floodplain, Hectares, Id }
import ../rules/reasons { explain, open_to_river }
import ../rules/story { stage_of }
import ../rules/words { Outcome, hectares, outcome_of }
import ../viewing
import ./paging { on_one_page }
import ./year { Band, MonthNames }

data Row { id: Id, name: Text, area: Hectares, outcome: Outcome, weeks: Text, reason: Text }
Row is fields.Fields

fn row_for(plain: Floodplain, fish: Fish, found: Survey, id: Id) -> Row {
  (water, fate) = (plain.waters[id], found.fates[id])
  reason = explain(plain, fish, found, id)
  Row {
    id,
    name: water.name,
    area: water.area(),
    outcome: outcome_of(fate),
    weeks: weeks_of(fate),
    reason,
  }
}

fn weeks_of(fate: Fate) -> Text {
  arrival = "In week {week_of_year(fate.way_in()?.week else return "")}"
  if fate is :useful(_, way_home) {
    "{arrival}, home week {week_of_year(way_home.week)}"
  } else {
    arrival
  }
}

pub view Wetlands(plain: Floodplain, fish: Fish, found: Survey) {
  var query = Query {}

  live rows = found.fates.keys().map(id => row_for(plain, fish, found, id))
  live open_weeks = List.filled_by(52, i => open_to_river(plain, i + 1))
  live columns = [
    column("name", "Wetland"),
    column("area", "Area"),
    column("outcome", "Outcome"),
    column("year", "Year", cell_class: "year-cell", has_data: false),
    column("reason", "Why", sortable: false, cell_class: "wrap"),
  ]

  live one_page = on_one_page(@rows.size, @query)
  live table =
    data_table.table(@rows, row => "{row.id}", @columns, @one_page, on.query: @query = value)

  <section class="panel report wetlands">
    <header><h2>"{fish.name}, wetland by wetland"</h2><Key/></header>
    <data_table.Table
      table={@table}
      label="Wetlands"
      empty="Draw a wetland on the map to see its year."
    >
      view cell(row, field) {
        match field {
          "name" => <strong>{row.name}</strong>
          "area" => <span class="hectares">{hectares(row.area)}</span>
          "outcome" => <div class="outcome" data-outcome={row.outcome.name}>
            <b>{row.outcome.label}</b><small>{row.weeks}</small>
          </div>
          "year" => <WetlandYear
            fish={fish}
            found={found}
            id={row.id}
            open={spans_where(week => @open_weeks[week - 1].has(row.id))}
          />
          else => <span class="reason">{row.reason}</span>
        }
      }
    </data_table.Table>
  </section>
}

table Mark | label: Str           | kind: Literal {
  open     | "Open to the river"  | "open"
  spawning | "Adults arrive"      | "spawning"
  growing  | "Young grow"         | "growing"
  waiting  | "Young wait"         | "returning"
  home     | "Young get home"     | "home"
  stranded | "Young are stranded" | "stranded"
}

// Getting home is marked only in the week that it happens.
fn mark_for(fish: Fish, found: Survey, id: Id, week: Week) -> Mark? {
  fate = try found.fates.get(id)
  now = running_from(fish.spawning.first, week)
  match stage_of(fish, id, fate, now) {
    :empty => none
    :spawning => :spawning
    :growing => :growing
    :waiting(_) => :waiting
    :stranded => :stranded
    :home => if fate is :useful(_, way_home) and way_home.week == now { :home } else { none }
  }
}

view WetlandYear(fish: Fish, found: Survey, id: Id, open: List<Span>) {
  // The fish's year begins with its spawning run, so the weeks to the left of that come after it.
  live marked = spans_where(week => mark_for(fish, found, id, week) is not none)
  live runs_past_new_year = @marked.any(span => span.first < fish.spawning.first)

  <div class="wetland-year" data-wetland={id} aria-hidden="true">
    if @runs_past_new_year {
      <small class="next-year">
        "Before {first_date(fish.spawning.first)}: the following year"
      </small>
    }
    <div class="track">
      for span in open key span.first { <Band weeks={span} kind="open"/> }
      <div class="brood-track">
        for mark in Mark.all {
          for span in spans_where(week => mark_for(fish, found, id, week) == mark) key span.first {
            <Band weeks={span} kind={mark.kind}/>
          }
        }
      </div>
      <Band weeks={Span { first: viewing.week, last: viewing.week }} kind="now"/>
    </div>
    <MonthNames calendar={months}/>
  </div>
}

view Key() {
  <ul class="key">
    for mark in Mark.all {
      <li><span class="swatch"><Band weeks={whole_year} kind={mark.kind}/></span>{mark.label}</li>
    }
  </ul>
}
