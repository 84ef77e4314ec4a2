// The choice of fish, and how much of the wetland it can use.
import ../document
import ../rules/fates { Survey }
import ../rules/floodplain { Hectares }
import ../rules/proposals { gain }
import ../rules/words { Outcome, hectares }
import ../rules/years { Year }
import ../viewing
import ./gains { GainLine }

pub view Summary() {
  <section class="summary" aria-label="Summary">
    <div class="choices">
      <div class="fish-choice" role="group" aria-label="Fish to follow">
        for id, fish in document.plan.fish key id {
          <button aria-pressed={viewing.fish_id == id} on.click={viewing.choose_fish(id)}>
            {fish.name}
          </button>
        }
      </div>
      <select
        aria-label="Kind of year"
        class.unusual={viewing.year != :typical}
        value={viewing.year}
        on.change={viewing.choose_year(value)}
      >
        for year in Year.all { <option value={year.name}>{year.label}</option> }
      </select>
    </div>
    if viewing.found is some(found) {
      <Areas found={found}/>
      <Together/>
    } else {
      <p class="muted">"Add a fish to see where it can go."</p>
    }
  </section>
}

view Together() {
  live ticked = document.plan.ticked()

  <div class="together" role="status">
    if viewing.fish is some(fish) and not @ticked.is_empty() {
      <GainLine
        label={@ticked.size.with_noun("proposal ticked", "proposals ticked")}
        gained={gain(viewing.baseline, @ticked, fish)}
        plain={viewing.today}
      />
    } else {
      <p class="muted">
        "These are today's channels and gates, in {viewing.year.phrase}. No proposal is ticked."
      </p>
    }
  </div>
}

fn area_with(found: Survey, outcome: Outcome) -> Hectares {
  match outcome {
    :useful => found.useful
    :stranded => found.stranded
    :unreached => found.unreached
  }
}

table meaning(outcome: Outcome) -> Str {
  :useful    => "In, and home again"
  :stranded  => "In, but no way home"
  :unreached => "No way in to spawn"
}

view Areas(found: Survey) {
  live is_long =
    Outcome.all.any(outcome => hectares(area_with(found, outcome)).size > "9,999 ha".size)

  <div class="shares" aria-hidden="true">
    for outcome in Outcome.all {
      <span data-outcome={outcome.name} style.flex-grow={area_with(found, outcome).units}></span>
    }
  </div>
  <dl class="areas" class.long={@is_long}>
    for outcome in Outcome.all {
      <div data-outcome={outcome.name}>
        <dt>{outcome.label}</dt>
        <dd class="area">{hectares(area_with(found, outcome))}</dd>
        <dd class="muted">{meaning(outcome)}</dd>
      </div>
    }
  </dl>
}
