// Fields for choosing weeks.
import icons { Icon }
import ../rules/calendar { Span, first_date, last_date, weeks_in_year }
import ../viewing

pub view SpanField(label: Str, span: Span, on.change: Span) {
  <div class="span-field">
    <select
      aria-label="{label}, from"
      value={span.first}
      on.change={on.change(Span { ..span, first: value })}
    >
      for week in 1..=weeks_in_year {
        <option value={week}>"Wk {week} · {first_date(week)}"</option>
      }
    </select>
    "to"
    <select
      aria-label="{label}, to"
      value={span.last}
      on.change={on.change(Span { ..span, last: value })}
    >
      for week in 1..=weeks_in_year {
        <option value={week}>"Wk {week} · {last_date(week)}"</option>
      }
    </select>
  </div>
}

// A new period begins as just the week that's on show.
pub view PeriodsField(label: Str, spans: List<Span>, on.change: List<Span>) {
  <div class="periods">
    for i, span in spans key i {
      <div class="period">
        <SpanField
          label="{label} {i + 1}"
          span={span}
          on.change={on.change(spans[..i] + [value] + spans[i + 1..])}
        />
        <button
          class="icon ghost small"
          aria-label="Remove {label} {i + 1}"
          on.click={on.change(spans[..i] + spans[i + 1..])}
        >
          <Icon name={icons.x}/>
        </button>
      </div>
    }
    <button
      class="link"
      on.click={on.change(spans + [Span { first: viewing.week, last: viewing.week }])}
    >
      "Add open weeks"
    </button>
  </div>
}
