// Fields for choosing weeks.
import icons { Icon }
import ../rules/calendar { Span, first_date, last_date, weeks_in_year }
import ../viewing

// Each week is offered with the date of its first day, or of its last if it ends a span.
pub view WeekField(ends_span: Bool = false, ...select) {
  <select ...>
    for week in 1..=weeks_in_year {
      date = if ends_span { last_date(week) } else { first_date(week) }
      <option value={week}>"Wk {week} · {date}"</option>
    }
  </select>
}

pub view SpanField(label: Str, span: Span, on.change: Span) {
  <div class="span-field">
    <WeekField
      aria-label="{label}, from"
      value={span.first}
      on.change={on.change(Span { ..span, first: value })}
    />
    "to"
    <WeekField
      ends_span={true}
      aria-label="{label}, to"
      value={span.last}
      on.change={on.change(Span { ..span, last: value })}
    />
  </div>
}

// A new period begins as just the week that's on show.
pub view PeriodsField(label: Str, spans: List<Span>, on.change: List<Span>) {
  <div class="periods">
    for i, span in spans key i {
      <div class="period">
        <SpanField
          label="{label} {i + 1}"
          span={span}
          on.change={on.change(spans[..i] + [value] + spans[i + 1..])}
        />
        <button
          class="icon ghost small"
          aria-label="Remove {label} {i + 1}"
          on.click={on.change(spans[..i] + spans[i + 1..])}
        >
          <Icon name={icons.x}/>
        </button>
      </div>
    }
    <button
      class="link"
      on.click={on.change(spans + [Span { first: viewing.week, last: viewing.week }])}
    >
      "Add open weeks"
    </button>
  </div>
}
