// The pieces that lay a year out from left to right.
import ../rules/calendar { Month, Span, Week, spans_where }
import ../rules/floodplain { Level, Levels }

pub fn percent_before(week: Week) -> F64 { F64(week - 1) * 100.0 / 52.0 }
pub fn percent_of(weeks: Int) -> F64 { F64(weeks) * 100.0 / 52.0 }

// The whole metres at the foot and the top of a chart.
pub data Scale { low: Int, high: Int }

pub fn scale_for(levels: Levels) -> Scale {
  units = levels.map(level => level.units)
  lowest = units.min() else panic("a year has 52 levels")
  highest = units.max() else panic("a year has 52 levels")
  Scale { low: lowest.floor_div(100) - 1, high: highest.floor_div(100) + 1 }
}

pub fn Scale.percent(self, level: Level) -> F64 {
  (F64(level.units - 100 * @low) / F64(@high - @low)).clamp(0.0, 100.0)
}

// The level that's this part of the way up, to the nearest 10 cm.
pub fn Scale.level_at(self, part: F64) -> Level {
  metres = F64(@low) + part.clamp(0.0, 1.0) * F64(@high - @low)
  Level.units(10 * (metres * 10.0).round().to_int_clamped(-1000, 10_000))
}

// A bar for each week's river level.
pub view LevelBars(levels: Levels, scale: Scale, current: Week? = none) {
  <div class="level-bars" aria-hidden="true">
    for i, level in levels key i {
      <span
        class.current={current == i + 1}
        style.height="{scale.percent(level).round_to(1)}%"
      ></span>
    }
    <small class="high">"{scale.high} m"</small>
    <small class="low">"{scale.low} m"</small>
  </div>
}

pub view MonthNames(calendar: [Month]) {
  <div class="month-names" aria-hidden="true">
    for i, month in calendar key i {
      start = max(month.first_day, 1)
      end = calendar.get(i + 1)?.first_day else 365
      <span style.flex-grow={end - start}>{month.name}</span>
    }
  </div>
}

// A band along a year. It's drawn in two pieces if it runs over New Year.
pub view Band(weeks: Span, kind: Literal, label: Str = "") {
  for piece in spans_where(week => weeks.has(week)) key piece.first {
    <span
      class="band"
      data-kind={kind}
      data-weeks="{piece.first}-{piece.last}"
      style.left="{percent_before(piece.first)}%"
      style.width="{percent_of(piece.length())}%"
    >
      {label}
    </span>
  }
}
