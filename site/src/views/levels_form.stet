// Three ways to enter a typical year's river levels: by drawing, by the week, or by pasting.
import ../document
import ../gestures
import ../rules/calendar { Week, months }
import ../rules/floodplain { Level, Levels }
import ../rules/gauge { Unreadable, draw_line, read_levels }
import ../rules/words { metres }
import ../viewing
import ./number_fields { NumberField }
import ./week_fields { WeekField }
import ./year { LevelBars, MonthNames, Scale, scale_for }

// This is kept here so that it's still there after a look at another tab.
var pasted = ""

pub view LevelsPanel() {
  live week = viewing.week

  fn set_level(level: Level) {
    var levels = copy viewing.today.levels
    levels[@week - 1] = level
    document.set_levels(levels)
  }

  <p class="muted">"The river's level in a typical year. Drag across the bars to redraw it."</p>
  <Sketchpad/>
  <div class="pair">
    <label>
      "For the week"
      <WeekField value={@week} on.change={viewing.show_week(value)}/>
    </label>
    <NumberField
      of={:river_level}
      value={viewing.today.levels[@week - 1]}
      on.focus={viewing.show_week(@week)}
      on.change={set_level(value)}
    />
  </div>
  <PasteForm/>
}

// A point of the pad, whose height runs from 0 at the foot to 1 at the top.
data Mark { week: Week, height: F64 }

fn mark_under(event: PointerEvent) -> Mark {
  week = (event.x / event.width * 52.0).floor().to_int_clamped(0, 51) + 1
  Mark { week, height: 1.0 - event.y / event.height }
}

fn pad_scale(levels: Levels) -> Scale {
  Scale { ..scale_for(levels), high: scale_for(levels).high + 1 }
}

fn redrawn(levels: Levels, stroke: [Mark]) -> Levels {
  scale = pad_scale(levels)
  points = stroke.map(mark => (mark.week, scale.level_at(mark.height)))
  var drawn: Levels = copy levels
  for i, point in points { draw_line(edit drawn, points[max(i - 1, 0)], point) }
  drawn
}

view Sketchpad() {
  // A stroke is saved when it ends, so that it's one step for Undo.
  live stroke = gestures.gesture<List<Mark>>()

  live marks: List<Mark> = @stroke.so_far else []
  live levels = viewing.today.levels
  live drawn = redrawn(@levels, @marks)

  fn finish() {
    whole = await @stroke.finish() else return
    document.set_levels(redrawn(@levels, whole))
  }

  // Saving can move the page, so touchend is prevented, or a tap could go on to click something
  // else.
  <div class="sketch">
    <div
      class="sketchpad"
      data-surface="levels"
      on.pointerdown={if event.button == 0 { @stroke.begin([mark_under(event)]) }}
      on.pointermove={@stroke.change(so_far => so_far.push(mark_under(event)))}
      on.pointerup={await finish()}
      on.pointercancel={@stroke.call_off()}
      on.touchend.prevent={}
    >
      <LevelBars
        levels={@drawn}
        scale={pad_scale(@levels)}
        current={@marks.last()?.week else viewing.week}
      />
      if @marks.last() is some(mark) {
        <small class="reading">"Week {mark.week}: {metres(@drawn[mark.week - 1])}"</small>
      }
    </div>
    <MonthNames calendar={months}/>
  </div>
}

fn explain(problem: Unreadable) -> Text {
  match problem {
    :decimal_comma(piece) => "“{piece}” looks like a decimal comma. Use a decimal point, as in 4.25, or put a space between two levels."
    :not_a_level(word) => "“{word}” isn't a level in metres. Write just the numbers, such as 4.25."
    :wrong_count(count) =>
      "That's {count.with_noun("level", "levels")}. Give 12 for the months, or 52 for the weeks."
  }
}

view PasteForm() {
  var problem: Text? = none

  fn submit() {
    levels = read_levels(@pasted) catch failure {
      @problem = explain(failure)
      return
    }

    document.set_levels(levels)
    (@pasted, @problem) = ("", none)
  }

  <form on.submit={submit()}>
    <label>
      "Or paste 12 monthly or 52 weekly levels, from January"
      <textarea
        rows="2"
        placeholder="2.9 2.5 2.3 2.9 4.1 6.0 7.9 8.3 7.9 6.0 4.1 3.2"
        value={edit @pasted}
        on.input={@problem = none}
      ></textarea>
    </label>
    if @problem is some(message) { <p class="danger" role="alert">{message}</p> }
    <button disabled={@pasted.is_blank()}>"Use these levels"</button>
  </form>
}
