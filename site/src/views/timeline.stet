// The year's river levels and the fish's seasons, with the controls that move through the weeks.
import icons { Icon }
import ../editing
import ../gestures
import ../rules/calendar { Week, bangla_date, bangla_months, first_date, months }
import ../rules/fish { Fish }
import ../rules/words { metres }
import ../viewing
import ./year { Band, LevelBars, MonthNames, scale_for }

pub view Timeline() {
  live levels = viewing.plain.levels
  live scale = scale_for(@levels)

  <section class="timeline" aria-label="The year">
    <div class="now">
      <Controls/>
      <div class="date">
        <strong>"Week {viewing.week} · river at {metres(@levels[viewing.week - 1])}"</strong>
        <small>"From {first_date(viewing.week)} · {bangla_date(viewing.week)}"</small>
      </div>
      <p class="news" role="status">{viewing.news.join(" ")}</p>
    </div>
    <div class="chart">
      <LevelBars levels={@levels} scale={@scale} current={viewing.week}/>
      if editing.selection is some(:channel(id))
          and viewing.plain.channels.get(id) is some(channel) {
        <div class="sill" style.bottom="{@scale.percent(channel.passable_at).round_to(1)}%">
          <small>"{channel.name}, {metres(channel.passable_at)}"</small>
        </div>
      }
      <WeekSlider/>
    </div>
    if viewing.fish is some(fish) { <Seasons fish={fish}/> }
    <MonthNames calendar={months}/>
    <div class="wide-only"><MonthNames calendar={bangla_months}/></div>
  </section>
}

// A typed level is for the week that was on show.
action slide_to(week: Week) {
  restart if running

  await gestures.save_entry()
  viewing.show_week(week)
}

// The week under a finger that hasn't moved, unless that's the one on show.
data Tap { week: Week? = none }

// The browser moves a slider as soon as a finger lands on it, even one that has come to scroll. So
// that first week counts only if the finger lifts without moving.
view WeekSlider() {
  live tap = gestures.gesture<Tap>(gives_way_to_pinch: false)

  fn choose(week: Week) {
    if @tap.so_far is none { slide_to(week) } else { @tap.change(so_far => so_far.week = week) }
  }

  <input
    type="range"
    aria-label="Week"
    min="1"
    max="52"
    value={viewing.week}
    on.input={choose(value)}
    on.touchstart={@tap.begin(Tap {})}
    on.touchmove={@tap.call_off()}
    on.touchcancel={@tap.call_off()}
    on.touchend={
      if @tap.so_far?.week is none { return @tap.call_off() }

      // Saving an entry can move the page, and the tap would then click something else.
      event.prevent_default()
      if (await @tap.finish())?.week is some(week) { viewing.show_week(week) }
    }
  />
}

view Controls() {
  <div class="controls">
    <button class="primary play" on.click={viewing.toggle_playing()}>
      if viewing.is_playing {
        <Icon name={icons.pause}/>"Pause"
      } else {
        <Icon name={icons.play}/>"Play"
      }
    </button>
    <button class="icon ghost" aria-label="Week before" on.click={viewing.step(-1)}>
      <Icon name={icons.chevron_left}/>
    </button>
    <button class="icon ghost" aria-label="Week after" on.click={viewing.step(1)}>
      <Icon name={icons.chevron_right}/>
    </button>
  </div>
}

view Seasons(fish: Fish) {
  <div class="seasons">
    <Band weeks={fish.spawning} label="Spawning" kind="spawning"/>
    <Band weeks={fish.returning} label="Return" kind="returning"/>
  </div>
}
