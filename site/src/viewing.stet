// Which fish and which week are on show, and what the rules say about them.
import ./document
import ./rules/calendar { Week, week_of_year, weeks_in_year }
import ./rules/fates { survey }
import ./rules/fish { Fish }
import ./rules/floodplain { Id }
import ./rules/showing { as_shown, baseline_for }
import ./rules/story
import ./rules/years { Year }

var chosen_fish: Id? = none

pub var year = Year.typical
pub var week: Week = 28

// The first fish stands in if the chosen one has been removed.
pub live fish_id: Id? = if @chosen_fish is some(id) and document.plan.fish.has(id) {
  id
} else {
  document.plan.fish.keys().first()
}

pub live fish: Fish? = if @fish_id is some(id) { document.plan.fish.get(id) } else { none }

// `today` is the floodplain as it was entered. `plain` is that in the chosen kind of year, with the
// ticked proposals carried out. Gains are measured against `baseline`.
pub live today = document.plan.plain
pub live plain = as_shown(@today, @year, document.plan.ticked())
pub live baseline = baseline_for(@today, @year)

// The channels of which a ticked proposal asks something, even one that has no gate to open.
pub live worked_on: List<Id> = document.plan.ticked()
  .filter(proposal => match proposal.work {
    :dig(level) => level < @today.channels[proposal.channel].passable_at
    :open_gate(weeks) => not weeks.is_empty()
  })
  .map(proposal => proposal.channel)

pub live found = @fish.map(each => survey(@plain, each))

pub live news: List<Text> = if @fish is some(fish) and @found is some(found) {
  story.news(@plain, fish, found, @week)
} else {
  []
}

pub fn choose_fish(id: Id) { @chosen_fish = id }
pub fn choose_year(chosen: Year) { @year = chosen }

pub var is_playing = false

pub fn show_week(chosen: Week) {
  @week = chosen
  @is_playing = false
}

// Moves on by a number of weeks, round the end of the year if need be.
pub fn step(weeks: Int) { show_week((@week - 1 + weeks).floor_mod(weeks_in_year) + 1) }

pub fn toggle_playing() { @is_playing = not @is_playing }

task play {
  run while @is_playing

  loop {
    // The year lingers on a week in which something happens.
    await sleep(if @news.is_empty() { 400ms } else { 2200ms })
    @week = week_of_year(@week + 1)
  }
}
