// Ideas for further proposals, which are looked for once someone asks.
import icons { Icon }
import ../editing
import ../rules/fish { Fish }
import ../rules/floodplain { Floodplain }
import ../rules/ideas { Idea, ideas_for }
import ../rules/proposals { Proposal }
import ../rules/words { title_of, work_detail }
import ../viewing
import ./gains { GainLine }

pub view IdeaButton(fish: Fish, edit is_open: Bool) {
  <button aria-expanded={@is_open} on.click={@is_open = not @is_open}>
    <Icon name={icons.lightbulb}/>
    if @is_open { "Hide the ideas" } else { "Find ideas for {fish.name}" }
  </button>
}

// The ideas are kept with what they were found for, so that none is shown once that has changed.
data Search { plain: Floodplain, fish: Fish, ideas: List<Idea> }

pub view IdeaList(plain: Floodplain, fish: Fish) {
  var finished: Search? = none

  // A click that saves an entry can start a new search, and then counts if that has its idea too.
  var clicked: Proposal? = none

  live is_current = @finished is some(search) and search.plain == plain and search.fish == fish

  task search {
    restart on plain, fish

    var ideas = List<Idea>()
    for channel in plain.channels.keys() {
      // A large map takes a while, so the page gets a turn between channels.
      await sleep(1ms)
      ideas.append(ideas_for(plain, channel, fish))
    }

    is_first = @finished is none
    @finished = Search { plain, fish, ideas: ideas.sorted_by(idea => -idea.gained.area.units) }
    if is_first { Window.scroll_into_view("ideas") }
    wanted = replace(edit @clicked, none) else return
    if ideas.any(idea => idea.proposal == wanted) { _ = editing.tick_new(wanted) }
  }

  fn propose(proposal: Proposal) {
    if @is_current { _ = editing.tick_new(proposal) } else { @clicked = proposal }
  }

  <div id="ideas" class="stack">
    if @is_current and @finished is some(search) {
      <p class="muted" role="status">
        if search.ideas.is_empty() {
          "No one change to a channel or a gate would gain {fish.name} any more."
        } else {
          "Each is the least that gets the most from one channel, on top of what's ticked."
        }
      </p>
    } else {
      <p class="muted" role="status">"Trying each channel…"</p>
    }
    // Old cards are hidden and not removed, since a button that's removed loses its click.
    if @finished is some(search) {
      <ul class="cards" hidden={not @is_current}>
        for i, idea in search.ideas key i {
          <IdeaCard
            plain={search.plain}
            idea={idea}
            is_current={@is_current}
            on.propose={propose(idea.proposal)}
          />
        }
      </ul>
    }
  </div>
}

view IdeaCard(plain: Floodplain, idea: Idea, is_current: Bool, on.propose) {
  live title = title_of(plain, idea.proposal)

  <li class="idea">
    <div class="row">
      <strong>{@title}</strong>
      <button class="small end" aria-label="Propose: {@title}" on.click={on.propose()}>
        "Propose"
      </button>
    </div>
    // An old idea's channel or wetlands may have gone.
    if is_current {
      <small class="muted">{work_detail(viewing.today, idea.proposal)}</small>
      <GainLine label="Gain" gained={idea.gained}/>
    }
  </li>
}
