// Ideas for further proposals, which are looked for once someone asks.
import icons { Icon }
import ../rules/fish { Fish }
import ../rules/floodplain { Floodplain }
import ../rules/ideas { Idea }
import ../rules/words { title_of, work_detail }
import ../suggesting { idea_search }
import ./gains { GainLine }

pub view IdeaButton(fish: Fish, edit is_open: Bool) {
  <button aria-expanded={@is_open} on.click={@is_open = not @is_open}>
    <Icon name={icons.lightbulb}/>
    if @is_open { "Hide the ideas" } else { "Find ideas for {fish.name}" }
  </button>
}

pub view IdeaList(plain: Floodplain, fish: Fish) {
  live search = idea_search(plain, fish, on.first_answer: Window.scroll_into_view("ideas"))

  <div id="ideas" class="stack">
    <p class="muted" role="status">
      if not @search.is_done {
        "Trying each channel…"
      } else if @search.ideas.is_empty() {
        "No one change to a channel or a gate would gain {fish.name} any more."
      } else {
        "Each is the least that gets the most from one channel, on top of what's ticked."
      }
    </p>
    // Old cards are hidden and not removed, since a button that's removed loses its click.
    <ul class="cards" hidden={not @search.is_done}>
      for i, idea in @search.ideas key i {
        <IdeaCard
          plain={@search.described_in}
          idea={idea}
          on.propose={@search.propose(idea.proposal)}
        />
      }
    </ul>
  </div>
}

view IdeaCard(plain: Floodplain, idea: Idea, on.propose) {
  live title = title_of(plain, idea.proposal)

  <li class="idea">
    <div class="row">
      <strong>{@title}</strong>
      <button class="small end" aria-label="Propose: {@title}" on.click={on.propose()}>
        "Propose"
      </button>
    </div>
    <small class="muted">{work_detail(plain, idea.proposal)}</small>
    <GainLine label="Gain" gained={idea.gained} plain={plain}/>
  </li>
}
