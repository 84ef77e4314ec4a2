// The search for ideas, which runs for as long as their list is open, and its answer.
import ./editing
import ./rules/fish { Fish }
import ./rules/floodplain { Floodplain }
import ./rules/ideas { Idea, ideas_for }
import ./rules/proposals { Proposal }
import ./viewing

// The ideas, best first, and what they were found for.
data Findings { plain: Floodplain, fish: Fish, ideas: List<Idea> }

// `on.first_answer` is called when the first search ends.
pub helper idea_search(plain: Floodplain, fish: Fish, on.first_answer) {
  var latest: Findings? = none

  // A click that saves an entry can start a new search, and then counts if that has its idea too.
  var wanted: Proposal? = none

  pub live is_done = @latest is some(found) and found.plain == plain and found.fish == fish

  // Until the search is done, these are the last one's.
  pub live ideas: List<Idea> = @latest?.ideas else []

  // The floodplain that has the ideas' channels and wetlands. Today's may have lost an old idea's.
  pub live described_in: Floodplain = if not @is_done and @latest is some(found) {
    found.plain
  } else {
    viewing.today
  }

  task search {
    restart on plain, fish

    is_first = @latest is none
    @latest = Findings { plain, fish, ideas: await find_ideas(plain, fish) }
    if is_first { on.first_answer() }
    if @wanted.take() is some(proposal) { propose(proposal) }
  }

  pub fn propose(proposal: Proposal) {
    if not @is_done {
      @wanted = proposal
    } else if @ideas.any(idea => idea.proposal == proposal) {
      _ = editing.tick_new(proposal)
    }
  }
}

fn find_ideas(plain: Floodplain, fish: Fish) -> List<Idea> {
  var ideas = List<Idea>()
  for channel in plain.channels.keys() {
    // A large map takes a while, so the page gets a turn between channels.
    await sleep(1ms)
    ideas.append(ideas_for(plain, channel, fish))
  }

  ideas.sorted_by(idea => -idea.gained.area.units)
}
