// The search for the best choice, which runs when someone asks, and its answer.
import worker
import ./document
import ./rules/choice { Choice, choose }
import ./rules/question { Obstacle, Question, question_for }
import ./viewing

// `choice` is none until the search has ended.
pub data Search { question: Question, choice: Choice? = none }

var latest: Search? = none
var was_refused = false

type Readiness = ready(Question) | refused(Obstacle) | no_fish

live readiness = check_readiness()

fn check_readiness() -> Readiness {
  fish = viewing.fish else return :no_fish
  :ready(question_for(document.plan, fish, viewing.year) catch found { return :refused(found) })
}

// A search is shown only while its question is the one that would be asked now.
pub live search: Search? = if @latest is some(latest)
    and @readiness is :ready(question)
    and latest.question == question {
  latest
} else {
  none
}

pub live obstacle: Obstacle? = if @was_refused and @readiness is :refused(found) {
  found
} else {
  none
}

pub action find() {
  restart if running

  @was_refused = @readiness is :refused(_)
  :ready(question) = copy @readiness else return
  @latest = Search { question }

  // A page that has gone offline may be unable to load the worker's script.
  choice = await worker.run(() => choose(question)) else choose(question)
  @latest = Search { question, choice }
  Window.scroll_into_view("best-choice")
}

task forget_what_is_out_of_date {
  restart on @readiness

  if @readiness is :ready(_) { @was_refused = false }
  if @search is none {
    find.stop()
    @latest = none
  }
}
