// The badge that follows a promised proposal wherever it's listed.
import ../rules/proposals { Proposal }

pub view PromiseMark(proposal: Proposal) {
  if proposal.is_promised { " " <span class="badge promised">"Promised"</span> }
}
