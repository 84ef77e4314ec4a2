// How a gain and its warning are shown, in a sentence or in a table's cell.
import ../rules/floodplain { Floodplain }
import ../rules/proposals { Gain }
import ../rules/words { hectares, names_of, traps_named }

// `plain` gives the wetlands' names.
pub view GainLine(label: Str, gained: Gain, plain: Floodplain) {
  <p class="gain">
    "{label}: "
    if gained.won.is_empty() {
      "no gain."
    } else {
      <b data-outcome="useful">"+{hectares(gained.area)}"</b>
      " in {names_of(plain, gained.won)}."
    }
    if not gained.traps.is_empty() {
      <span data-outcome="stranded">" It would strand young in {traps_named(plain, gained)}."</span>
    }
  </p>
}

// `stranded` says where the young would be stranded, and the children come before that warning.
pub view GainFigure(gained: Gain, stranded: Str, children: view()) {
  <b class="figure" class.none={gained.won.is_empty()}>
    if gained.won.is_empty() { "No gain" } else { "+{hectares(gained.area)}" }
  </b>
  children()
  if not gained.traps.is_empty() { <small>"Strands young in {stranded}"</small> }
}
