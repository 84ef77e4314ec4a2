// How to use the page, and what its answers rest on.
import icons { Icon }
import widgets/dialog
import widgets/shortcuts
import ../commands

pub view HelpButton() {
  var is_open = false

  <button class="ghost" aria-label="How it works" on.click={@is_open = true}>
    <Icon name={icons.info}/><span class="wide-only">"How it works"</span>
  </button>
  if @is_open {
    <dialog.Dialog class="help" aria-label="How it works" on.close={@is_open = false}>
      <div class="row">
        <h2>"How it works"</h2>
        <button class="icon ghost end" aria-label="Close" on.click={@is_open = false}>
          <Icon name={icons.x}/>
        </button>
      </div>
      <Steps/>
      <Rules/>
      <h3>"Keys"</h3>
      <shortcuts.Sheet commands={commands.all}/>
    </dialog.Dialog>
  }
}

view Steps() {
  <ol>
    <li>
      "Choose "
      <b>"Plan, Start a new plan"</b>
      ". Draw your wetlands (beels), and the channels (khals) that join them to the river."
    </li>
    <li>
      "Give each channel the river level at which fish can pass, and the weeks when its gate is open. Read every level from the same gauge."
    </li>
    <li>
      "Under "
      <b>"Levels"</b>
      " and "
      <b>"Fish"</b>
      ", enter a typical year and each fish's seasons."
    </li>
    <li>
      "Press "
      <b>"Play"</b>
      " to follow the fish. Then make proposals, or let the page find ideas, and tick them to see what they gain."
    </li>
    <li>
      "Give each proposal a cost, by its pencil, and enter your budget. "
      <b>"Find the best choice"</b>
      " then weighs every set that you can pay for. It keeps any proposal that you've marked "
      <b>"Promised"</b>
      "."
    </li>
  </ol>
}

view Rules() {
  <h3>"The rules"</h3>
  <ul>
    <li>"Fish cross a channel only in a week when it's deep enough and its gate is open."</li>
    <li>
      "A wetland is useful only if adults reach it in their spawning run, and their grown young then have a way back to a river in their season, before the next run begins."
    </li>
    <li>"A wetland's area is counted once, however many channels reach it."</li>
  </ul>
  <h3>"What it leaves out"</h3>
  <p>
    "Fish here can swim any distance in a week, always find a way if there is one, and can wait safely in any water body. "
    "The page knows nothing of currents, nets, pools that dry up, or what an open gate does to the rice. "
    "Those are for the meeting."
  </p>
}
