// The buttons at the top of the page, which act on the whole plan.
import icons { Icon }
import ../document

pub view Toolbar() {
  <div class="row toolbar">
    <button
      class="icon ghost"
      aria-label="Undo"
      title="Undo"
      disabled={not document.can_undo}
      on.click={document.undo_change()}
    >
      <Icon name={icons.undo_2}/>
    </button>
    <button
      class="icon ghost"
      aria-label="Redo"
      title="Redo"
      disabled={not document.can_redo}
      on.click={document.redo_change()}
    >
      <Icon name={icons.redo_2}/>
    </button>
  </div>
}
