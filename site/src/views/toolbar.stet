// The buttons at the top of the page, which act on the whole plan.
import icons { Icon }
import uploads
import widgets/menus { Menu, MenuItem }
import ../document
import ../files
import ./help { HelpButton }

pub view Toolbar() {
  <div class="row toolbar">
    <button
      class="icon ghost"
      aria-label="Undo"
      title="Undo"
      disabled={not document.can_undo}
      on.click={document.undo_change()}
    >
      <Icon name={icons.undo_2}/>
    </button>
    <button
      class="icon ghost"
      aria-label="Redo"
      title="Redo"
      disabled={not document.can_redo}
      on.click={document.redo_change()}
    >
      <Icon name={icons.redo_2}/>
    </button>
    <uploads.FileButton
      class="ghost"
      accept=".json,application/json"
      multiple={false}
      on.files={for file in value { files.open_file(file) }}
    >
      <Icon name={icons.folder_open}/>"Open"
    </uploads.FileButton>
    <Menu class="ghost">
      view label() { "Plan" <Icon name={icons.chevron_down}/> }
      <MenuItem on.click={files.download()}>"Save to a file"</MenuItem>
      <MenuItem on.click={Window.print()}>"Print for the meeting"</MenuItem>
      <MenuItem on.click={files.start_afresh()}>"Start a new plan"</MenuItem>
      <MenuItem on.click={files.show_example()}>"Open the example"</MenuItem>
    </Menu>
    <HelpButton/>
  </div>
}
