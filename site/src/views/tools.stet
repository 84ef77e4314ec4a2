// The row of drawing tools above the map.
import icons { Icon }
import ../drawing { Tool }

pub view Tools() {
  <div class="tools">
    <div class="segmented" role="group" aria-label="Drawing tools">
      for tool in Tool.all {
        <button
          class="small"
          aria-pressed={drawing.tool == tool}
          on.click={drawing.choose_tool(tool)}
        >
          <ToolIcon tool={tool}/>
          {tool.label}
        </button>
      }
    </div>
    <p class="hint" role="status">
      match drawing.tool {
        :select => "Click anything to change it, or drag a water body to move it."
        :channel => if drawing.channel_start is some(water) {
          "Now choose where the channel from {water.name} leads."
        } else {
          "Choose the water body where the channel begins."
        }
        else => {
          "Click where the {drawing.tool.name} is, or "
          <button class="link" on.click={drawing.place_anywhere()}>"put it anywhere"</button>
          "."
        }
      }
    </p>
  </div>
}

view ToolIcon(tool: Tool) {
  match tool {
    :select => <Icon name={icons.mouse_pointer_2}/>
    :wetland => <Icon name={icons.sprout}/>
    :channel => <Icon name={icons.spline}/>
    :junction => <Icon name={icons.git_fork}/>
    :river => <Icon name={icons.droplets}/>
  }
}
