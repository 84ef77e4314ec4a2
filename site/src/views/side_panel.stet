// The tabs beside the map.
import widgets/tabs
import ../editing { Panel }
import ./fish_form { FishPanel }
import ./inspector { Inspector }
import ./levels_form { LevelsPanel }
import ./proposal_list { ProposalList }

pub view SidePanel() {
  <section class="side panel" aria-label="The plan">
    <tabs.Tabs
      id="side"
      aria-label="Parts of the plan"
      items={Panel.all}
      selected={editing.panel}
      on.select={editing.open_panel(value)}
    >
      view label(panel) { {panel.label} }
    </tabs.Tabs>
    <tabs.Panel id="side" class="side-body">
      match editing.panel {
        :proposals => <ProposalList/>
        :map => <Inspector/>
        :fish => <FishPanel/>
        :levels => <LevelsPanel/>
      }
    </tabs.Panel>
  </section>
}
