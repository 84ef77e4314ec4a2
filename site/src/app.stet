// Floodplain Fish Passages: in which weeks can fish reach spawning water, and get back again?
import icons { Icon }
import widgets/dialog
import widgets/toasts
import ./commands
import ./document
import ./viewing
import ./views/best_choice { BestChoice }
import ./views/comparison { Comparison }
import ./views/map { FloodplainMap }
import ./views/map_key { MapKey }
import ./views/number_fields { FieldNotices }
import ./views/side_panel { SidePanel }
import ./views/summary { Summary }
import ./views/timeline { Timeline }
import ./views/toolbar { Toolbar }
import ./views/tools { Tools }
import ./views/wetlands { Wetlands }

view Page() {
  <div class="page" on.keydown={commands.press(event)}>
    <header class="top">
      <Icon name={icons.fish}/>
      <hgroup>
        <h1>"Floodplain Fish Passages"</h1>
        <p>
          "Can the fish get in to spawn, and their young get home? " <b>{document.plan.title}</b>
        </p>
      </hgroup>
      <Toolbar/>
    </header>
    <main>
      if document.is_unreadable {
        <p class="alert warning" role="alert">
          "The plan that was saved in this browser couldn't be read, so this is the example."
        </p>
      }
      <div class="desk">
        <div class="overview panel"><Summary/></div>
        <div class="stage panel"><Tools/><FloodplainMap/><MapKey/><Timeline/></div>
        <SidePanel/>
      </div>
      <BestChoice/>
      if viewing.fish is some(fish) and viewing.found is some(found) {
        <Wetlands plain={viewing.plain} fish={fish} found={found}/>
      }
      <Comparison/>
    </main>
    <FieldNotices/>
    <dialog.ConfirmDialog/>
    <toasts.ToastList/>
  </div>
}
