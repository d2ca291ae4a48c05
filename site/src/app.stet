// The page's frame: the map on one side, and the timeline on the other.
import extra/panes { Pane, Panes }
import widgets/dialog
import widgets/shortcuts
import widgets/toasts
import widgets/tooltips
import ./commands
import ./map/map { MapView }
import ./panel/panel { Panel }
import ./state/desk
import ./timeline/timeline { Timeline }
import ./toolbar/toolbar { Toolbar }
import ./verdict { Verdict }

const layout = [Pane { label: "Map", least: 360 }, Pane { label: "Timeline", least: 480 }]

view Page() {
  var listener = shortcuts.Listener()

  // Every drag ends here, so none is left hanging if the thing that was held has gone.
  <div
    class="app"
    on.keydown={if @listener.press(event, commands.all) is some(command) { commands.run(command) }}
    on.pointerup={if desk.is_held_by(event) { desk.finish_drag() }}
    on.pointercancel={if desk.is_held_by(event) { desk.abandon_drag() }}
  >
    <Toolbar/>
    <main>
      <Panes panes={layout}>
        view pane(index) {
          <div class="side">
            if index == 0 { <MapView/><Panel/> } else { <Verdict/><Timeline/> }
          </div>
        }
      </Panes>
    </main>
    <dialog.ConfirmDialog/>
    <toasts.ToastList/>
    <tooltips.Tooltips/>
  </div>
}
