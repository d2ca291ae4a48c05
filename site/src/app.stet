// The page's frame: the map on one side, and the timeline on the other.
import extra/panes { Pane, Panes }
import widgets/dialog
import widgets/shortcuts
import widgets/toasts
import widgets/tooltips
import ./commands
import ./map/map { MapView }
import ./panel/panel { Panel }
import ./state/desk
import ./state/typing
import ./timeline/timeline { Timeline }
import ./toolbar/toolbar { Toolbar }
import ./verdict { Verdict }

const layout = [Pane { label: "Map", least: 360 }, Pane { label: "Timeline", least: 480 }]

const wide_screen = "(min-width: 56rem)"

var is_wide = true

task watch_width {
  loop {
    is_wide_now = Window.matches_media(wide_screen)
    if is_wide_now != @is_wide { await typing.finish() }
    @is_wide = is_wide_now
    await Window.wait_for(["resize"])
  }
}

view Page() {
  var listener = shortcuts.Listener()

  // Every drag ends here, so none is left hanging if the thing that was held has gone.
  <div
    class="app"
    class.is-wide={@is_wide}
    on.keydown={if @listener.press(event, commands.all) is some(command) { commands.run(command) }}
    on.pointerup={if desk.is_held_by(event) { desk.finish_drag() }}
    on.pointercancel={if desk.is_held_by(event) { desk.abandon_drag() }}
  >
    <Toolbar/>
    if @is_wide { <SideBySide/> } else { <Stacked/> }
    <dialog.ConfirmDialog/>
    <toasts.ToastList/>
    <tooltips.Tooltips/>
  </div>
}

view SideBySide() {
  <main>
    <Panes panes={layout}>
      view pane(index) {
        if index == 0 {
          <div class="side"><div class="atlas"><MapView/></div><Panel/></div>
        } else {
          <div class="history"><Verdict/><div class="side"><Timeline/></div></div>
        }
      }
    </Panes>
  </main>
}

view Stacked() {
  <main class="stacked" class.is-still={not desk.is_dragging} class.is-moving={desk.is_previewing}>
    <MapView/><Verdict/><Timeline/><Panel/>
  </main>
}
