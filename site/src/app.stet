// The page's frame: the map on one side, and the timeline on the other.
import extra/panes { Pane, Panes }
import widgets/tooltips
import ./map/map { MapView }
import ./timeline/timeline { Timeline }
import ./verdict { Verdict }

const layout = [Pane { label: "Map", least: 360 }, Pane { label: "Timeline", least: 480 }]

view Page() {
  <div class="app">
    <header><h1>"Plants on Drifting Lands"</h1></header>
    <main>
      <Panes panes={layout}>
        view pane(index) {
          <div class="side">
            if index == 0 { <MapView/> } else { <Verdict/><Timeline/> }
          </div>
        }
      </Panes>
    </main>
    <tooltips.Tooltips/>
  </div>
}
