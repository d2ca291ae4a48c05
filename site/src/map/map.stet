// The map: the sea, and the lands as they are at the playhead's time.
import extra/zoomable { Zoom, Zoomable }
import ../rules/eras { meetings }
import ../rules/lands { Coast, Land, LandId, coast_width, map_height, map_width }
import ../state/desk
import ../state/playhead
import ../state/selection
import ./lineages { Journeys, Lineages }
import ./moving { Movable, Rigging }
import ./pinching { Pinchable, most_zoom }
import ./placing { moved_to, posed }
import ./sketching { SketchButtons, SketchPad }

pub view MapView() {
  var zoom = Zoom.new()

  <Pinchable class="map" zoom={edit @zoom}>
    <Zoomable label="Map" zoom={edit @zoom} most={most_zoom}>
      <svg id="map" viewBox="0 0 {map_width} {map_height}">
        <Sea/>
        for id, land in desk.lands key id {
          if land.is_dry(playhead.age) {
            <polygon
              class="shelf"
              points={points_of(land.coast)}
              transform={posed(placing.poses[id])}
            />
          }
        }
        for id, land in desk.lands key id {
          // A land that's under the sea is outlined while it's selected, so that it can be moved.
          if land.is_dry(playhead.age) or selection.land == id { <Landmass id={id} land={land}/> }
        }
        <Contacts/>
        <Journeys/>
        <Lineages/>
        for id, land in desk.lands key id {
          if land.is_dry(playhead.age) {
            <text class="name" transform={moved_to(placing.label_point(id))}>{land.name}</text>
          }
        }
        if selection.land is some(id) { <Rigging land={id}/> }
        if sketching.is_on { <SketchPad/> }
      </svg>
    </Zoomable>
    <p class="when">{desk.scale.label(playhead.age)}</p>
    <SketchButtons/>
  </Pinchable>
}

view Sea() {
  <defs>
    <radialGradient id="depths" r="0.75">
      <stop offset="0" stop-color="#1b5a6e"/>
      <stop offset="1" stop-color="#0d3042"/>
    </radialGradient>
    <pattern id="graticule" width="100" height="100" patternUnits="userSpaceOnUse">
      <path class="graticule" d="M 100 0 V 100 H 0"/>
    </pattern>
  </defs>
  <rect width={map_width} height={map_height} fill="url(#depths)"/>
  <rect width={map_width} height={map_height} fill="url(#graticule)"/>
}

fn points_of(coast: Coast) -> Text { coast.map(((x, y)) => "{x},{y}").join(" ") }

view Landmass(id: LandId, land: Land) {
  <Movable land={id} role="button" tabindex="0" aria-label="Move {land.name}">
    <polygon
      class="landmass land-{land.color}"
      class.is-selected={selection.land == id}
      class.is-under={not land.is_dry(playhead.age)}
      data-land={land.name}
      points={points_of(land.coast)}
      stroke-width={coast_width}
      transform={posed(placing.poses[id])}
    />
  </Movable>
}

view Contacts() {
  live found = meetings(desk.lands, playhead.age)

  for i, (_, point) in @found key i {
    <circle class="contact" r="7" transform={moved_to(point)}/>
  }
}
