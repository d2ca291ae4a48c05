import test_tabs { BrowserTab, css, wait }
import ../helpers { keyframes_of, open_phone, saved_study, verdict }
import ../rules/fixtures { pair }
import ../rules/geometry { Point }

with test_tabs

// Fingers are placed on the map's frame, which stays where it is as the map zooms.
const frame = ".map"

fn zoom_of(tab: BrowserTab) -> F64 {
  tab.bounding_box(css("#map")).width / tab.bounding_box(css(frame)).width
}

test "spreading two fingers on the beeches' lands zooms in, and moves no land" {
  set_time_limit(120s)
  tab = open_phone()

  // The first finger is on Antarctica or the sea, and the second is on Australia.
  (x, y, lead) = each((179.0, 188.0, 0.0), (130.0, 190.0, 0.0), (179.0, 188.0, 12.0))
  tab.finger_down(css(frame), x, y)
  if lead > 0.0 { tab.finger_move(css(frame), x - lead, y) }
  tab.finger_down(css(frame), 263.0, 219.0, finger: 2)
  tab.finger_move(css(frame), x - 40.0, y - 15.0)
  tab.finger_move(css(frame), 323.0, 239.0, finger: 2)
  tab.finger_up()
  tab.finger_up(finger: 2)
  wait(1s)
  expect verdict(tab) == "3 sea crossings" and tab.is_disabled("Undo")
  expect zoom_of(tab) > 1.5 and tab.count(css(".details")) == 0
}

// What a finger can come down on in the pair study, with West chosen, in pixels across the frame.
table Spot      | x: F64 | y: F64 {
  sea           | 180.0  | 90.0
  land          | 317.0  | 156.0
  plant         | 72.0   | 143.0
  knob          | 72.0   | 112.0
  zoom_button   | 24.0   | 262.0
  sketch_button | 320.0  | 24.0
}

fn put(tab: BrowserTab, at: Point, finger: Int) {
  tab.finger_down(css(frame), at.x, at.y, finger: finger)
}

fn slide(tab: BrowserTab, to: Point, finger: Int) {
  tab.finger_move(css(frame), to.x, to.y, finger: finger)
}

// Puts down two fingers, and spreads them to be a fifth further apart. Then one goes on alone.
fn pinch(tab: BrowserTab, first: Spot, second: Spot, lead: Point) {
  (start, other) = (Point { x: first.x, y: first.y }, Point { x: second.x, y: second.y })
  put(tab, start, 1)
  held = start + lead
  if held != start { slide(tab, held, 1) }
  put(tab, other, 2)
  slide(tab, held + (held - other) * 0.05, 1)
  slide(tab, other + (other - held) * 0.15, 2)
  tab.finger_up(finger: 2)
  slide(tab, held + Point { x: 20.0, y: -15.0 }, 1)
  tab.finger_up()
  wait(1s)
}

test "wherever two fingers land, and whatever the first has begun, they zoom and change nothing" {
  set_time_limit(120s)
  (first, second) = each(
    (Spot.sea, Spot.land),
    (Spot.land, Spot.sea),
    (Spot.land, Spot.plant),
    (Spot.plant, Spot.land),
    (Spot.knob, Spot.sea),
    (Spot.sea, Spot.knob),
    (Spot.plant, Spot.zoom_button),
    (Spot.zoom_button, Spot.land),
    (Spot.land, Spot.sketch_button),
  )
  tab = open_phone(study: pair())
  tab.press_in("Move West", "enter")
  is_sketching = each(false, true)
  if is_sketching { tab.press("s") }
  pinch(tab, first, second, each(Point {}, Point { x: 15.0, y: 10.0 }))
  expect saved_study(tab) == pair() and tab.is_disabled("Undo")
  expect zoom_of(tab).is_near(1.2, 0.01) and tab.value("Land") == "West"
  expect tab.count(css(".pad")) == (if is_sketching { 1 } else { 0 })
    and tab.count(css(".stroke")) == 0
}

test "once a pinch has ended, or been interrupted, one finger moves a land again" {
  tab = open_phone(study: pair())
  put(tab, Point { x: Spot.plant.x, y: Spot.plant.y }, 1)
  put(tab, Point { x: Spot.land.x, y: Spot.land.y }, 2)
  if each(true, false) {
    tab.cancel_touch()
  } else {
    tab.finger_up()
    tab.finger_up(finger: 2)
  }

  tab.finger_down(css("#map"), 230.0, 430.0)
  tab.finger_move(css("#map"), 230.0, 230.0)
  tab.finger_up()
  expect keyframes_of(tab, 0) == [(0, 200, 200, 0)] and zoom_of(tab) == 1.0
}
