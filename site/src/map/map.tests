import test_tabs { BrowserTab, css, open_blank_tab, wait }
import ../helpers { verdict }

with test_tabs

// Fingers are placed on the map's frame, which stays where it is as the map zooms.
const frame = ".map"

fn open_phone() -> BrowserTab {
  tab = open_blank_tab()
  tab.add_touch_screen()
  tab.resize(390, 800)
  tab.visit("/")
  tab
}

fn zoom_of(tab: BrowserTab) -> F64 {
  tab.bounding_box(css("#map")).width / tab.bounding_box(css(frame)).width
}

test "spreading two fingers on the beeches' lands zooms in, and moves no land" {
  set_time_limit(120s)
  tab = open_phone()

  // The first finger is on Antarctica or the sea, and the second is on Australia.
  (x, y, lead) = each((179.0, 188.0, 0.0), (130.0, 190.0, 0.0), (179.0, 188.0, 12.0))
  tab.finger_down(css(frame), x, y)
  if lead > 0.0 { tab.finger_move(css(frame), x - lead, y) }
  tab.finger_down(css(frame), 263.0, 219.0, finger: 2)
  tab.finger_move(css(frame), x - 40.0, y - 15.0)
  tab.finger_move(css(frame), 323.0, 239.0, finger: 2)
  tab.finger_up()
  tab.finger_up(finger: 2)
  wait(1s)
  expect verdict(tab) == "3 sea crossings" and tab.is_disabled("Undo")
  expect zoom_of(tab) > 1.5
}
