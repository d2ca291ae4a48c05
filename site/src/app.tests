import test_tabs { css, open_tab, wait }

with test_tabs

test "scrubbing moves the lands, hides those that haven't emerged, and marks those that touch" {
  tab = open_tab("/")
  expect tab.texts(css(".when")) == ["today"] and tab.count(css(".landmass")) == 9
  expect tab.count(css(".contact")) == 0
  tab.type("Time", "61")
  expect tab.texts(css(".when")) == ["61 Ma"] and tab.count(css(".landmass")) == 7
  expect tab.count(css(".contact")) == 2

  // This is halfway between South America's keyframes at 32 and 90.
  expect tab.attribute(css(`[data-land="South America"]`), "transform")
    == "translate(308.0 340.5) rotate(-41.0)"
}

test "playing starts from the oldest age, can be paused, and stops at the present" {
  tab = open_tab("/")
  tab.set_frame_rate(10)
  tab.click("Play")
  expect tab.texts(css(".when")) == ["140 Ma"]
  wait(8s)
  tab.click("Pause")
  paused_at = tab.value("Time").to_int() else -1
  expect 69 <= paused_at <= 72
  wait(2s)
  expect tab.value("Time") == "{paused_at}"
  tab.click("Play")
  wait(9s)
  expect tab.texts(css(".when")) == ["today"] and tab.is_visible("Play")
}
