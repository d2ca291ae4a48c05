// The timeline runs from the oldest age on the left to today on the right.
import page
import ../state/desk

// How far across the timeline a time is, in percent.
pub fn across(time: F64) -> F64 { (100.0 - 100.0 * time / F64(desk.span)).round_to(3) }

pub fn left_of(age: Int) -> F64 { across(F64(age)) }

// The left and the width of a band that covers each of these steps, which reach half a step to
// either side of their dates. So it can overhang the timeline's ends.
pub fn whole_band_of(oldest: Int, youngest: Int) -> (F64, F64) {
  left = across(F64(oldest) + 0.5)
  (left, (across(F64(youngest) - 0.5) - left).round_to(3))
}

// The part of that band that's on the timeline.
pub fn band_of(oldest: Int, youngest: Int) -> (F64, F64) {
  (whole_left, whole_width) = whole_band_of(oldest, youngest)
  (left, right) = (max(whole_left, 0.0), min(whole_left + whole_width, 100.0))
  (left, (right - left).round_to(3))
}

// How many steps of time a distance on the screen stands for.
pub fn steps_in(pixels: F64) -> Int {
  width = page.rect("#axis")?.width else return 0
  (pixels / max(width, 1.0) * F64(desk.span)).round().to_int_clamped()
}

// Round ages to mark, of which there are never more than eight.
pub fn ticks(span: Int) -> List<Int> {
  step = [2, 5, 10, 20, 50].first_where(it => span / it < 8) else 100
  List.filled_by(span / step + 1, i => i * step)
}

expect ticks(140) == [0, 20, 40, 60, 80, 100, 120, 140] and ticks(45) == [0, 10, 20, 30, 40]
