// The timeline runs from the oldest age on the left to today on the right.
import page
import ../rules/ages { Range }
import ../state/desk

// How far across the timeline a time is, in percent.
pub fn across(time: F64) -> F64 { (100.0 - 100.0 * time / F64(desk.span)).round_to(3) }

pub fn left_of(age: Int) -> F64 { across(F64(age)) }

// The left and the width of a band that covers each step of a range, but stays on the timeline.
pub fn band_of(range: Range) -> (F64, F64) {
  left = max(across(F64(range.oldest) + 0.5), 0.0)
  (left, (min(across(F64(range.youngest) - 0.5), 100.0) - left).round_to(3))
}

// How many steps of time a distance on the screen stands for.
pub fn steps_in(pixels: F64) -> Int {
  width = page.rect("#axis")?.width else return 0
  (pixels / max(width, 1.0) * F64(desk.span)).round().to_int_clamped()
}

// Round ages to mark, of which there are never more than eight.
pub fn ticks(span: Int) -> List<Int> {
  step = [2, 5, 10, 20, 50].first_where(it => span / it < 8) else 100
  List.filled_by(span / step + 1, i => i * step)
}

expect ticks(140) == [0, 20, 40, 60, 80, 100, 120, 140] and ticks(45) == [0, 10, 20, 30, 40]
