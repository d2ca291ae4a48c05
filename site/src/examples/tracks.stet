import ../rules/ages { Age }
import ../rules/lands { Drift, Keyframe }

// A short way to write keyframes, each as its age, x, y and turn.
pub fn track(rows: [(Age, Int, Int, Int)]) -> Drift {
  keyframes =
    rows.map(((age, x, y, turn)) => Keyframe { age, x: F64(x), y: F64(y), turn: F64(turn) })
  var drift = Drift(keyframes[0])
  for keyframe in keyframes { drift.set(keyframe) }
  drift
}
