// Small made-up worlds, for the tests of the rules and of the page.
import ./ages { Age }
import ./lands { Drift, Keyframe, Land, LandId }

// A square that's 100 wide, and moves east or west. `track` gives its middle's x at some ages.
pub fn square(name: Str, color: LandId, track: [(Age, Int)], y: Int = 400) -> Land {
  var drift = Drift(Keyframe { age: track[0].0, x: track[0].1, y })
  for (age, x) in track { drift.set(Keyframe { age, x, y }) }
  Land { name, color, coast: [(-50, -50), (50, -50), (50, 50), (-50, 50)], drift }
}
