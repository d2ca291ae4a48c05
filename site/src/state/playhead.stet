// The time that the map shows.
import ../rules/ages { Age }
import ./desk

const seconds_to_play = 16.0

var position = 0.0
pub var is_playing = false

// While it plays, the time falls between steps, so that the lands glide.
pub live time = min(@position, F64(desk.span))
pub live age: Age = @time.round().to_int_clamped(0, ages.max_age)

pub fn go_to(wanted: Int) {
  @is_playing = false
  @position = F64(wanted.clamp(0, desk.span))
}

pub fn pause() { go_to(@age) }

pub fn toggle() {
  if @is_playing { return pause() }
  @position = F64(if @age == 0 { desk.span } else { @age })
  @is_playing = true
}

task play {
  run while @is_playing

  var last_frame = await Window.next_frame()
  while @position > 0.0 {
    now = await Window.next_frame()

    // A hidden tab gets no frames, so a long gap counts as a short one.
    seconds = min(now - last_frame, 100.0) / 1000.0
    last_frame = now
    @position = max(@time - seconds / seconds_to_play * F64(desk.span), 0.0)
  }

  @is_playing = false
}
