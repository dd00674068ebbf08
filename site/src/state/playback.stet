// The playhead.
import ../rules/months { Time, horizon }

const months_a_second = 18.0

// The page opens halfway through, where there's something to see.
pub var time: Time = horizon / 2
pub var is_playing = false

// The month whose rates are shown and edited. The very end has none of its own.
pub live month = min(@time, horizon - 1)

pub fn seek(to: Int) {
  @is_playing = false
  @time = to.clamp(0, horizon)
}

pub fn toggle() {
  if @time == horizon { @time = 0 }
  @is_playing = not @is_playing
}

task play {
  run while @is_playing

  var last_frame = await Window.next_frame(), due = 0.0
  while @time < horizon {
    now = await Window.next_frame()

    // A hidden tab gets no frames, so a long gap counts as a short one.
    due += min(now - last_frame, 250.0) / 1000.0 * months_a_second
    last_frame = now
    @time = min(@time + due.to_int_clamped(0, horizon), horizon)
    due -= due.floor()
  }

  @is_playing = false
}
