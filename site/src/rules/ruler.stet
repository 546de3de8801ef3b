// The marks along the timeline.
import ./timecode { Rate }

const most_ticks = 10

pub data Tick { key frame: Int, text: Text }

// Marks round numbers of seconds from the start of the credits.
pub fn ticks(frames: Int, rate: Rate) -> List<Tick> {
  seconds = frames / rate.nominal
  step = [1, 2, 5, 10, 15, 30].first_where(it => seconds < it * most_ticks)
    else (seconds / (60 * most_ticks) + 1) * 60
  var found = List<Tick>(), second = 0
  while rate.frames_in(second * 1000, :down) < frames {
    text = "{second / 60}:{(second % 60).zero_pad(2)}"
    found.push(Tick { frame: rate.frames_in(second * 1000, :down), text })
    second += step
  }

  found
}

expect ticks(100, :fps_25).map(tick => tick.frame) == [0, 25, 50, 75]
expect ticks(3000, :fps_25).map(tick => tick.text)[3..6] == ["0:45", "1:00", "1:15"]
expect ticks(9_000_000, :fps_25).size <= most_ticks
