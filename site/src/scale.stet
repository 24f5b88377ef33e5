// How wide things are drawn. Everything is to scale, except that a long break is cut short so that
// it doesn't squash the songs.
import ./sets { Sets, total_length }

// `on_stage` is the show's music and silence. A break gets no more room than the average song, and
// less if there are few songs.
pub fn drawn_break(seconds: Int, on_stage: Int, song_count: Int) -> Int {
  min(seconds, max(1, on_stage / max(12, song_count)))
}

expect [1, 75, 76, 3599].map(seconds => drawn_break(seconds, 908, song_count: 5)) == [1, 75, 75, 75]
expect drawn_break(3599, on_stage: 60 * 180, song_count: 60) == 180
expect drawn_break(600, on_stage: 0, song_count: 0) == 1

// Places the seconds of a show along its timeline.
pub type Scale { breaks: List<DrawnBreak>, running_time: Int }

data DrawnBreak { start: Int, seconds: Int, drawn: Int }

pub fn Scale.new(sets: Sets, running_time: Int) -> Scale {
  on_stage = running_time - total_length(sets.breaks)
  breaks = sets.breaks.map(entry => DrawnBreak {
    start: entry.start,
    seconds: entry.length.seconds,
    drawn: drawn_break(entry.length.seconds, on_stage, sets.song_count()),
  })

  Scale { breaks, running_time }
}

// The width of what happens between these two seconds, as a percentage of the whole show's.
pub fn Scale.percent(self, from: Int, to: Int) -> F64 {
  ((@drawn_until(to) - @drawn_until(from)) * 10_000.0 / @drawn_until(@running_time)).round() / 100.0
}

fn Scale.drawn_until(self, second: Int) -> F64 {
  var drawn = F64(second)
  for it in @breaks {
    passed = (second - it.start).clamp(0, it.seconds)
    drawn -= F64(passed * (it.seconds - it.drawn)) / F64(it.seconds)
  }

  drawn
}
