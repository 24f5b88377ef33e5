// How wide things are drawn. Everything is to scale, except that a long break is cut short so that
// it doesn't squash the songs.
import ../../src/set_lists { Entry, SetList }
import ./sets { break_seconds }

// `on_stage` is the show's music and silence.
pub fn drawn_break(seconds: Int, on_stage: Int) -> Int { min(seconds, max(1, on_stage / 12)) }

expect [1, 75, 76, 3599].map(seconds => drawn_break(seconds, on_stage: 908)) == [1, 75, 75, 75]
expect drawn_break(600, on_stage: 0) == 1

// Places the seconds of a show along its timeline.
pub type Scale { breaks: List<DrawnBreak>, running_time: Int }

data DrawnBreak { start: Int, seconds: Int, drawn: Int }

pub fn Scale.new(list: SetList) -> Scale {
  on_stage = list.running_time - break_seconds(list.entries)
  breaks = list.entries.filter(entry => entry.is_break).map(entry => DrawnBreak {
    start: entry.start,
    seconds: entry.length.seconds,
    drawn: drawn_break(entry.length.seconds, on_stage),
  })

  Scale { breaks, running_time: list.running_time }
}

// The width of what happens between these two seconds, as a percentage of the whole show's.
pub fn Scale.percent(self, from: Int, to: Int) -> F64 {
  ((@drawn_until(to) - @drawn_until(from)) * 10_000.0 / @drawn_until(@running_time)).round() / 100.0
}

fn Scale.drawn_until(self, second: Int) -> F64 {
  var drawn = F64(second)
  for it in @breaks {
    passed = (second - it.start).clamp(0, it.seconds)
    drawn -= F64(passed * (it.seconds - it.drawn)) / F64(it.seconds)
  }

  drawn
}
