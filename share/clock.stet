// Lengths of time as a musician writes them.

// Gives "0:35", "3:45" or "1:02:10".
pub fn as_clock(seconds: Int) -> Text {
  rest = (seconds % 60).zero_pad(2)
  if seconds < 3600 { return "{seconds / 60}:{rest}" }
  "{seconds / 3600}:{(seconds / 60 % 60).zero_pad(2)}:{rest}"
}

expect [0, 35, 225, 3599, 3600, 3730].map(as_clock)
  == ["0:00", "0:35", "3:45", "59:59", "1:00:00", "1:02:10"]

pub type LengthSeconds = Int where 1 <= it < 3600

// How long a song or a break lasts. A bare number is refused, since "4" could mean minutes or
// seconds.
pub data Length { seconds: LengthSeconds }

pub Length is Shown {
  fn text(self) -> Text { as_clock(@seconds) }
}

pub Length is FromText {
  misfit = "must be minutes and seconds, such as 3:45"

  fn read(typed: Str) -> Length? {
    (before, some(after)) = typed.cut(':') else return none
    if before.size > 2 or after.size != 2 { return none }
    (minutes, seconds) = (try before.parse_digits(10), try after.parse_digits(10))
    if seconds >= 60 { return none }
    Length { seconds: try LengthSeconds.of(minutes * 60 + seconds) }
  }
}

expect Length.read("3:45") == Length { seconds: 225 }
expect Length.read(each("", "4", "3:5", "3:60", "0:00", "60:00", "-1:30", ":30", "1:02:10")) is none

test "a length reads back as it's shown" (length: Length) {
  expect Length.read("{length}") == length
}
