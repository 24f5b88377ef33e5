// Works out the pause before each song. This knows nothing of the store, so songs and setups go by
// number. All times are in seconds.
import ../share/clock { LengthSeconds }
import ./state { ChangeSeconds }

// A song, or else a break, which has no number.
pub data Row { song_number: Size?, seconds: LengthSeconds }

pub fn Row.is_break(self) -> Bool { @song_number is none }

pub type Part = plays(setup: Size) | sits_out | not_entered

// `parts` goes by song number, and `change_seconds[from][to]` by setup number.
pub data Player { parts: List<Part>, change_seconds: List<List<ChangeSeconds>> }
  where change_seconds.all(row => row.size == change_seconds.size)
    and parts.all(part => if part is :plays(setup) { setup < change_seconds.size } else { true })

// Everyone sits out a break. That alone makes it time off, with no pause before it.
pub fn Player.part(self, row: Row) -> Part {
  // The claims below read parts through this, so only its own would notice a mistake in it.
  claim result == match row.song_number {
    some(number) => if number < @parts.size { @parts[number] } else { Part.not_entered }
    none => Part.sits_out
  }

  @parts.get(row.song_number else return :sits_out) else :not_entered
}

// A change of setup, which can begin when the song at position `free_after` ends.
pub data Change { from: Size, to: Size, seconds: ChangeSeconds, free_after: Size }

// The change that a player has to make for the song at position `at`. Their first setup is ready
// before the show. Where a part isn't entered, they stay on stage with what they're holding.
pub fn Player.change_for(self, order: [Row], at: Size) -> Change? {
  require at < order.size
  claim if result is some(change) { change.free_after < at and @is_real(order, at, change) }
  claim every last in 0..at {
    if @must_change(order, last, at) { result is not none }
  }

  :plays(to) = @part(order[at]) else return none
  earlier = order[..at]
  last_played = try earlier.find_last_where(row => @part(row) is :plays(_))
  :plays(from) = @part(order[last_played]) else never
  if from == to { return none }

  free_after = earlier.find_last_where(row => @part(row) is not :sits_out) else never
  Change { from, to, seconds: @change_seconds[from][to], free_after }
}

// When a row begins and ends, counted from the start of the show, and the pause before it.
pub data RowTimes { pause: Int, start: Int, end: Int }

// How long the player has been off stage when the row before position `at` ends. That includes any
// breaks, and the pauses before the songs that they sat out.
pub fn Change.time_off(self, times: [RowTimes], at: Size) -> Int {
  require @free_after < at <= times.size

  times[at - 1].end - times[@free_after].end
}

// How much of their change a player has left when the row before position `at` ends.
pub fn Player.unfinished(self, order: [Row], times: [RowTimes], at: Size) -> Int {
  require at < order.size and at <= times.size

  change = @change_for(order, at) else return 0
  max(0, change.seconds - change.time_off(times, at))
}

// Returns the times of each row.
pub fn schedule(players: [Player], order: [Row]) -> List<RowTimes> {
  claim result.size == order.size
  claim every at in 0..order.size { follows_on(order, result, at) }
  claim every at in 0..order.size { pause_is_longest_change(players, order, result, at) }
  claim every player in players {
    every at in 0..order.size {
      every last in 0..at { player.has_time(order, result, last, at) }
    }
  }

  var times = List<RowTimes>()
  for at, row in order {
    invariant times.size == at
    invariant every done in 0..at { follows_on(order, times, done) }
    invariant every done in 0..at { pause_is_longest_change(players, order, times, done) }

    pause = longest_unfinished(players, order, times, at)
    start = (times.last()?.end else 0) + pause
    times.push(RowTimes { pause, start, end: start + row.seconds })
  }

  times
}

fn longest_unfinished(players: [Player], order: [Row], times: [RowTimes], at: Size) -> Int {
  require at < order.size and at <= times.size

  players.map(player => player.unfinished(order, times, at)).max() else 0
}

// The total of the pauses.
pub fn silence(players: [Player], order: [Row]) -> Int {
  // The claims about the best move rest on this.
  claim result == schedule(players, order).map(it => it.pause).sum()

  schedule(players, order).sum(it => it.pause)
}

// ## What's proved

// A row starts a pause after the one before it ends, and lasts its length.
spec fn follows_on(order: [Row], times: [RowTimes], at: Int) -> Bool {
  previous_end = if at == 0 { 0 } else { times[at - 1].end }
  times[at].start == previous_end + times[at].pause
    and times[at].end == times[at].start + order[at].seconds
}

// Nobody has more of a change left than the pause, and unless that's 0, someone has exactly as
// much.
pub spec fn pause_is_longest_change(
  players: [Player],
  order: [Row],
  times: [RowTimes],
  at: Int,
) -> Bool {
  pause = times[at].pause
  pause >= 0
    and every player in players { left_to_do(player, order, times, at) <= pause }
    and (pause == 0 or any player in players { left_to_do(player, order, times, at) == pause })
}

spec fn left_to_do(player: Player, order: [Row], times: [RowTimes], at: Int) -> Int {
  change = player.change_for(order, at) else return 0
  times[change.free_after].end + change.seconds - times[at - 1].end
}

// The player uses different setups at positions `last` and `at`, and none in between.
pub spec fn Player.must_change(self, order: [Row], last: Int, at: Int) -> Bool {
  @part(order[last]) is :plays(from)
    and @part(order[at]) is :plays(to)
    and from != to
    and every between in last + 1..at { @part(order[between]) is not :plays(_) }
}

// The change is one that the player has to make, it takes as long as they said, and their time off
// is the whole run of breaks, and of songs that they sit out, just before it.
spec fn Player.is_real(self, order: [Row], at: Int, change: Change) -> Bool {
  @part(order[at]) == :plays(change.to)
    and any last in 0..at {
      @must_change(order, last, at) and @part(order[last]) == :plays(change.from)
    }
    and change.seconds == @change_seconds[change.from][change.to]
    and @part(order[change.free_after]) is not :sits_out
    and every between in change.free_after + 1..at { @part(order[between]) is :sits_out }
}

// The harm to rule out is a song that starts while someone is still changing. This says so from the
// parts and the clock alone, without the code that finds the changes.
spec fn Player.has_time(self, order: [Row], times: [RowTimes], last: Int, at: Int) -> Bool {
  (:plays(from), :plays(to)) = (@part(order[last]), @part(order[at])) else return true
  not @must_change(order, last, at)
    or times[at].start - times[last].end >= @change_seconds[from][to]
}
