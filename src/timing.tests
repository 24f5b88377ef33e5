import random

const guitar = Part.plays(0)
const banjo = Part.plays(1)

fn player(parts: List<Part>, to_banjo: ChangeSeconds, to_guitar: ChangeSeconds = 0) -> Player {
  Player { parts, change_seconds: [[0, to_banjo], [to_guitar, 0]] }
}

pub fn songs_lasting(lengths: [LengthSeconds]) -> List<Row> {
  List.filled_by(lengths.size, number => Row { song_number: number, seconds: lengths[number] })
}

fn pauses(players: [Player], lengths: [LengthSeconds]) -> List<Int> {
  schedule(players, songs_lasting(lengths)).map(it => it.pause)
}

test "changes overlap, so a pause is the longest and not their sum" {
  band = [player([guitar, banjo, guitar], 40, 10), player([guitar, banjo, guitar], 25, 15)]
  expect pauses(band, [60, 60, 60]) == [0, 40, 15]
}

test "sitting out counts toward a change" {
  band = [player([guitar, :sits_out, banjo], 90)]
  expect pauses(band, [200, 70, 200]) == [0, 0, 20]
  expect pauses(band, [200, each(90, 91), 200]) == [0, 0, 0]
  expect pauses([player([guitar, :sits_out, :sits_out, banjo], 90)], [9, 30, 45, 9])
    == [0, 0, 0, 15]
}

test "so does a pause that someone else causes meanwhile" {
  band = [player([guitar, :sits_out, banjo], 90), player([guitar, banjo, banjo], 12)]
  expect pauses(band, [200, 70, 200]) == [0, 12, 8]
}

test "time off can't be saved up for a later change" {
  expect pauses([player([guitar, :sits_out, guitar, banjo], 30)], [60, 60, 60, 60]) == [0, 0, 0, 30]
}

test "a player's first setup is ready before the show" {
  expect pauses([player([each(:sits_out, :not_entered), banjo], 900)], [5, 5]) == [0, 0]
}

test "a part that isn't entered gives no time off" {
  expect pauses([player([guitar, :not_entered, banjo], 30)], [60, 60, 60]) == [0, 0, 30]
  expect pauses([player([guitar, :not_entered, :sits_out, banjo], 30)], [60, 60, 10, 60])
    == [0, 0, 0, 20]
}

// Each of `breaks` is a position among the rows, and a length.
pub fn with_breaks(songs: [Row], breaks: [(Size, LengthSeconds)]) -> List<Row> {
  var order: List<Row> = copy songs
  for (at, seconds) in breaks { order.insert(at, Row { song_number: none, seconds }) }
  order
}

// Every song lasts a minute.
fn pauses_around(one: Player, breaks: [(Size, LengthSeconds)]) -> List<Int> {
  order = with_breaks(songs_lasting(List.filled(one.parts.size, 60)), breaks)
  schedule([one], order).map(it => it.pause)
}

test "what's left of a change after a break is a pause before the next song" {
  one = player([guitar, banjo], 90)
  expect pauses_around(one, [(1, 89)]) == [0, 0, 1]
  expect pauses_around(one, [(1, each(90, 3599))]) == [0, 0, 0]
  expect pauses_around(one, [(1, 50), (2, 15)]) == [0, 0, 0, 25]
  expect pauses_around(one, [(0, 600), (3, 600)]) == [0, 0, 90, 0]
}

test "a break adds to the time that's spent sitting out on either side of it" {
  one = player([guitar, :sits_out, banjo], 90)
  expect pauses_around(one, [(each(1, 2), 10)]) == [0, 0, 0, 20]
}

test "a part that isn't entered is on stage for its song, but not for a break" {
  one = player([guitar, :not_entered, banjo], 90)
  expect pauses_around(one, [(1, 10)]) == [0, 0, 0, 90]
  expect pauses_around(one, [(2, 10)]) == [0, 0, 0, 80]
}

test "an empty list or an empty stage has no silence" {
  expect pauses([player([], 30)], []).is_empty() and pauses([], [60, 60]) == [0, 0]
}

// ## Against a show that's played out a second at a time

type Few = Int where 0 <= it <= 7

// A small show, in which songs and breaks are often shorter than changes.
pub fn random_show(seed: u64, song_count: Int, break_count: Int = 0) -> (List<Player>, List<Row>) {
  var rng = random.new(seed), players = List<Player>(), order = List<Row>()
  choices = [guitar, banjo, :plays(2), :sits_out, :sits_out, :not_entered]
  for _ in 0..3 {
    parts = List.filled_by(song_count, _ => choices[rng.below(choices.size)])
    change_seconds = List.filled_by(3, _ => List.filled_by(3, _ => ChangeSeconds(rng.below(40))))
    players.push(Player { parts, change_seconds })
  }

  for number in 0..song_count {
    order.push(Row { song_number: number, seconds: rng.below(20) + 1 })
  }

  for _ in 0..break_count {
    order.push(Row { song_number: none, seconds: rng.below(20) + 1 })
  }

  rng.shuffle(edit order)
  (players, order)
}

data OnStage { player: Player, holding: Size? = none, free_seconds: Int = 0 }

fn OnStage.is_ready(self, number: Size) -> Bool {
  (some(from), :plays(to)) = (@holding, @player.parts[number]) else return true
  from == to or @free_seconds >= @player.change_seconds[from][to]
}

// The band waits, a second at a time, until everyone is ready.
pub fn played_out(players: [Player], order: [Row]) -> List<Int> {
  var stage = players.map(one => OnStage { player: one }), waits = List<Int>()
  for row in order {
    number = row.song_number else {
      waits.push(0)
      for edit person in stage { person.free_seconds += row.seconds }
      continue
    }

    var waited = 0
    while not stage.all(person => person.is_ready(number)) {
      waited += 1
      for edit person in stage { person.free_seconds += 1 }
    }

    waits.push(waited)
    for edit person in stage {
      part = person.player.parts[number]
      person.free_seconds = if part is :sits_out { person.free_seconds + row.seconds } else { 0 }
      if part is :plays(setup) { person.holding = setup }
    }
  }

  waits
}

test "the pauses are those of a band that waits until everyone is ready" (seed: u64, count: Few) {
  (players, order) = random_show(seed, count, break_count: each(0, 1, 3))
  expect schedule(players, order).map(it => it.pause) == played_out(players, order)
}
