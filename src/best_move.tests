import ../share/clock { LengthSeconds }
import ./timing { played_out, random_show, songs_lasting, with_breaks }

// One player, who takes 30 seconds for any change. `setups` has theirs for each song.
fn best_for(
  setups: [Size],
  kept: KeptEnds = KeptEnds {},
  breaks: [(Size, LengthSeconds)] = [],
) -> BestMove? {
  parts = setups.map(setup => timing.Part.plays(setup))
  player = Player { parts, change_seconds: [[0, 30], [30, 0]] }
  find([player], with_breaks(songs_lasting(List.filled(setups.size, 60)), breaks), kept)
}

fn saves(saving: Int, from: Size, to: Size) -> BestMove {
  BestMove { move: Move { from, to }, saving }
}

test "nothing is suggested unless it saves time" {
  expect best_for([]) is none and best_for([0]) is none and best_for([0, 0, 1, 1]) is none
}

test "of equal moves, the shortest is suggested, and then the first" {
  expect best_for([0, 0, 0, 1, 0]) == saves(30, from: 3, to: 4)
}

test "a kept opener or closer stays where it is" {
  expect best_for([0, 0, 0, 1, 0], KeptEnds { closer: true }) == saves(30, from: 3, to: 0)
  expect best_for([0, 1, 0, 0, 0], KeptEnds { opener: true }) == saves(30, from: 1, to: 4)
  expect best_for([0, 0, 0, 1, 0], KeptEnds { opener: true, closer: true }) is none
}

test "no song is moved across a break, and nor is a break moved" {
  expect best_for([0, 1, 1, 0], breaks: [(2, 600)]) is none
  expect best_for([0, 0, 1, 1], breaks: [(each(0, 4), 600)]) is none
}

test "a move counts what it saves after a short break" {
  expect best_for([0, 1, 0], breaks: [(2, 10)]) == saves(20, from: 0, to: 1)
}

test "every set's kept opener or closer stays where it is" {
  both = KeptEnds { opener: true, closer: true }
  expect best_for([0, 1, 0, 1], KeptEnds { opener: true }, [(1, 600)]) == saves(30, from: 3, to: 4)
  expect best_for([1, 0, 1, 0], KeptEnds { closer: true }, [(3, 600)]) == saves(30, from: 0, to: 1)
  expect best_for([0, 1, 0, 1, 0, 1], both, [(3, 600)]) is none
}

test "when every move is played out, the best saves what the suggestion says" (seed: u64) {
  (players, order) = random_show(seed, 6)
  var least = played_out(players, order).sum()
  for song in order {
    others = order.filter(other => other != song)
    for at in 0..=others.size {
      least = min(least, played_out(players, others[..at] + [song] + others[at..]).sum())
    }
  }

  expect (find(players, order, KeptEnds {})?.saving else 0)
    == played_out(players, order).sum() - least
}
