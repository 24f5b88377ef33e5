// Finds the single move within a set that saves the most silence. It times the whole show for each
// move, since one can alter pauses far from either of its ends, through the players who are sitting
// out and across a short break.
import ../share/kept_ends { KeptEnds }
import ../share/moves { Move, moved }
import ./timing { Player, Row, silence }

pub data BestMove { move: Move, saving: Int }

// Returns none if no move saves anything.
pub fn find(players: [Player], order: [Row], kept: KeptEnds) -> BestMove? {
  claim if result is some(found) { found.saving > 0 and is_sound(players, order, kept, found) }
  claim every from in 0..order.size {
    none_saves_more(players, order, kept, from, order.size, result?.saving else 0)
  }

  current = silence(players, order)
  var best = BestMove { move: Move { from: 0, to: 0 }, saving: 0 }
  for from in 0..order.size {
    // The best so far is a real move, and none that has been tried saves more.
    invariant is_sound(players, order, kept, best)
    invariant every done in 0..from {
      none_saves_more(players, order, kept, done, order.size, best.saving)
    }

    spec saving_so_far = best.saving
    for to in 0..order.size {
      invariant is_sound(players, order, kept, best) and best.saving >= saving_so_far
      invariant none_saves_more(players, order, kept, from, to, best.saving)

      if order[min(from, to)..=max(from, to)].any(row => row.is_break()) { continue }
      if is_kept_end(order, kept, from) or is_kept_end(order, kept, to) { continue }
      tried = BestMove {
        move: Move { from, to },
        saving: current - silence(players, moved(order, from, to)),
      }

      if tried.beats(best) { best = tried }
    }
  }

  if best.saving > 0 { best } else { none }
}

fn is_kept_end(order: [Row], kept: KeptEnds, at: Size) -> Bool {
  opens_set = at == 0 or order[at - 1].is_break()
  closes_set = at == order.size - 1 or order[at + 1].is_break()
  (kept.opener and opens_set) or (kept.closer and closes_set)
}

// Of two moves that save the same, the shorter disturbs the set less.
fn BestMove.beats(self, other: BestMove) -> Bool {
  @saving > other.saving or (@saving == other.saving and @distance() < other.distance())
}

fn BestMove.distance(self) -> Int { (@move.from - @move.to).abs() }

// ## What's proved

// The rows that the move shifts are all songs, and so in one set. If that set's opener is kept, it
// has another song before them, and if its closer is, another after them.
spec fn is_allowed(order: [Row], kept: KeptEnds, from: Size, to: Size) -> Bool {
  first = min(from, to) - (if kept.opener { 1 } else { 0 })
  last = max(from, to) + (if kept.closer { 1 } else { 0 })
  0 <= first and last < order.size and every at in first..=last { not order[at].is_break() }
}

spec fn saving_of(players: [Player], order: [Row], from: Size, to: Size) -> Int {
  silence(players, order) - silence(players, moved(order, from, to))
}

// No move from `from` to a place before `end` saves more than `most`.
pub spec fn none_saves_more(
  players: [Player],
  order: [Row],
  kept: KeptEnds,
  from: Size,
  end: Size,
  most: Int,
) -> Bool {
  every to in 0..end {
    if is_allowed(order, kept, from, to) { saving_of(players, order, from, to) <= most }
  }
}

// Unless it's the placeholder that saves nothing, the move is allowed, and saves what it says.
pub spec fn is_sound(players: [Player], order: [Row], kept: KeptEnds, best: BestMove) -> Bool {
  Move { from, to } = best.move
  best.saving == 0
    or (best.saving > 0
      and is_allowed(order, kept, from, to)
      and best.saving == saving_of(players, order, from, to))
}
