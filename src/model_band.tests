// A band as NOTES.md describes it, which plays a show out a second at a time. It shares only types
// with the server, so don't call the server's helpers from here.
import ../share/kept_ends { KeptEnds }
import ../share/moves { Move }
import ./breaks { BreakDetails }
import ./set_lists { Cue, Entry, PlayerTotals, SetList, ShownChange, ShownPart, ShownSetup }
import ./songs { SongDetails }
import ./state { Part }
import ./suggestions { Suggestion }

// `seconds_from` goes by the id of the setup that's being put down.
pub data ModelSetup { id: Text, name: Text, seconds: Int, seconds_from: Map<Text, Int> = Map() }

// `login` is the name that they signed up with, and `parts` goes by song id.
pub data ModelPlayer {
  id: Text,
  login: Text,
  name: Text,
  has_left: Bool = false,
  setups: List<ModelSetup> = [],
  parts: Map<Text, Part> = Map(),
}

pub data ModelBand { players: List<ModelPlayer> = [], songs: Map<Text, SongDetails> = Map() }

// The current players, under the names that they're shown by.
pub fn ModelBand.present(self) -> List<ModelPlayer> {
  current = @players.filter(it => not it.has_left)
  var shown = List<ModelPlayer>()
  for who, player in current {
    var name = copy player.name, number = 2
    while has_name(current[..who], player.name) and has_name(current + shown, name) {
      name = "{player.name} ({number})"
      number += 1
    }

    shown.push(ModelPlayer { ..player, name })
  }

  shown
}

fn has_name(players: [ModelPlayer], name: Str) -> Bool {
  players.any(it => words_seen(it.name) == words_seen(name))
}

// These are the only invisible characters that drawn names have.
fn words_seen(name: Str) -> List<Text> {
  seen = name.replace("\u{200b}", "").replace("\u{ad}", "").lower_ascii()
  seen.words().list().map(word => Text(word))
}

fn ModelPlayer.shown_setup(self, id: Str) -> ShownSetup {
  number = @setups.find_where(setup => setup.id == id) else never
  ShownSetup { name: @setups[number].name, number }
}

pub fn ModelPlayer.shown_part(self, song_id: Str) -> ShownPart {
  match @parts.get(song_id) {
    some(:plays(id)) => :plays(@shown_setup(id))
    some(:sits_out) => :sits_out
    none => :not_entered
  }
}

data OnStage {
  player: ModelPlayer,
  totals: PlayerTotals,
  holding: Text? = none,
  last_on_stage: Int = 0,
  free_seconds: Int = 0,
}

fn OnStage.new(player: ModelPlayer, is_me: Bool) -> OnStage {
  ModelPlayer { id, name, .. } = player
  totals = PlayerTotals { id, name, is_me, change_count: 0, silence_caused: 0, missing_count: 0 }
  OnStage { player, totals }
}

// What the player has to do for the next song, before the band has waited for anyone.
fn OnStage.cue_for(self, song_id: Str) -> Cue {
  var change: ShownChange? = none
  if (@holding, @player.parts.get(song_id)) is (some(from), some(:plays(to))) and from != to {
    wanted = @player.setups.first_where(setup => setup.id == to) else never
    change = ShownChange {
      from: @player.shown_setup(from),
      to: @player.shown_setup(to),
      seconds: wanted.seconds_from.get(from) else wanted.seconds,
      free_after: @last_on_stage,
      time_off: @free_seconds,
      unfinished: 0,
    }
  }

  part = @player.shown_part(song_id)
  Cue { player_id: @player.id, player_name: @player.name, part, change, causes_pause: false }
}

// Returns how long the band waits. Whoever is still changing in its last second has caused that.
fn wait_until_ready(edit stage: List<OnStage>, edit cues: List<Cue>) -> Int {
  var waited = 0
  loop {
    is_changing =
      List.filled_by(cues.size, who => stage[who].free_seconds < (cues[who].change?.seconds else 0))
    if not is_changing.has(true) { return waited }
    waited += 1
    for who in 0..cues.size {
      stage[who].free_seconds += 1
      cues[who].causes_pause = is_changing[who]
      if is_changing[who] and edit cues[who].change is some(change) { change.unfinished += 1 }
    }
  }
}

fn OnStage.go_through(edit self, entry: Entry, cue: Cue, at: Int) {
  if cue.change is not none { @totals.change_count += 1 }
  if cue.causes_pause { @totals.silence_caused += entry.pause }
  if cue.part is :not_entered { @totals.missing_count += 1 }
  if @player.parts.get(entry.id) is some(:plays(id)) { @holding = id }
  if cue.part is :sits_out {
    @free_seconds += entry.length.seconds
  } else {
    @free_seconds = 0
    @last_on_stage = at
  }
}

// Nobody has anything to be ready for, and the clock runs for everyone.
fn OnStage.take_break(edit self, seconds: Int) -> Cue {
  @free_seconds += seconds
  Cue {
    player_id: @player.id,
    player_name: @player.name,
    part: :sits_out,
    change: none,
    causes_pause: false,
  }
}

// A row is a break if `breaks` has its id.
pub type Breaks = Map<Text, BreakDetails>

// The set list that `viewer` should be shown for these rows.
pub fn ModelBand.play_out(
  self,
  row_ids: [Text],
  breaks: Breaks,
  viewer: Str = "",
  undo_to: List<Text>? = none,
) -> SetList {
  var stage = @present().map(player => OnStage(player, is_me: player.login == viewer))
  var entries = List<Entry>(), clock = 0, silence = 0
  for at, id in row_ids {
    if breaks.get(id) is some(BreakDetails { name, length }) {
      var resting = List<Cue>()
      for edit person in stage { resting.push(person.take_break(length.seconds)) }
      entries.push(Entry {
        id,
        is_break: true,
        title: name,
        length,
        note: "",
        pause: 0,
        start: clock,
        cues: resting,
      })

      clock += length.seconds
      continue
    }

    var cues = stage.map(person => person.cue_for(id))
    pause = wait_until_ready(edit stage, edit cues)
    SongDetails { title, length, note } = @songs.get(id) else never
    entry = Entry { id, is_break: false, title, length, note, pause, start: clock + pause, cues }

    for who in 0..stage.size { stage[who].go_through(entry, entry.cues[who], at) }
    silence += pause
    clock += pause + entry.length.seconds
    entries.push(entry)
  }

  SetList { entries, players: stage.map(it => it.totals), silence, running_time: clock, undo_to }
}

pub fn with_row_moved(row_ids: [Text], move: Move) -> List<Text> {
  others = row_ids.filter(id => id != row_ids[move.from])
  others[..move.to] + [row_ids[move.from]] + others[move.to..]
}

pub fn with_song_swapped(row_ids: [Text], old_id: Text, chosen_id: Text) -> List<Text> {
  row_ids.map(id => if id == old_id { chosen_id } else if id == chosen_id { old_id } else { id })
}

// The songs of each set.
pub fn sets_of(row_ids: [Text], breaks: Breaks) -> List<List<Text>> {
  var sets: List<List<Text>> = [[]]
  for id in row_ids {
    if breaks.has(id) { sets.push([]) } else { sets[sets.size - 1].push(id) }
  }

  sets
}

// `set` counts from 0.
pub fn with_song_added(
  row_ids: [Text],
  breaks: Breaks,
  set: Size,
  id: Text,
  kept: KeptEnds,
) -> List<Text> {
  var sets = sets_of(row_ids, breaks)
  sets[set] = set_with_song(sets[set], id, kept)
  var rows = copy sets[0]
  for number, break_id in row_ids.filter(it => breaks.has(it)) {
    rows += [break_id] + sets[number + 1]
  }

  rows
}

fn set_with_song(song_ids: [Text], id: Text, kept: KeptEnds) -> List<Text> {
  closer = song_ids.last() else return [id]
  is_kept_opener = kept.opener and song_ids.first() == closer
  if not kept.closer or is_kept_opener { return song_ids + [id] }
  song_ids.filter(other => other != closer) + [id, closer]
}

// Whether a suggestion may turn the one set into the other.
fn may_become(before: [Text], after: [Text], kept: KeptEnds) -> Bool {
  before.sorted() == after.sorted()
    and (not kept.opener or before.first() == after.first())
    and (not kept.closer or before.last() == after.last())
}

// Plays the show out again after every move.
pub fn ModelBand.best_move(self, row_ids: [Text], breaks: Breaks, kept: KeptEnds) -> Suggestion? {
  (silence, sets) = (@play_out(row_ids, breaks).silence, sets_of(row_ids, breaks))
  var savers = List<Suggestion>()
  for from, id in row_ids {
    if breaks.has(id) { continue }
    for to in 0..row_ids.size {
      move = Move { from, to }
      afterward = with_row_moved(row_ids, move)
      new_sets = sets_of(afterward, breaks)
      if List.filled_by(sets.size, it => may_become(sets[it], new_sets[it], kept)).has(false) {
        continue
      }

      saving = silence - @play_out(afterward, breaks).silence
      if saving <= 0 { continue }
      set = new_sets.find_where(songs => songs.has(id)) else never
      earlier = new_sets[set][..new_sets[set].find(id) else never]
      savers.push(Suggestion {
        row_ids,
        move,
        saving,
        title: @songs[id].title,
        number: new_sets[..set].sum(songs => songs.size) + earlier.size + 1,
        follows: earlier.last().map(other => Text(@songs[other].title)),
        set_number: if sets.size > 1 { set + 1 } else { none },
      })
    }
  }

  savers.min_by(it => (-it.saving, (it.move.from - it.move.to).abs(), it.move.from, it.move.to))
}
