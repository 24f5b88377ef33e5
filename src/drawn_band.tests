// A band that's made up from a seed. Each step is taken both on the server and in the model.
import calls { Edit }
import random
import server/scenarios { TestClient }
import ../share/clock { Length }
import ../share/kept_ends { KeptEnds }
import ./breaks { BreakDetails }
import ./model_band { Breaks, ModelBand, ModelPlayer, ModelSetup, with_song_added }
import ./orders
import ./parts { Part }
import ./sample_band { SampleBand, show_details }
import ./setups
import ./shows
import ./songs { SongDetails }
import ./suggestions

// `earlier` is the list before its last change, and `breaks` has every break that it has had.
pub data DrawnShow {
  id: Text,
  row_ids: List<Text> = [],
  earlier: List<Text> = [],
  breaks: Breaks = Map(),
  kept: KeptEnds = KeptEnds {},
}

pub fn DrawnShow.change_to(edit self, take row_ids: List<Text>) {
  @earlier = replace(edit @row_ids, row_ids)
}

pub data DrawnBand {
  real: SampleBand,
  rng: random.Rng,
  model: ModelBand = ModelBand {},
  shows: List<DrawnShow> = [],
  names_used: Int = 0,
}

// Gives the band some songs, setups and parts, and two shows. The second may have kept ends and
// breaks.
pub fn DrawnBand.new(real: SampleBand, seed: u64) -> DrawnBand {
  var band = DrawnBand { real, rng: random.new(seed) }
  for _ in 0..band.rng.below(8) + 2 { band.add_song() }
  for who, name in ["Ann", "Bo", "Cy"] {
    band.model.players.push(ModelPlayer { id: real.player_id(name), login: name, name })
    for _ in 0..band.pick([0, 2, 2, 3, 3, 4]) { band.add_setup(who) }
    for number in 0..band.model.players[who].setups.size { band.retime_setup(who, number) }
    for song_id in band.model.songs.keys() {
      if band.rng.below(8) > 0 { band.set_part(who, song_id) }
    }
  }

  for is_second in [false, true] { band.add_show(is_second) }
  band
}

pub fn DrawnBand.client(self, login: Str) -> TestClient {
  match login {
    "Ann" => @real.ann
    "Bo" => @real.bo
    else => @real.cy
  }
}

pub fn DrawnBand.pick<T: Copy + Owned>(edit self, choices: [T]) -> T {
  choices[@rng.below(choices.size)]
}

// There are few times, so that players often tie, or finish just as a song that they sit out ends.
fn DrawnBand.change_seconds(edit self) -> Int { @pick([0, 1, 10, 10, 11, 20, 20, 45]) }

// Names don't sort in the order that they're made, as ids do.
fn DrawnBand.new_name(edit self) -> Text {
  @names_used += 1
  "{@pick(['A', 'M', 'Z'])}{@names_used}"
}

pub fn DrawnBand.new_song(edit self) -> SongDetails {
  SongDetails { title: @new_name(), length: Length { seconds: @pick([1, 9, 10, 10, 20, 180]) } }
}

pub fn DrawnBand.add_song(edit self) {
  details = @new_song()
  @model.songs[@real.ann.send(Server.songs.add(@real.id, details))] = details
}

pub fn DrawnBand.add_setup(edit self, who: Size) {
  (name, seconds) = (@new_name(), @change_seconds())
  id = @client(@model.players[who].login).send(Server.setups.add(@real.id, name, seconds))
  @model.players[who].setups.push(ModelSetup { id, name, seconds })
}

pub fn DrawnBand.retime_setup(edit self, who: Size, number: Size) {
  player = @client(@model.players[who].login)
  id = copy @model.players[who].setups[number].id
  seen =
    player.send(Server.setups.mine(@real.id)).first_where(it => it.id == id)?.details else never
  var setup = ModelSetup { id, name: @new_name(), seconds: @change_seconds() }
  var typed = setups.SetupDetails { name: setup.name, seconds: setup.seconds }
  for other in copy @model.players[who].setups {
    if other.id == id or @rng.below(2) == 0 { continue }
    seconds = @change_seconds()
    setup.seconds_from[other.id] = seconds
    typed.origins.push(setups.Origin { id: other.id, seconds })
  }

  _ = player.send(Server.setups.update(@real.id, id, Edit.of(seen, typed)))
  @model.players[who].setups[number] = setup
}

pub fn DrawnBand.new_part(edit self, who: Size) -> Part {
  @pick(@model.players[who].setups.map(setup => Part.plays(setup.id)) + [Part.sits_out])
}

pub fn DrawnBand.set_part(edit self, who: Size, song_id: Str) {
  part = @new_part(who)
  @client(@model.players[who].login).send(Server.parts.set(song_id, @real.id, part))
  @model.players[who].parts[song_id] = part
}

pub fn DrawnBand.keep_ends(edit self, show_id: Str) -> KeptEnds {
  kept = KeptEnds { opener: @pick([true, false]), closer: @pick([true, false]) }
  @real.ann.send(Server.suggestions.keep_end(@real.id, show_id, :opener, kept.opener))
  @real.ann.send(Server.suggestions.keep_end(@real.id, show_id, :closer, kept.closer))
  kept
}

fn DrawnBand.add_show(edit self, is_second: Bool) {
  var show = DrawnShow { id: @real.ann.send(Server.shows.add(@real.id, none, show_details("Gig"))) }
  if is_second { show.kept = @keep_ends(show.id) }
  var song_ids = @model.songs.keys()
  @rng.shuffle(edit song_ids)
  for song_id in song_ids[@rng.below(3)..] {
    @real.ann.send(Server.orders.add_song(@real.id, show.id, song_id))
    show.change_to(with_song_added(show.row_ids, show.breaks, 0, song_id, show.kept))
  }

  if is_second {
    for _ in 0..@pick([0, 1, 1, 2, 3]) { @add_break(edit show) }
  }

  @shows.push(show)
}

// Most are shorter than a change.
pub fn DrawnBand.new_break(edit self) -> BreakDetails {
  BreakDetails { name: @new_name(), length: Length { seconds: @pick([1, 5, 9, 10, 20, 600]) } }
}

pub fn DrawnBand.add_break(edit self, edit show: DrawnShow) {
  song_ids = show.row_ids.filter(id => not show.breaks.has(id))
  if song_ids.is_empty() or show.row_ids.size - song_ids.size == 5 { return }
  (song_id, details) = (@pick(song_ids), @new_break())
  id = @real.ann.send(Server.breaks.add(@real.id, show.id, song_id, details))
  show.breaks[id] = details
  show.change_to(show.row_ids.flat_map(it => if it == song_id { [it, id] } else { [it] }))
}

// What Undo would make of the show's list.
pub fn DrawnBand.undone(self, show: DrawnShow) -> List<Text> {
  show.earlier.filter(id => @model.songs.has(id) or show.breaks.has(id))
}
