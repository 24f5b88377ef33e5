// These tests break each rule in `State.rules` on purpose. The mutations never do, so nothing else
// would notice if a rule were weakened or removed. The same works for a rule that you add.
import calls { Seen }

// Ann leads a band, and Bo plays the banjo on its one song.
pub fn sample_state() -> State {
  var sample = State {}
  sample.bands.insert("owls", band_of("ann", ["ann", "bo"]))
  sample.songs.insert(("owls", "dusk"), Private("owls", Song {
    title: "Dusk",
    seconds: 60,
    note: "",
  }))

  sample.setups.insert(("owls", "bo", "banjo"), Private("owls", Setup {
    name: "Banjo",
    seconds: 40,
  }))

  sample.setups.insert(("owls", "bo", "kazoo"), Private("owls", Setup {
    name: "Kazoo",
    seconds: 1,
  }))

  sample.invitations.insert("owls", Private("owls", Invitation { code: "xyz" }))
  sample.shows.insert(("owls", "cellar"), Private("owls", Show {
    ..the_attic(),
    name: "The Cellar",
  }))

  sample.parts.insert(("owls", "bo", "dusk"), :plays("banjo"))
  sample.orders.insert(("owls", "cellar"), RunningOrder.in_same_order([], ["dusk"], Map()))
  sample
}

fn band_of(leader_id: Str, player_ids: List<Text>, name: Name = "Night Owls") -> Band {
  Band { name, leader_id, player_ids }
}

// Returns whether the rules let `user_id` make this edit to the sample.
fn is_allowed(user_id: Str, role: Int = 0, make_edit: fn(edit State)) -> Bool {
  before = sample_state()
  var after = copy before, tx = saved_state.fake_tx(user_id, Moment.epoch(), role)
  make_edit(edit after)
  saved_state.run_rules(before, after, edit tx)
  tx.broken_rule is none  // It's an Error, whose text() is the rule's message, or else its name.
}

test "only staff can set someone else's name" {
  expect is_allowed("ann", current => current.names.put("ann", "Ann"))
  expect not is_allowed("bo", current => current.names.put("ann", "Ann"))
  expect is_allowed("bo", Role.staff.rank(), current => current.names.put("ann", "Ann"))
}

test "only its leader changes a band" {
  user = each("ann", "bo", "mal")
  changed = each(band_of("ann", ["ann", "bo"], name: "Larks"), band_of("bo", ["ann", "bo"]))
  expect is_allowed(user, db => db.bands.put("owls", changed)) == (user == "ann")
  expect is_allowed(user, db => db.bands.put("owls", band_of("ann", ["ann"]))) == (user != "mal")
}

test "nobody is put in a band by someone else" {
  (user, band_id) = (each("ann", "cy"), each("owls", "larks"))
  with_cy = if band_id == "owls" {
    band_of("ann", ["ann", "bo", "cy"])
  } else {
    band_of("cy", ["cy"])
  }

  expect is_allowed(user, db => db.bands.put(band_id, with_cy)) == (user == "cy")
}

test "no band is handed to a disabled account" {
  (is_disabled, was_leader) = (each(false, true), each(false, true))
  var tx = saved_state.fake_tx("ann", Moment.epoch())
  cy = members.add_account(edit tx, "cy", members.no_password(), database).to_member().id
  if is_disabled {
    members.disable(edit tx, cy, members.allowed_by_app(), database)
  }

  // Ann leaves a band that Cy then leads.
  var before = State {}
  before.bands.insert("owls", band_of(if was_leader { cy } else { "ann" }, ["ann", cy]))
  var after = copy before
  after.bands.put("owls", band_of(cy, [cy]))
  saved_state.run_rules(before, after, edit tx)
  expect (tx.broken_rule is none) == (was_leader or not is_disabled)
}

test "only the leader makes an invitation link" {
  (user, link) = (each("ann", "bo", "mal"), Private("owls", Invitation { code: "abc" }))
  expect is_allowed(user, db => db.invitations.put("owls", link)) == (user == "ann")
}

test "only the leader changes a band's songs" {
  (user, song) =
    (each("ann", "bo", "mal"), Private("owls", Song { title: "Dawn", seconds: 90, note: "" }))
  expect is_allowed(user, db => db.songs.put(("owls", "dawn"), song)) == (user == "ann")
}

test "players alone edit their own setups" {
  (user, banjo) = (each("ann", "bo", "mal"), Private("owls", Setup { name: "Banjo", seconds: 5 }))
  expect is_allowed(user, db => db.setups.put(("owls", "bo", "banjo"), banjo)) == (user == "bo")
  expect is_allowed(user, db => db.setups.remove(("owls", "bo", "kazoo"))) == (user == "bo")
  expect not is_allowed("mal", db => db.setups.put(("owls", "mal", "banjo"), banjo))
}

test "players alone edit their own parts" {
  user = each("ann", "bo", "mal")
  expect is_allowed(user, db => db.parts.put(("owls", "bo", "dusk"), :sits_out)) == (user == "bo")
  expect is_allowed(user, db => db.parts.remove(("owls", "bo", "dusk"))) == (user == "bo")
  expect not is_allowed("mal", db => db.parts.put(("owls", "mal", "dusk"), :sits_out))
}

test "a part's song and setup exist" {
  expect not is_allowed("bo", db => db.parts.put(("owls", "bo", "noon"), :sits_out))
  expect not is_allowed("ann", db => db.parts.put(("owls", "ann", "dusk"), :plays("banjo")))
  expect not is_allowed("bo", db => db.setups.remove(("owls", "bo", "banjo")))
}

test "a deleted song leaves nothing that refers to it" {
  (clears_part, clears_order) = (each(false, true), each(false, true))
  expect is_allowed("ann", db => {
    db.songs.remove(("owls", "dusk"))
    if clears_part { db.parts.remove(("owls", "bo", "dusk")) }
    if clears_order { db.orders.remove(("owls", "cellar")) }
  }) == (clears_part and clears_order)
}

fn the_attic() -> Show {
  Show { name: "The Attic", date: time.date(Moment.epoch()), slot_minutes: none }
}

test "only the leader changes a band's shows" {
  (user, show) = (each("ann", "bo", "mal"), the_attic())
  expect is_allowed(user, db => db.shows.put(("owls", "attic"), Private("owls", show)))
    == (user == "ann")
}

fn may_order(user_id: Str, song_ids: List<Text>, made_from: List<Text>) -> Bool {
  order = RunningOrder.reordered(Seen.of(made_from), song_ids, Map())
  is_allowed(user_id, db => db.orders.put(("owls", "cellar"), order))
}

test "a set list is changed only by the leader, from the current list, to the band's songs" {
  expect may_order("ann", [], ["dusk"])
  expect not may_order("bo", [], ["dusk"])
  expect not may_order("ann", [], [])
  expect not may_order("ann", ["dusk", "noon"], ["dusk"])
}

test "only the leader adds or edits a break, and adding one takes the current list" {
  (user, tea) = (each("ann", "bo", "mal"), running_order.Break { name: "Tea", seconds: 60 })
  saved = sample_state().orders.get(("owls", "cellar")) else never
  edited = saved.with_break_details("tea", tea)
  order = each(copy edited, edited.with_row("tea", 1))
  expect is_allowed(user, db => db.orders.put(("owls", "cellar"), order)) == (user == "ann")

  outdated = RunningOrder.reordered(Seen.of([]), ["dusk", "tea"], edited.breaks)
  expect not is_allowed("ann", db => db.orders.put(("owls", "cellar"), outdated))
}

test "a deleted band leaves nothing behind" {
  expect not is_allowed("ann", db => db.bands.remove("owls"))
}

test "only its leader deletes a band, and then from every table" {
  user = each("ann", "bo")
  forgotten = each("nothing", "invitations", "songs", "shows", "orders", "setups", "parts")
  expect is_allowed(user, db => {
    db.bands.remove("owls")
    if forgotten != "invitations" { db.invitations.remove("owls") }
    if forgotten != "songs" { _ = db.songs.remove_range(:under("owls")) }
    if forgotten != "shows" { _ = db.shows.remove_range(:under("owls")) }
    if forgotten != "setups" { _ = db.setups.remove_range(:under("owls")) }
    if forgotten != "parts" { _ = db.parts.remove_range(:under("owls")) }

    // A list that still had the song would break another rule too.
    db.orders.put(("owls", "cellar"), RunningOrder.in_same_order(["dusk"], [], Map()))
    if forgotten != "orders" { db.orders.remove(("owls", "cellar")) }
  }) == (user == "ann" and forgotten == "nothing")
}

test "a private row belongs to the band in its key" {
  owner = each("owls", "larks")
  link = Private(owner, Invitation { code: "abc" })
  song = Private(owner, Song { title: "Dawn", seconds: 90, note: "" })
  show = Private(owner, the_attic())
  setup = Private(owner, Setup { name: "Harp", seconds: 5 })
  expect [
    is_allowed("ann", db => db.invitations.put("owls", link)),
    is_allowed("ann", db => db.songs.put(("owls", "dawn"), song)),
    is_allowed("ann", db => db.shows.put(("owls", "attic"), show)),
    is_allowed("ann", db => db.setups.put(("owls", "ann", "harp"), setup)),
  ] == [owner == "owls"; 4]
}
