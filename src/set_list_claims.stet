// What's proved of a set list, in terms of what's sent to the page.
part of set_lists

spec fn every_pause_is_right(entries: [Entry]) -> Bool {
  every at in 0..entries.size {
    Entry { cues, pause, .. } = entries[at]
    name_the_slowest(cues, pause) and explain_the_silence(cues, pause) and keeps_time(entries, at)
  }
}

// ## Who is named

spec fn Cue.left_to_do(self) -> Int { @change?.unfinished else 0 }

// A player is named just if they have some of a change left, and nobody has more. The silence is
// what they have left.
spec fn name_the_slowest(cues: [Cue], pause: Int) -> Bool {
  every cue in cues {
    is_slowest = every other in cues { other.left_to_do() <= cue.left_to_do() }
    cue.causes_pause == (cue.left_to_do() > 0 and is_slowest)
      and if cue.causes_pause { cue.left_to_do() == pause }
  }
}

// The harms to rule out are a silence that nobody is named for, and blame where there's no silence.
spec fn explain_the_silence(cues: [Cue], pause: Int) -> Bool {
  pause >= 0 and (pause > 0) == any cue in cues { cue.causes_pause }
}

// Another is a silence, a change or blame that's put down to a break.
spec fn breaks_blame_nobody(entries: [Entry]) -> Bool {
  every entry in entries {
    if entry.is_break {
      entry.pause == 0 and every cue in entry.cues { cue.change is none and not cue.causes_pause }
    }
  }
}

// ## The clock and the totals

spec fn Entry.end(self) -> Int { @start + @length.seconds }

// A row starts a pause after the last one ends. A change's time off runs until that pause begins.
spec fn keeps_time(entries: [Entry], at: Int) -> Bool {
  entry = entries[at]
  pause_begins = if at == 0 { 0 } else { entries[at - 1].end() }
  entry.start == pause_begins + entry.pause and every cue in entry.cues {
    if cue.change is some(change) {
      0 <= change.free_after < at
        and change.time_off == pause_begins - entries[change.free_after].end()
        and change.unfinished == max(0, change.seconds - change.time_off)
    }
  }
}

spec fn Cue.is_for(self, id: Text, name: Text) -> Bool { @player_id == id and @player_name == name }

// `who` is the player's place in each entry's cues.
spec fn PlayerTotals.add_up(self, entries: [Entry], who: Int) -> Bool {
  every entry in entries { who < entry.cues.size and entry.cues[who].is_for(@id, @name) }
    and @change_count == entries.count(entry => entry.cues[who].change is not none)
    and @missing_count == entries.count(entry => entry.cues[who].part is :not_entered)
    and @silence_caused
      == entries.sum(entry => if entry.cues[who].causes_pause { entry.pause } else { 0 })
}

spec fn SetList.adds_up(self) -> Bool {
  @silence == @entries.sum(entry => entry.pause)
    and @running_time == @silence + @entries.sum(entry => entry.length.seconds)
    and every who in 0..@players.size { @players[who].add_up(@entries, who) }
}

// ## From the saved rows
// These go by ids, and not by the numbered form, so a mistake there can't be in them too.

// Each entry has its song or break as it's saved, and each cue what that player has saved.
spec fn show_saved_rows(entries: [Entry], db: State, band_id: Text, list: RunningOrder) -> Bool {
  every at in 0..entries.size {
    entry = entries[at]
    entry.id == list.row_ids[at]
      and entry.is_as_saved(db, band_id, list)
      and every cue in entry.cues { cue.is_as_saved(db, band_id, list, at) }
  }
}

spec fn Entry.is_as_saved(self, db: State, band_id: Text, list: RunningOrder) -> Bool {
  if list.breaks.get(@id) is some(saved) {
    return @is_break and @title == saved.name and @length.seconds == saved.seconds
  }

  not @is_break
    and access.saved_song(db, band_id, @id) is some(song)
    and (@title, @length.seconds) == (song.title, song.seconds)
}

// The cue has a change just if the player has to make one.
spec fn Cue.is_as_saved(self, db: State, band_id: Text, list: RunningOrder, at: Int) -> Bool {
  rows = PlayerRows { db, band_id, player_id: @player_id, list }
  rows.has_part(at, @part) and match @change {
    some(change) => rows.is_free_after(change.free_after, at) and any last in 0..at {
      rows.must_change(last, at) and rows.has_change(last, at, change)
    }
    none => every last in 0..at { not rows.must_change(last, at) }
  }
}

// What one player has saved for a set list.
data PlayerRows { db: State, band_id: Text, player_id: Text, list: RunningOrder }

// A break is time off for everyone.
spec fn PlayerRows.part(self, at: Int) -> state.Part? {
  id = @list.row_ids[at]
  if @list.breaks.has(id) { some(:sits_out) } else { @db.saved_part(@band_id, @player_id, id) }
}

spec fn PlayerRows.setup(self, id: Text) -> state.Setup? {
  access.saved_setup(@db, @band_id, @player_id, id)
}

spec fn PlayerRows.has_part(self, at: Int, shown: ShownPart) -> Bool {
  match shown {
    :plays(named) =>
      @part(at) is some(:plays(id)) and @setup(id) is some(setup) and setup.name == named.name
    :sits_out => @part(at) is some(:sits_out)
    :not_entered => @part(at) is none
  }
}

// They use different setups at positions `last` and `at`, and none in between.
spec fn PlayerRows.must_change(self, last: Int, at: Int) -> Bool {
  @part(last) is some(:plays(from))
    and @part(at) is some(:plays(to))
    and from != to
    and every between in last + 1..at { @part(between) is not some(:plays(_)) }
}

spec fn PlayerRows.has_change(self, last: Int, at: Int, change: ShownChange) -> Bool {
  (some(:plays(from_id)), some(:plays(to_id))) = (@part(last), @part(at)) else return false
  (some(from), some(to)) = (@setup(from_id), @setup(to_id)) else return false
  change.from.name == from.name
    and change.to.name == to.name
    and change.seconds == lineup.seconds_asked(from_id, to)
}

// They're on stage at position `last`, and then sit out every song and break before `at`.
spec fn PlayerRows.is_free_after(self, last: Int, at: Int) -> Bool {
  0 <= last < at
    and @part(last) is not some(:sits_out)
    and every between in last + 1..at { @part(between) is some(:sits_out) }
}

// ## Steps of the proof

spec fn have_cues_for(entries: [Entry], members: [Member]) -> Bool {
  every entry in entries {
    entry.cues.size == members.size and every who in 0..members.size {
      entry.cues[who].is_for(members[who].id, members[who].name)
    }
  }
}

proof fn ends_after_its_pauses_and_rows(entries: [Entry], count: Int) {
  require every_pause_is_right(entries) and 1 <= count <= entries.size

  spec played = entries[..count]
  claim entries[count - 1].end()
    == played.sum(entry => entry.pause) + played.sum(entry => entry.length.seconds)

  if count > 1 { ends_after_its_pauses_and_rows(entries, count - 1) }
}

// The member and the player are the numbered form of these rows.
spec fn PlayerRows.are_numbered_as(
  self,
  member: Member,
  player: timing.Player,
  order: [timing.Row],
) -> Bool {
  order.size == @list.row_ids.size
    and access.are_saved_setups(@db, @band_id, @player_id, member.setups)
    and member.has_times_of(player)
    and every at in 0..order.size { member.by_id(player.part(order[at])) == @part(at) }
}

proof fn numbering_keeps_changes(
  rows: PlayerRows,
  member: Member,
  player: timing.Player,
  order: [timing.Row],
  last: Int,
  at: Int,
) {
  require rows.are_numbered_as(member, player, order) and 0 <= last < at < order.size
  claim rows.must_change(last, at) == player.must_change(order, last, at)
}

proof fn cue_is_as_saved(
  db: State,
  band_id: Text,
  list: RunningOrder,
  band: Lineup,
  who: Size,
  order: [timing.Row],
  times: [RowTimes],
  at: Size,
) {
  require band.is_as_saved(db, band_id) and who < band.members.size
  require band.has_rows_of(list, order) and at < order.size and at < times.size
  claim if cue(band, who, order, times, at) returns shown {
    shown.is_as_saved(db, band_id, list, at)
  }

  (member, player) = (band.members[who], band.players[who])
  rows = PlayerRows { db, band_id, player_id: member.id, list }
  prove rows.are_numbered_as(member, player, order)
  prove every last in 0..at {
    rows.must_change(last, at) == player.must_change(order, last, at)
  } by {
    numbering_keeps_changes(rows, member, player, order, last, at)
  }
}
