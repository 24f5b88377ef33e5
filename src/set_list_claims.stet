// What's proved of a set list, in terms of what's sent to the page.
part of set_lists

spec fn every_pause_is_right(entries: [Entry]) -> Bool {
  every at in 0..entries.size {
    Entry { cues, pause, .. } = entries[at]
    name_the_slowest(cues, pause) and explain_the_silence(cues, pause) and keeps_time(entries, at)
  }
}

// ## Who is named

spec fn Cue.left_to_do(self) -> Int { @change?.unfinished else 0 }

// A player is named just if they have some of a change left, and nobody has more. The silence is
// what they have left.
spec fn name_the_slowest(cues: [Cue], pause: Int) -> Bool {
  every cue in cues {
    is_slowest = every other in cues { other.left_to_do() <= cue.left_to_do() }
    cue.causes_pause == (cue.left_to_do() > 0 and is_slowest)
      and if cue.causes_pause { cue.left_to_do() == pause }
  }
}

// The harms to rule out are a silence that nobody is named for, and blame where there's no silence.
spec fn explain_the_silence(cues: [Cue], pause: Int) -> Bool {
  pause >= 0 and (pause > 0) == any cue in cues { cue.causes_pause }
}

// ## The clock and the totals

spec fn Entry.end(self) -> Int { @start + @song.length.seconds }

// A song starts a pause after the last one ends. A change's time off runs until that pause begins.
spec fn keeps_time(entries: [Entry], at: Int) -> Bool {
  entry = entries[at]
  pause_begins = if at == 0 { 0 } else { entries[at - 1].end() }
  entry.start == pause_begins + entry.pause and every cue in entry.cues {
    if cue.change is some(change) {
      0 <= change.free_after < at
        and change.time_off == pause_begins - entries[change.free_after].end()
        and change.unfinished == max(0, change.seconds - change.time_off)
    }
  }
}

// `who` is the player's place in each entry's cues.
spec fn PlayerTotals.add_up(self, entries: [Entry], who: Int) -> Bool {
  every entry in entries { who < entry.cues.size and entry.cues[who].player_id == @id }
    and @change_count == entries.count(entry => entry.cues[who].change is not none)
    and @missing_count == entries.count(entry => entry.cues[who].part is :not_entered)
    and @silence_caused
      == entries.sum(entry => if entry.cues[who].causes_pause { entry.pause } else { 0 })
}

spec fn SetList.adds_up(self) -> Bool {
  @silence == @entries.sum(entry => entry.pause)
    and @running_time == @silence + @entries.sum(entry => entry.song.length.seconds)
    and every who in 0..@players.size { @players[who].add_up(@entries, who) }
}

spec fn have_cues_for(entries: [Entry], members: [Member]) -> Bool {
  every entry in entries {
    entry.cues.size == members.size
      and every who in 0..members.size { entry.cues[who].player_id == members[who].id }
  }
}

proof fn ends_after_its_pauses_and_songs(entries: [Entry], count: Int) {
  require every_pause_is_right(entries) and 1 <= count <= entries.size

  spec played = entries[..count]
  claim entries[count - 1].end()
    == played.sum(entry => entry.pause) + played.sum(entry => entry.song.length.seconds)

  if count > 1 { ends_after_its_pauses_and_songs(entries, count - 1) }
}
