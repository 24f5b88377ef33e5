# Notes

## Rules that always hold
Who may see and do what:
- A visitor can only sign in or create an account. Anyone with an account can start a band, and leads it.
- Only a band's players can see anything of it, apart from its name and its leader's, which its invitation link shows. The site's staff and admins see no more of a band than any stranger.
- Nobody is put in a band by someone else. They join by the band's link, which only the leader is shown.
- A band has one leader, who is one of its players. Only the leader changes the band, its songs, its shows and their set lists, or removes another player.
- A band is never handed to a disabled account, and nobody can take one over, even if its leader is disabled.
- Players alone edit their own setups, change times and parts. Not even the leader can, though a part goes when its song is deleted, and everything goes with the band.

Names:
- No two players of a band are shown under the same name, and no new name or title passes for another by invisible characters.
- No name, title or note reorders the words, numbers or other names around it, on any screen or in print.

Pauses:
- A pause equals the longest unfinished change among the players, so no song starts before everyone who plays it has had the time that they asked for. A player is free from the end of their last song on stage, so breaks, songs that they sit out and the pauses between those all count.
- A break is time off for everyone. It isn't silence, and nobody is blamed for it.
- A player whose part hasn't been entered is on stage with the setup that they already hold. That needs no change and gives them no time off.
- The setup that a sheet says to start a set with agrees with its marks.

Changing a set list:
- A set list has only the band's songs and its own breaks, each at most once, and a move never loses one.
- A reordering made from an outdated list is refused. A list is outdated when its songs, its breaks or their order differ from what's saved, but not for a break's name or length. A suggested move is also outdated if it's no longer the best one, or saves a different time than was shown, and an Undo if it would now give a different list than when it was pressed.
- A swap puts the chosen song just where the old one was, and moves no third song and no break. If the chosen song is another that's on the list, as it's saved or as the leader's screen showed it, the swap is a *trade*. That's a reordering, and never takes a song off. A refused swap changes nothing, not even what Undo would do.
- Neither adding a song nor taking a suggestion ever displaces a set's kept opener or closer. The one exception is a set's lone song that's kept at both ends, which stays the opener when another is added.
- A suggestion never takes a song out of its set, and never moves a break. It saves just what it says, of the whole show's silence, and no other move that these rules allow saves more. If none saves anything, none is suggested.

## Other rules
Setups, parts and pauses:
- Everyone's first setup is ready before the show, so it needs no change, even if they sit out the opening songs.
- If several players tie for the longest unfinished change, each is named, and the pause counts toward each one's total.
- Parts belong to the song, so every show uses the current ones. A setup can't be deleted while a part uses it.
- The set list says whose parts are missing, as in "Bo for 2 songs". "Fill in the rest" enters only the songs that the player's screen showed as missing.

Shows, sets and breaks:
- A show whose date has passed is listed apart, and can still be edited or copied. A copy starts with the original's songs and ticks, and has its own copy of each break.
- A break is added straight after a song, ahead of any break that's there, and can then be dragged anywhere. Its name is "Interval" to begin with, and needn't be unique.
- Breaks divide a show into Set 1, Set 2 and so on, and songs are numbered straight through. A set may be empty, even the first or the last. A show without breaks has no set headings.
- The running time is music, silence and breaks. A set's length is its songs and the silences before them, including what's left of a change after the break that begins it.
- The timeline and the lists of shows draw a break to scale, but no wider than the average song with its silence, nor than a twelfth of all the music and silence.

Changing a set list:
- Of moves that save the same, the shortest is suggested, and then the one whose song comes first.
- A tick keeps whichever song is at that end of each set, and doesn't stop the leader from dragging, swapping or removing it. The ticks name their songs, and are shown once the list has two.
- A song is added at the end of the set that the leader chooses, which is the last to begin with, and from a screen that shows no breaks. While closers are kept it goes just before that set's, and the box for adding says so.
- "Swap for…" offers every other song of the band, with its length and any number that it has on this list, even if the list is full. Two songs can trade places across sets, and a break can't be swapped. A song that's swapped off the list stays among the band's songs with its parts.
- The boxes for adding and swapping search alike. A song whose whole title was typed is listed first, for Enter to pick.
- Adding or removing a song or a break, or a swap that isn't a trade, works from an outdated screen, and goes by the list and the ticks as they're saved. It's refused, with the reason, if the chosen song has been deleted, or if the list no longer has the song to swap, the song that a break was to follow or the break that began the chosen set. A trade gives those reasons before an outdated list.
- Undo takes back the last change to a set list, and a second Undo puts it back. It isn't offered until that change has been saved or has failed. A swap is one change, and moving a row to where it is, swapping a song for itself or editing a break is none. A break that Undo brings back has its latest name and length, and can't be edited while it's off the list.
- Deleting a song takes it off every set list, including those of past shows.

Sheets:
- A sheet marks a change at a break if it can begin just as that break does, and otherwise after the player's last song on stage.
- A sheet starts each set with the setup for the player's first song on stage in it. If that part is missing, it names the setup that they already hold, or their first setup if they've used none yet. A set in which they've entered no setup names none.

Players:
- Removing a player replaces the invitation link. The parts of someone who has left stop counting, and are there again if they rejoin. A leader has to hand the band over before leaving it.
- Anyone can change their own name, even to another's, and it changes in all of their bands.
- Of a band's players who have the same name, the one who joined first is shown plainly. Each later one, in joining order, gets the lowest number from 2 that makes a name which no other current player has or has been given, as in "Bo (2)". The numbers follow the band as it is now, and someone who rejoins is its newest player. Every screen, sheet and confirmation of the band uses them, but the link to "Your account" doesn't, and nor does an invitation, where a number would tell a stranger what another player is called.

Names and limits:
- Text is saved as it was typed. Wherever names or titles are compared, sorted or searched, capitals and the characters that Unicode calls default-ignorable don't count, and a run of spaces counts as one.
- A new name or title can't be blank when it's read in that way, and a song's or a setup's can't be the same as another of that band's songs or that player's setups. One that's already saved can be kept through an edit, even if it's blank or repeated.
- A name, title or note reads in the direction of its first letter, and a player's number stays on the right of their name. Hidden characters that have or set a direction have no effect outside the field where they're typed.
- A person's name has up to 100 characters, a band's, a song's or a show's up to 80, a setup's or a break's up to 30, and a note up to 120. A song or a break lasts from 0:01 to 59:59, a change up to 900 seconds, and a slot from 1 to 600 minutes.
- The limits are 30 bands for a person; 20 players, 300 songs and 200 shows for a band; 12 setups for a player; and 60 songs and 5 breaks for a set list.
