# Notes

## Open questions
None.

## Rules that always hold
Who may see and do what:
- A visitor can only sign in or create an account. Anyone with an account can start a band, and leads it.
- Only a band's players can see anything of it, apart from its name and its leader's, which its invitation link shows. The site's staff and admins look after accounts, and see no more of a band than any stranger.
- Nobody is put in a band by someone else. They join by the band's link, which only the leader is shown.
- A band has one leader, who is one of its players. Only the leader changes the band, its songs, its shows, their order and their breaks, or removes another player.
- A band is never handed to a disabled account, and nobody can take one over, even if its leader is disabled.
- No two players of a band are shown under the same name.
- No new name or title passes for another by invisible characters.
- No name, title or note reorders the words, numbers or other names around it, on any screen or in print.
- Players alone edit their own instruments, change times and parts. Not even the leader can, though a part goes when its song is deleted, and everything goes with the band.

The set list:
- A pause equals the longest unfinished change among the players, after counting breaks and any time they've spent sitting out. The pauses count toward that time, since a player is free from the end of the last song that they played.
- A break is time off for everyone. It isn't silence, and nobody is blamed for it.
- A player whose part hasn't been entered is on stage with the setup that they already hold. That needs no change and gives them no time off.
- The setup that a sheet says to start a set with agrees with its marks.
- No song starts before everyone who plays it has had the time that they asked for.
- A reordering made from an outdated list is refused, and that includes a swap in which two songs trade places. A list is outdated when its songs, its breaks or their order differ from what's saved, but not for a break's name or length. A suggested move is also outdated if it's no longer the best one, or saves a different time than was shown, and an Undo if it would now give a different list than when it was pressed.
- A move never loses or repeats a song or a break. A set list has only the band's songs and its own breaks, each at most once.
- A swap puts the chosen song just where the old one was, and moves no third song and no break. Only the leader can swap, and a refused swap changes nothing, not even what Undo would do.
- A swap that the leader's screen showed as a trade never takes a song off the list.
- Neither adding a song nor taking a suggestion ever displaces a set's kept opener or closer. The one exception is a set's lone song that's kept at both ends, which stays the opener when another is added.
- A suggestion never takes a song out of its set, and never moves a break. It saves just what it says, of the whole show's silence, and no other such move saves more. If none saves anything, none is suggested.

## Other rules
- A *setup* is an instrument or a tuning. Its player says how long it takes to change to it, and may give another time for coming from a particular setup.
- Everyone's first setup is ready before the show, so it needs no change, even if they sit out the opening songs.
- The set list says whose parts are missing, as in "Bo for 2 songs", since its figures may move.
- "Fill in the rest" enters only the songs that the player's screen showed as missing. One that the leader has added since is still to enter.
- If several players tie for the longest unfinished change, each is named, and the pause counts toward each one's total.
- A move takes one song to another place. Of moves that save the same, the shortest is suggested, and then the one whose song comes first.
- The leader can keep every set's opener, or every set's closer, in place. They may still drag, swap or remove any song, and a tick then keeps whichever song is at that end. Each tick names its songs, and they're shown once the list has two songs. A copy of a show starts with the original's ticks, and has its own copy of each break.
- A song is added to the set that the leader chooses, which is the last to begin with. While closers are kept, it goes just before that set's, and the box for adding says so. It then goes last in the set only if that's empty, or if its one song is also the kept opener.
- "Swap for…" offers every other song of the band, with its length and any number that it has on this list, and is searched as the box for adding is. If the chosen song is on the list, the two trade places, even across sets. Otherwise the old one comes off the list, and stays among the band's songs with its parts. A full list can have a swap, and a break can't be swapped.
- In both boxes, an offered song whose whole title is what was typed, compared as titles are, is listed first, for Enter to pick. The others keep their order.
- A swap counts as a trade if the chosen song is on the list, either as the leader's screen showed it or as it's saved. Any other swap works from an outdated list, and goes by the saved one. A swap is refused, with the reason, if the old song is no longer on the list, or the chosen one has been deleted. Those reasons come before an outdated list.
- A break is a row of the list. It's added straight after a song, ahead of any break that's there, and can then be dragged anywhere. Its name isn't blank, is "Interval" to begin with, and needn't be unique.
- Breaks divide a show into Set 1, Set 2 and so on, and songs are numbered straight through. A set may be empty, even the first or the last, and its breaks still take their time. A show without breaks has no set headings.
- The running time is music, silence and breaks. A set's length is its songs and the silences before them, including what's left of a change after the break that begins it.
- The lists of shows compare every show that has a slot with it, with breaks or without.
- The timeline and the lists of shows draw a break to scale, but no wider than the average song with its silence, nor than a twelfth of all the music and silence.
- A sheet marks a change at a break if it can begin just as that break does, and otherwise after the player's last song on stage.
- A sheet starts each set with the setup for the player's first song on stage in it. If that part is missing, it names the setup that they already hold, or their first setup if they've used none yet. A set in which they've entered no setup names none.
- Undo takes back the last change to a set list, and a second Undo puts it back. It isn't offered until that change has been saved or has failed, and it doesn't bring back a song that has been deleted. A swap is one change, and if its old song has since been deleted, Undo just takes the chosen one off. Moving a row to where it already is doesn't count as a change, and nor does swapping a song for itself or editing a break. A break that Undo brings back has its latest name and length, and can't be edited while it's off the list.
- Adding or removing a song or a break isn't a reordering, so it can be done from an outdated list. It goes by the list and the ticks as they're saved. Adding is refused if the song that a break was to follow, or the break that began the chosen set, is no longer on the list. From a screen that shows no breaks, a song goes in the last set.
- Deleting a song takes it off every set list, including those of past shows, and leaves those lists with nothing to undo. A setup can't be deleted while a part uses it.
- Parts belong to the song, so every show uses the current ones. A show whose date has passed is listed apart, and can still be edited or copied.
- Every player can read and print the others' sheets.
- Removing a player replaces the invitation link. The parts of someone who has left stop counting, and are there again if they rejoin.
- A leader has to hand the band over before leaving it.
- Anyone can change their own name, to any that isn't blank and has up to 100 characters, even if it's another's. It changes in all of their bands.
- Of a band's players who have the same name, compared as titles are, the one who joined first is shown plainly. Each later one, in joining order, gets the lowest number from 2 that makes a name which no other current player has or has been given, as in "Bo (2)". The numbers follow the band as it is now, and someone who rejoins is its newest player.
- Every screen, sheet and confirmation of a band uses those numbered names. The link to "Your account" has the person's own name, and so does an invitation for its leader, since a number would tell a stranger what another player is called.
- A name, title or note reads in the direction of its first letter, so Arabic and Hebrew read from right to left. A player's number stays on the right of their name. Hidden characters that have or set a direction have no effect outside the field where they're typed.
- Within a band no two songs have the same title, and no player has two setups with the same name, whatever the capitals.
- Wherever titles or names are compared, sorted or searched, a run of spaces counts as one, and the characters that Unicode calls default-ignorable don't count. A name with only those and spaces is blank. Text is saved as it was typed.
- A pair of names that's already saved stays usable, and so does a blank one: each can be edited and keep its name, but any new name has to be free and not blank.
- The limits are 30 bands for a person; 20 players, 300 songs and 200 shows for a band; 12 setups for a player; and 60 songs and 5 breaks for a set list. A break's name has up to 30 characters. A song or a break lasts from 0:01 to 59:59, and a change up to 900 seconds.
