# Notes

## Open questions
- **Should an invitation show its leader's number, as in "Bo (2)"?** We say no, since it would tell someone who hasn't joined that another player is called Bo, and only a band's players may see that.

## Rules that always hold
Who may see and do what:
- A visitor can only sign in or create an account. Anyone with an account can start a band, and leads it.
- Only a band's players can see anything of it, apart from its name and its leader's, which its invitation link shows. The site's staff and admins look after accounts, and see no more of a band than any stranger.
- Nobody is put in a band by someone else. They join by the band's link, which only the leader is shown.
- A band has one leader, who is one of its players. Only the leader changes the band, its songs, its shows and their order, or removes another player.
- A band is never handed to a disabled account, and nobody can take one over, even if its leader is disabled.
- No two players of a band are shown under the same name.
- Players alone edit their own instruments, change times and parts. Not even the leader can, though a part goes when its song is deleted, and everything goes with the band.

The set list:
- A pause equals the longest unfinished change among the players, after counting any time they've spent sitting out. The pauses count toward that time, since a player is free from the end of the last song that they played.
- A player whose part hasn't been entered is on stage with the setup that they already hold. That needs no change and gives them no time off.
- No song starts before everyone who plays it has had the time that they asked for.
- A reordering made from an outdated list is refused. A list is outdated when its songs or their order differ from what's saved. A suggested move is also outdated if it's no longer the best one, or saves a different time than was shown, and an Undo if it would now give a different list than when it was pressed.
- A move never loses or repeats a song. A set list has only the band's songs, each at most once.
- Neither adding a song nor taking a suggestion ever displaces a kept opener or closer. The one exception is a lone song that's kept at both ends, which stays the opener when another is added.
- The suggested move saves just what it says, and no other single move saves more. If none saves anything, none is suggested.

## Other rules
- A *setup* is an instrument or a tuning. Its player says how long it takes to change to it, and may give another time for coming from a particular setup.
- Everyone's first setup is ready before the show, so it needs no change, even if they sit out the opening songs.
- The set list says whose parts are missing, as in "Bo for 2 songs", since its figures may move.
- "Fill in the rest" enters only the songs that the player's screen showed as missing. One that the leader has added since is still to enter.
- If several players tie for the longest unfinished change, each is named, and the pause counts toward each one's total.
- A move takes one song to another place. Of moves that save the same, the shortest is suggested, and then the one whose song comes first.
- The leader can keep the opener or the closer in place. They may still drag or remove any song, and a tick then keeps whichever song is at that end. Each tick names its song, and they're shown once the list has two songs. A copy of a show starts with the original's ticks.
- While the closer is kept, an added song goes just before it, and the box for adding says so. It goes last only if the list is empty, or if its one song is also the kept opener.
- Undo takes back the last change to a set list, and a second Undo puts it back. It isn't offered until that change has been saved or has failed, and it doesn't bring back a song that has been deleted. Moving a song to where it already is doesn't count as a change.
- Adding or removing a song isn't a reordering, so it can be done from an outdated list. It goes by the list and the ticks as they're saved.
- Deleting a song takes it off every set list, including those of past shows, and leaves those lists with nothing to undo. A setup can't be deleted while a part uses it.
- Parts belong to the song, so every show uses the current ones. A show whose date has passed is listed apart, and can still be edited or copied.
- Every player can read and print the others' sheets.
- Removing a player replaces the invitation link. The parts of someone who has left stop counting, and are there again if they rejoin.
- A leader has to hand the band over before leaving it.
- Anyone can change their own name, to any that isn't blank and has up to 100 characters, even if it's another's. It changes in all of their bands.
- Of a band's players who have the same name, compared as titles are, the one who joined first is shown plainly. Each later one, in joining order, gets the lowest number from 2 that makes a name which no other current player has or has been given, as in "Bo (2)". The numbers follow the band as it is now, and someone who rejoins is its newest player.
- Every screen, sheet and confirmation of a band uses those numbered names. The link to "Your account" has the person's own name, and so does an invitation for its leader.
- Within a band no two songs have the same title, and no player has two setups with the same name, whatever the capitals.
- Wherever titles or names are compared, sorted or searched, a run of spaces counts as one. A pair that's already saved stays usable: each can be edited and keep its name, but any new name has to be free.
- The limits are 30 bands for a person; 20 players, 300 songs and 200 shows for a band; 12 setups for a player; and 60 songs for a set list. A song lasts up to 59:59, and a change up to 900 seconds.
