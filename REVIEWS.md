# Reviews

## 2027-01-08, of 1f3e16e
**No bug was found.**

### What I tried
- **The built server, against a model written for this review:** 2,800 drawn steps in 40 bands, with adding, moving, swapping, removing, breaks, ticks, suggestions, Undo, copies, deleted songs and killing the server. The order, each pause, who is named, the running time, Undo and the best move agreed at every step.
- **Callers:** a player, a stranger, an admin and a visitor who send a swap; five changes at once; one trade sent again after a restart; and a player who is removed with their sheet open.
- **The page, in Chromium,** by mouse, keys and touch: double presses, drags across a break, slow and dead connections, a restart under an open screen, editors left open while the band changes, and a sheet printed in dark mode.
- **Odd input:** markup, emoji, Hebrew, Greek and accents in titles and searches, lengths at their limits, and dates from 1500 to 9999.
- **The largest band:** 20 players, 300 songs and 200 shows of 60 songs and 5 breaks. A suggestion took under 0.1 s, a swap showed in about 0.5 s, and the list of shows opened in about 3 s.

### For the owner to decide
None of these breaks a written rule, but each could hurt someone. Cases start from the sample show: Anchor, Bramble, Cinder, Dusk and Ember, with Fable off the list.

1. **Some swaps are refused from a screen that has fallen behind,** though the ticket says that they work. This is the open question in NOTES.md. It also catches a swap that didn't look like a trade: Ann adds Fable on her laptop, and on a phone that still offers it with no number, swaps Dusk for it. She gets "The set list has changed since you saw it".
2. **What looked like a trade can take a song off, with no notice.** Ann takes Ember off on her laptop. Her phone still offers it as number 5, and she swaps Dusk for it, to close with Dusk. The list becomes Anchor, Bramble, Cinder, Ember. Undo brings Dusk back.
3. **Nothing shows that a swap is still being sent.** With no connection, the dialog closes and the list stays as it was. After about 30 seconds the page says "The server can't be reached. Please try again.", without naming the swap. A leader who has pocketed the phone by then may think that the band has the new list.
4. **Deleting a song changes what Undo does, or ends it.** Ann swaps Dusk for Fable, undoes that and deletes Fable. Undo then takes Dusk off and puts nothing in its place, until it's pressed again. Or she takes Bramble off by mistake and then deletes Ember, and can no longer undo the mistake.
5. **A player can look just like another.** Players who named themselves "Bo" with a zero-width space, or with a Cyrillic "о", were listed beside Bo with no number. The leader could remove the wrong one, or hand the band to them. Titles can be doubled in the same way, and a lone U+200E passes for a name that isn't blank.
6. **"No single move saves any time" doesn't mention the ticks.** With just Anchor, Bramble and Cinder, and both ends kept, the card adds "It would take several moves, a quicker change, or sitting a song out." Clearing the ticks would do too, since one move then saves 0:35.
7. **A band whose leader is disabled can't be changed** until staff let that person back in, as README.md says. If they were disabled for abuse, the others can only start a new band and enter everything again.

## 2027-01-08, again, of a00c9e8
**One small bug was found,** in how right-to-left names are shown. I saw no lost data, no wrongly worked figure and no leak. Cases start from the sample show.

### The bug
**A right-to-left name scrambles the words and numbers that follow it.**
- **Input:** Bo renames Tele to "عود", and opens his sheet in Chromium. A Hebrew name does the same.
- **Right answer:** the top of the sheet reads, from left to right: "Start with", the instrument, a dot and "4 changes". That's the order for any other name.
- **What it did:** it reads "Start with 4", a dot, the instrument and "changes", on the screen and in print. The marks below it are right.
- **It can reach other people's text.** Bo ends his own name with U+202E, and Ann adds 12 songs that nobody has entered. Her warning about missing parts then runs backward from his name to its end, so that Cy's "12 songs" reads "sgnos 21".

### What I tried
I left the pauses, suggestions and swaps to the model in the review above, and drove the built server and Chromium where it hadn't been.
- **Saved data:** an upgrade from b1906d5, which had no breaks, with an old tab still open; going back to that build; a second server on the same folder; a linked folder; and the journal cut short, altered or removed. The upgrade kept the list, its silence, the tick and Undo. The old build and the damaged journals refused to start.
- **Accounts:** joining from a band's link, a reset link used twice, being disabled with a screen open, a second person on the same browser, and 1,204 accounts at /people.
- **Timing:** a late part or tick followed by another press, a swap that's unanswered when the leader reloads or leaves, a sheet that's offline for 40 seconds, and double taps from 120 to 450 ms apart.
- **Forms:** seconds such as "1,5", "0:30" and "٣٠"; short and long years; a setup's editor while other setups come and go; and the set to add to while breaks come and go.
- **Other input:** empty, huge and other bands' ids; curly quotes, "#" and "ß" in searches; and time zones from UTC−11 to UTC+14.
- **A 40-song show:** a drag while scrolling, scrolling by touch, a 320-pixel phone, and its sheet as a four-page PDF.
- **Load:** with 20 players who sit out 58 of 60 songs, a suggestion took 0.03 s. The query for 1,200 coming shows took 0.13 s.

### For the owner to decide
These follow the written rules. The seven points above are still open.

8. **A sheet can contradict itself while a part is missing.** Ann adds an Interval after Bramble, and opens set 2 with a new song, Gale. Cy's sheet says "Start set 2 with Upright", and then, after Gale, "Change from Bass to Upright". It does warn that parts are missing.
9. **Typing a song's whole title and pressing Enter can pick another song.** The band knows "A Fable" and "Fable". Ann types "Fable" in "Swap for…" or the box for adding, presses Enter, and gets "A Fable", which is listed first. Undo takes it back.
10. **"Fill in the rest" can't be taken back, and doesn't ask.** Bo has 12 songs to enter, and picks "Sit them out" by mistake. All 12 are saved, and nothing says which they were. A part can't be set back to "Not entered", so the band gets no warning either.
11. **A printed set list has only the start of its timeline.** In Chromium's print styles, at a page's width, the timeline of a 40-song show stops at song 9. Sheets aren't affected.

## Since those reviews
The right-to-left bug and points 2, 8 and 9 have been fixed. So has point 5, apart from look-alike letters, which README.md gives as a limit. The owner has settled point 1: a trade is refused from an outdated list.
