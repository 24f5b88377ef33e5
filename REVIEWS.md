# Reviews

## 2027-01-08, of 1f3e16e
**No bug was found.**

### What I tried
- **The built server, against a model written for this review:** 2,800 drawn steps in 40 bands, with adding, moving, swapping, removing, breaks, ticks, suggestions, Undo, copies, deleted songs and killing the server. The order, each pause, who is named, the running time, Undo and the best move agreed at every step.
- **Callers:** a player, a stranger, an admin and a visitor who send a swap; five changes at once; one trade sent again after a restart; and a player who is removed with their sheet open.
- **The page, in Chromium,** by mouse, keys and touch: double presses, drags across a break, slow and dead connections, a restart under an open screen, editors left open while the band changes, and a sheet printed in dark mode.
- **Odd input:** markup, emoji, Hebrew, Greek and accents in titles and searches, lengths at their limits, and dates from 1500 to 9999.
- **The largest band:** 20 players, 300 songs and 200 shows of 60 songs and 5 breaks. A suggestion took under 0.1 s, a swap showed in about 0.5 s, and the list of shows opened in about 3 s.

### For the owner to decide
None of these breaks a written rule, but each could hurt someone. Cases start from the sample show: Anchor, Bramble, Cinder, Dusk and Ember, with Fable off the list.

1. **Some swaps are refused from a screen that has fallen behind,** though the ticket says that they work. This is the open question in NOTES.md. It also catches a swap that didn't look like a trade: Ann adds Fable on her laptop, and on a phone that still offers it with no number, swaps Dusk for it. She gets "The set list has changed since you saw it".
2. **What looked like a trade can take a song off, with no notice.** Ann takes Ember off on her laptop. Her phone still offers it as number 5, and she swaps Dusk for it, to close with Dusk. The list becomes Anchor, Bramble, Cinder, Ember. Undo brings Dusk back.
3. **Nothing shows that a swap is still being sent.** With no connection, the dialog closes and the list stays as it was. After about 30 seconds the page says "The server can't be reached. Please try again.", without naming the swap. A leader who has pocketed the phone by then may think that the band has the new list.
4. **Deleting a song changes what Undo does, or ends it.** Ann swaps Dusk for Fable, undoes that and deletes Fable. Undo then takes Dusk off and puts nothing in its place, until it's pressed again. Or she takes Bramble off by mistake and then deletes Ember, and can no longer undo the mistake.
5. **A player can look just like another.** Players who named themselves "Bo" with a zero-width space, or with a Cyrillic "о", were listed beside Bo with no number. The leader could remove the wrong one, or hand the band to them. Titles can be doubled in the same way, and a lone U+200E passes for a name that isn't blank.
6. **"No single move saves any time" doesn't mention the ticks.** With just Anchor, Bramble and Cinder, and both ends kept, the card adds "It would take several moves, a quicker change, or sitting a song out." Clearing the ticks would do too, since one move then saves 0:35.
7. **A band whose leader is disabled can't be changed** until staff let that person back in, as README.md says. If they were disabled for abuse, the others can only start a new band and enter everything again.
