# Set List Without Silences

A band's set list that works out the pause between songs. The bandleader orders the songs, and can divide them into sets with breaks. Each player says what they play on each song, or that they sit it out, and how long their changes take. The app shows the silence before every song and who causes it, draws the show as a timeline, and suggests the single move within a set that saves the most time. The leader can swap any song for another in one step. Each player gets a sheet to print, with every change marked. NOTES.md has the rules.

## Starting it
It's written in Stet, and needs Node 22.15 or later.

    stet run --watch    # serves it at http://127.0.0.1:8081, and prints the mail that it would send
    stet test           # add --scripts to try the built server too, with a band at every limit
    stet prove

Create an account with the code that's printed, start a band, and send its link to your players. A server from `stet build` starts with no settings, but nobody can sign up until it has the mail settings below, or SMTP=log to print the mail.

## What it doesn't do
- "Fill in the rest" doesn't ask first, and a part can't be set back to "Not entered".
- A printed set list has only the start of a long show's timeline.
- "No single move saves any time" counts only the moves that the ticks allow, so clearing one may bring a suggestion.
- Deleting a song can change or end Undo. The lists that had the song are left with nothing to undo, and Undo never brings it back to another. So if a swap's old song has been deleted, Undo just takes the chosen one off.

## What's proved
Three gaps apply throughout:
- **The figures are proved from what's saved.** That a song's length, a part, a change time or a tick is saved as it was entered is only tested.
- **The proofs are about the server,** apart from a sheet's marks. What the page sends, draws and says is only tested.
- **A rule says what happens if a request is accepted.** That it is accepted is only tested, unless the rule says when.

The proofs also take it on trust that Stet's store and sign-in work as they say, and don't cover a call that crashes or never ends.

### A show's set list
These are in src/set_list_claims.stet.
- It has the saved songs and breaks in their saved order, and each current player's part in each song.
- It has every change that a player has to make and no other, each with the time that they've saved for it. A first setup needs no change. A player whose part is missing counts as on stage with what they already hold, so the real pause may differ.
- Each pause equals the longest unfinished change, after counting breaks and time spent sitting out. So no song starts before each player has had the time that they asked for.
- Every silence names just the players whose unfinished change is the longest. Nobody is named where there's no silence, and a break has no silence or blame of its own.
- The show's silence is the sum of its pauses, and its running time is music, silence and breaks. Each player's totals of changes, missing parts and silence caused match the list.
- A sheet has one mark for each of its player's changes, where it can begin, and no other marks. A change that can begin when a break does is marked at that break (site/src/sheet_marks.stet).

Each set's figures, the totals of music and of breaks, and the setup that a sheet says to start with are only tested. For drawn sheets, each set's start is compared with what a player who follows the marks would be holding (site/src/sheet_marks.tests).

### The suggested move
These are in src/best_move.stet and src/suggestions.stet. They hold when a move is suggested, and again when the leader takes it.
- It cuts the whole show's silence by just what it says.
- No other move of one song within its set saves more, unless it would disturb a kept opener or closer. If any such move saves time, one is suggested.
- It moves the song that it names, and never moves a break or takes a song past one. Every set's kept opener or closer stays in place.

### Adding, moving and undoing
These are in src/orders.stet, share/moves.stet and src/shows.stet.
- An added song goes in the set that was asked for, just before its kept closer or else last. It isn't added if the break that began that set has gone, and a song that's already on the list stays where it is.
- Adding never displaces a kept opener or closer, except that a set's lone song which is kept at both ends stays only the opener.
- The leader's move within an up-to-date list is accepted. It puts the song or break where they asked, and keeps all the others in order.
- An Undo saves just the list that its request expected. That this is the list from before the last change is only tested.
- A copy of a show has the original's songs, breaks and kept ends.

Taking a song or a break off a list is only tested, and so is what deleting a song does to the lists.

### A swap
These are in src/orders.stet.
- The chosen song goes just where the old one was on the saved list. If it was on that list too, the old one goes where it was. Every other song and break stays in its place.
- A swap is accepted just when the leader sends it, the old song is on the saved list, the chosen one is among the band's songs, and neither is a break. If the chosen song is another that's on the list, as it's saved or as the request says the leader saw it, the swap is a trade, and also has to be made from an up-to-date list.
- If the list that the leader saw has the chosen song, no song comes off.
- A refused swap changes nothing.
- The list from before the swap is saved for Undo to go back to, unless a song was swapped for itself.

That the old song stays among the band's songs with its parts is only tested, as is the reason that's given for a refusal.

### Breaks
These are in src/breaks.stet, src/orders.stet and src/suggestions.stet.
- A break is added straight after the song that was asked for, with the name and length that were sent. That song has to be on the saved list.
- Editing a break changes neither the list's order nor the one that Undo goes back to. That it saves the name and length that were typed is only tested.
- After a move, a swap, an added song, a suggestion or an Undo, each break on the list still has its latest name and length.

That a removed break is kept for Undo is only tested, and so is the limit of five.

### Players' names
The list of players, the songs' table, a set list and its sheets each have the band's current players, and no two under the same name. Of players who share a name, the first to join has it plainly, and each later one has the lowest free number from 2 (src/player_names.stet).

Which names count as the same is only tested, and so is how a number is written. Capitals don't count, nor do the invisible characters that Unicode calls default-ignorable, and a run of spaces counts as one. **Look-alike characters count as different,** so two titles, setups or players can look the same if one has, say, a Cyrillic "о" for a Latin "o". Titles or setups that were saved before invisible characters stopped counting can look the same too, until one is renamed.

### Who may change what
These hold for every kind of change, including any that's added later, and are checked on every save as well (src/rules.stet).
- Players alone edit their own instruments, change times and parts. Someone else can only remove them along with their song or their band.
- Only the leader changes a band's name, link, songs, shows, set lists and breaks, or removes another player.
- Nobody is put in a band by someone else.
- A reordering made from an outdated list is never saved. Other changes, such as adding or removing a song, may be made from one, but never reorder the songs and breaks that stay (src/running_order.stet).
- A band's songs, shows, instruments and link are never saved as another band's.
- A band is never handed to a disabled account.

It's also proved that joining takes the band's current link, and that the leader can hand over to any player who isn't disabled (src/players.stet).

Code that's added later could get around two of these. Only tests would notice a new way to join without the link. And though the compiler stops the server from passing off the saved list as the one that the leader saw (src/main.stet), it wouldn't stop code that set out to forge one.

### Who sees a band
- Only two functions can open a band's songs, shows, set lists, breaks, instruments, parts and link. One lets in just its players. The other checks an invitation link, and accepts just the current one (src/access.stet).
- Someone who isn't a player gets one and the same refusal, whatever the band has saved, from every request about it other than opening its link or joining by it (src/privacy.stet).

That proof of refusal lists today's requests, so a new one has to be added to it. Otherwise only tests would notice if it gave away a band's name, its players, or the ids and counts of its songs, shows and instruments. Nothing checks what could be learned from how long a reply takes.

## What's only tested
- What the page draws and says. The set list, its sets' headings, the totals and every sheet are read for bands that are drawn at random, and compared with a model that plays the show out a second at a time (src/model_band.tests). The timeline and the suggestion's card are compared with one show that was worked out by hand (src/sample_show.tests).
- The figures in the lists of shows and songs, what Undo restores, which of two equal moves is suggested, and the place that it's said to go to. These are compared with that model too, through drawn edits (src/against_model.tests).
- That no route at all tells a stranger, an admin, a removed player or a visitor anything of a band, and that a link tells only its name and its leader's. src/secrets.tests changes its parts, set lists, breaks, instruments, songs, shows, players and name in one of two worlds, and compares the replies.
- That no name, title or note reorders the text around it. test/reading_order.mjs checks where Chromium draws each letter on the screens that show one, and in their dialogs and messages. No other browser is tried.
- Which songs a search offers, and that a whole title comes first.
- That the lists of shows compare each show with its slot.
- That Undo waits for the leader's latest change, and that "Fill in the rest" enters only what was shown.
- That people can change their names, that open screens follow, and that an invitation doesn't give its leader's number.
- The limits, long, blank or repeated names, stray spaces, invisible characters, shows passing at midnight, outdated screens, people acting at once, lost replies, crashes and restarts.

## What's only checked at run time
Every save checks that a set list repeats no song, that parts and set lists refer only to songs, breaks and instruments that exist, that a deleted band leaves nothing behind, and that only staff set someone else's name.

## Finding your way
src/ is the server: start with state.stet, rules.stet and access.stet. site/ is the page, which starts in site/src/app.stet, and share/ is what both use. After changing a saved type, run `stet accept`.

The page uses Stet's look, data_table, sortable, combobox, dialog, menus, toasts, tooltips, notices, avatar and icons. The songs' table has its own search box, since data_table's can only show the text that's searched for, which has no invisible characters. The page leaves out widgets/tabs, since a band's sections and the players' sheets are links with addresses of their own. The timeline is drawn by hand, as there's no part for charts.

The site's admins and staff look after accounts at /people. Admins give roles, and can demote or disable each other. Staff can invite members and disable them.

Nobody can take a band over. If its leader's account is disabled, staff enable it again at /people, so that the leader can sign in and hand the band over. If that leader is one of the staff, it takes an admin.

## Putting it online
Stet's pages are experimental, and `stet doc KNOWN.pages` lists their known bugs.

For a hosting service, run `stet release --verify --target x86_64-linux-gnu` and then `stet deploy docker`, which adds a Dockerfile and out/backup. Ship everything in out/, and give it these settings. `stet doc DEPLOY BACKUPS` has the rest.
- HOST=0.0.0.0 serves other machines, and PORT is 8080 by default. HOSTS lists the names that people call it by, separated by commas, such as notes.example.com or a router's nas.lan or nas.fritz.box. The server refuses any other, apart from an address or a local name such as localhost.
- STET_BEHIND_PROXY=https says that a proxy in front of it handles TLS. With no proxy, as on a local network, set it to `none`. Passwords and cookies then travel unencrypted.
- DATA is the folder that it saves in, which has to be on a disk that lasts. After the first start, set DATA_THERE=1, so that it won't start empty if that disk is missing. Back it up with `out/backup --from FOLDER --to NEW_FOLDER`, and never with cp.
- ADMIN_EMAIL and ADMIN_PASSWORD add an admin. Use an address that's yours, since its mail can reset the password. If no admin can sign in, a new address adds another.
- SMTP is the mail relay's HOST:PORT, and SMTP_LOGIN is user:password@HOST if it needs a login. MAIL_FROM is the sender's address, and SITE_URL is where a mail's links lead.
