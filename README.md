# Set List Without Silences

A band's set list that works out the pause between songs. The bandleader orders the songs, and can divide them into sets with breaks. Each player says what they play on each song, or that they sit it out, and how long their changes take. The app shows the silence before every song and who causes it, draws the show as a timeline, and suggests the single move within a set that saves the most time. The leader can swap any song for another in one step. Each player gets a sheet to print, with every change marked. NOTES.md has the rules.

## Starting it
It's written in Stet, and needs Node 22.15 or later.

    stet run --watch    # serves it at http://127.0.0.1:8081, and prints the mail that it would send
    stet test           # add --scripts to try the built server too, with a band at every limit
    stet prove

Create an account with the code that's printed, start a band, and send its link to your players. A server from `stet build` starts with no settings, but nobody can sign up until it has the mail settings below, or SMTP=log to print the mail.

## What's proved
The proofs are about calls that return. They take it on trust that Stet's store and sign-in work as they say.

### A show's set list
This goes from the saved rows to the reply, whatever the band has saved (src/set_list_claims.stet).
- It has the saved songs and breaks in their saved order, and each current player's saved part in each song.
- It has every change that a player has to make and no other, each taking as long as they said.
- Each pause equals the longest unfinished change, after counting breaks and time spent sitting out. So no song starts before each player has had the time that they asked for.
- Every silence names someone, and just those whose unfinished change is the longest. Nobody is named where there's no silence, and a break has no silence or blame of its own.
- The show's silence adds up, and its running time is music, silence and breaks. Each player's changes, missing parts and silence caused add up too.
- The page's list of marks for a sheet has each of its player's changes exactly once, where it can begin, and nothing else. One that can begin when a break does is at that break (site/src/sheet_marks.stet).

These stop short of drawing it on the page, and don't say that a player's request is answered and not refused. The page works out each set's figures and the breaks' total, which are only tested.

### The suggested move
- For the saved list and parts, it saves what it says, of the whole show's silence. No other move of one song within its set saves more, apart from any that would disturb an opener or a closer that's being kept. If any such move saves time, one is suggested (src/best_move.stet, src/suggestions.stet).
- It names the song that it moves, and never moves a break or takes a song past one. It leaves every set's kept opener or closer in place.
- A move keeps every song and break, and leaves the others in order (share/moves.stet).

The first two hold for what the query answers, and for any suggestion at the moment that it's accepted. That a current suggestion is accepted and not refused is only tested.

### A kept opener or closer
- An added song goes in the set that was asked for, just before its kept closer or else last, by the list and ticks as they're saved. It isn't added if the break that began that set has gone. It never displaces any set's kept end, except that a lone song which is kept at both ends stays only the opener (src/orders.stet).
- A copy of a show has the original's ticks (src/shows.stet).

Both are about a request that's accepted. That it is accepted is only tested, as is what the ticks and the box for adding say.

### A swap
These are in src/orders.stet.
- The chosen song goes just where the old one was on the saved list. If it was on that list too, the old one goes where it was. Every other song and break stays in its place, and each break keeps its name and length.
- A swap is accepted just when the leader sends it, the old song is on the saved list, the chosen one is among the band's songs, neither is a break and, if the two would trade places, the request brings the list as it's saved. A refused swap changes nothing.
- The list from before the swap is saved as the one for Undo to go back to, unless a song was swapped for itself.

What "Swap for…" offers, that the page sends the songs that were picked, the reason that's given for a refusal, and Undo itself are only tested.

### Breaks
- A break is added straight after the song that was asked for, which has to be on the saved list, and with the name and length that were sent (src/breaks.stet).
- Editing one saves what the reply says, and changes neither the list nor the one that Undo goes back to.
- Moving a row, adding a song, taking a suggestion or an Undo leaves each break that's then on the list with its latest name and length (src/orders.stet, src/suggestions.stet).
- A copy of a show has the original's songs and breaks (src/shows.stet).

These too are about a request that's accepted. Removing a break, keeping a removed one for Undo, and the limit of five are only tested.

### Players' names
The list of players, the songs' table and a set list, which the sheets are made from, are each sent the band's current players, and no two under the same name. The first with a name has it plainly, and each later one has the lowest free number from 2 (src/player_names.stet).

Which names count as the same is only tested, and so is how a number is written. Capitals don't count, and a run of spaces counts as one. **Invisible and look-alike characters may still count as different,** so two titles, setups or players can look the same if someone types those.

### Every mutation, including any that's added later
These are in src/rules.stet, and are checked on every save as well.
- Players alone edit their own instruments, change times and parts. Someone else can only remove them along with their song or their band.
- Only the leader changes a band's name, link, songs, shows, set lists and breaks, or removes another player. Nobody is put in a band by someone else.
- A set list is only reordered by a request that brings the list as it's saved, with the same songs and breaks in the same places. A mutation that changes one without that has to prove that the rows which stay keep their order (src/running_order.stet).
- A private row belongs to the band that it's saved under.
- A band is never handed to a disabled account.

The second lets a mutation add its own caller to any band. It's proved that `players.join` needs the link, but only tests would notice a new way in that didn't.

The third rests on the compiler's check that the server never calls `Seen.of`, except to take the list out of a suggestion that it was sent. Code that set out to forge a `Seen`, by decoding one as a request's is, wouldn't be stopped. That the page sends the list that was on the screen is only tested.

Refusing everything would meet those rules. So it's also proved that a leader's move within the current list is accepted, and that just that move is saved. An Undo that's accepted saves just the list that its request expected. A leader's handing over to a player who isn't disabled is accepted, and makes them the leader.

### Who sees a band
- Its songs, show details, instruments and link are private rows, and its parts, set lists and breaks are in private tables (src/private_tables.stet). Reading any of them takes that band's Reader, and the compiler checks that only two functions make one. It's proved that one lets in just the band's players, and the other just someone with its current link.
- Someone who isn't a player gets one and the same refusal, whatever is saved, from each query and mutation that takes a band without its link (src/privacy.stet).

That last proof covers only the exports that it lists. A band's name and players need no Reader, and nor do the ids and counts of its songs, shows and instruments, so only tests would notice a new query that gave those away. Nothing checks how long a reply takes.

## What's only tested
- What the page draws and says. The set list, its sets' headings, the totals and every sheet are read for bands that are drawn at random, and compared with a model that plays the show out a second at a time (src/model_band.tests). The timeline and the suggestion's card are compared with one show that was worked out by hand (src/sample_show.tests).
- The figures in the lists of shows and songs, what Undo restores, which of two equal moves is suggested, and the place that it's said to go to. These are compared with that model too, through drawn edits (src/against_model.tests).
- That no route at all tells a stranger, an admin, a removed player or a visitor anything of a band, and that a link tells only its name and its leader's. src/secrets.tests changes its parts, set lists, breaks, instruments, songs, shows, players and name in one of two worlds, and compares the replies.
- That the lists of shows compare each show with its slot.
- That Undo waits for the leader's latest change, and that "Fill in the rest" enters only what was shown.
- That people can change their names, that open screens follow, and that an invitation doesn't give its leader's number.
- The limits, long or repeated names, stray spaces, shows passing at midnight, outdated screens, people acting at once, lost replies, crashes and restarts.

## What's only checked at run time
Every save checks that a set list repeats no song, that parts and set lists refer only to songs, breaks and instruments that exist, that a deleted band leaves nothing behind, and that only staff set someone else's name.

## Finding your way
src/ is the server: start with state.stet, rules.stet and access.stet. site/ is the page, which starts in site/src/app.stet, and share/ is what both use. After changing a saved type, run `stet accept`.

The page uses Stet's look, data_table, sortable, combobox, dialog, menus, toasts, tooltips, avatar and icons. It leaves out widgets/tabs, since a band's sections and the players' sheets are links with addresses of their own. The timeline is drawn by hand, as there's no part for charts.

The site's admins and staff look after accounts at /people. Admins give roles, and can demote or disable each other. Staff can invite members and disable them.

Nobody can take a band over. If its leader's account is disabled, staff enable it again at /people, so that the leader can sign in and hand the band over. If that leader is one of the staff, it takes an admin.

## Putting it online
Stet's pages are experimental, and `stet doc KNOWN.pages` lists their known bugs.

For a hosting service, run `stet release --verify --target x86_64-linux-gnu` and then `stet deploy docker`, which adds a Dockerfile and out/backup. Ship everything in out/, and give it these settings. `stet doc DEPLOY BACKUPS` has the rest.
- HOST=0.0.0.0 serves other machines, and PORT is 8080 by default. HOSTS lists the names that people call it by, separated by commas, such as notes.example.com or a router's nas.lan or nas.fritz.box. The server refuses any other, apart from an address or a local name such as localhost.
- STET_BEHIND_PROXY=https says that a proxy in front of it handles TLS. With no proxy, as on a local network, set it to `none`. Passwords and cookies then travel unencrypted.
- DATA is the folder that it saves in, which has to be on a disk that lasts. After the first start, set DATA_THERE=1, so that it won't start empty if that disk is missing. Back it up with `out/backup --from FOLDER --to NEW_FOLDER`, and never with cp.
- ADMIN_EMAIL and ADMIN_PASSWORD add an admin. Use an address that's yours, since its mail can reset the password. If no admin can sign in, a new address adds another.
- SMTP is the mail relay's HOST:PORT, and SMTP_LOGIN is user:password@HOST if it needs a login. MAIL_FROM is the sender's address, and SITE_URL is where a mail's links lead.
