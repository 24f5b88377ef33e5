# Set List Without Silences

This web app is for bands whose players change instruments or tunings between songs. It works out the silence that those changes leave before each song, says who the band is waiting for, and suggests the one move in the set list that saves the most time. Each player gets a sheet to print, with every change marked.

## Getting a show ready
The bandleader starts a band, sends its link to the players and enters the songs. Each player lists their *setups*, which are their instruments and tunings, and says how long it takes to change to each. They can give another time for coming from a particular setup, as for a quick retuning. Then they pick a setup for each song, or sit it out, which gives them time to change.

The leader adds a show and puts songs on its set list. They can drag songs into order, swap one for another, divide the show into sets with breaks, and undo their last change. Two ticks keep each set's opener and closer out of the suggestion. If the show has a *slot*, which is its minutes on stage, its screen and the lists of shows say how much is left or over. Every player sees the set list and its timeline, and can read and print anyone's sheet. NOTES.md has the finer rules.

## A first show
You need Stet, and Node 22.15 or later. Start the server from this folder, and open http://127.0.0.1:8081.

    stet run --watch

1. Press "Create an account", and join as Ann. Any email address will do, since the server prints the code that it would have mailed.
2. Start a band called Night Owls. Under Songs, add Anchor (3:00), Bramble (0:30), Cinder (4:00) and Dusk (2:30).
3. Under My parts, add Piano, with 10 seconds to change to it. Press "Fill in the rest…", and choose "With Piano".
4. Under Players, press "Copy link". Open the link in a private window, create an account there as Bo, and press "Join the band".
5. As Bo, add Guitar with 20 seconds and Banjo with 45. Pick Guitar for Anchor and Dusk, Banjo for Cinder, and "Sit out" for Bramble.
6. As Ann, go to Shows, press "New show", and add The Cellar with any date. In the box for adding a song, pick Anchor, Bramble, Cinder and Dusk, in that order.

The show has 0:35 of silence, and a running time of 10:35. Before Cinder it says "0:15 silence, waiting for Bo", since he needs 45 seconds for the Banjo and Bramble only gives him 30. Before Dusk it says "0:20 silence, waiting for Bo".

The suggestion reads "Move “Dusk” up to number 2, after “Anchor”", and saves 0:20. Press "Make this move", and the silence drops to 0:15.

As Bo, go to Shows, open The Cellar and press "My sheet". It begins "Start with Guitar · 1 change". The mark after Dusk says "Change from Guitar to Banjo", and then "Start now, for “Cinder”. Takes 45 s, and the band waits 0:15 for you."

## Limits
- While a player's part is missing, they count as on stage with what they already hold, so the real pause may differ.
- "Fill in the rest" doesn't ask first, and a part can't be set back to "Not entered".
- A printed set list has only the start of a long show's timeline.
- "No single move saves any time" counts only the moves that the ticks allow, so clearing one may bring a suggestion.
- Deleting a song can change or end Undo. The lists that had the song are left with nothing to undo, and Undo never brings it back to another. So if a swap's old song has been deleted, Undo just takes the chosen one off.
- Look-alike characters count as different, so two titles, setups or players can look the same if one has, say, a Cyrillic "о" for a Latin "o". So can titles or setups that were saved before invisible characters stopped counting, until one is renamed.
- Nobody can take a band over. If its leader's account is disabled, staff have to enable it again, so that the leader can hand the band over. If that leader is one of the staff, it takes an admin.

## What's proved
The proofs are about the server and a sheet's marks. They start from what's saved, and say what a request does if it's accepted. They trust Stet's store and sign-in, and don't cover a call that crashes or never ends.

- **A set list** has the saved songs, breaks and parts, and just the changes that its players have to make. Each pause is the longest unfinished change, and names just those who cause it. The silence, the running time and each player's totals add up.
- **A sheet** marks each of its player's changes once, where it can begin, and no others.
- **The suggested move** saves just what it says, stays within its set and leaves kept ends alone. No other such move saves more, and one is suggested if any saves time.
- **A move, a swap or an added song or break** goes where NOTES.md says, and the other rows keep their order. A swap for a song that the leader saw on the list takes none off, and a refused swap changes nothing. A copy of a show has the original's list and ticks.
- **No reordering from an outdated list** is saved, and Undo saves only the list that its request expected.
- **Players who share a name** are numbered apart in the list of players, the songs' table and each set list.
- **Players alone edit their own setups and parts,** though those go with a deleted song or band. Only the leader changes the rest of a band, apart from players joining by its current link or leaving. It's never handed to a disabled account.
- **Someone outside a band** gets the same refusal from each of today's requests about it, other than opening its link or joining by it. Code can only get at its songs, shows, setups and parts through the check for its players or the check of its link.

## What's only tested
- All that the page sends, draws and says is only tested, including each set's figures and the setup that a sheet starts with. Bands that are drawn at random are compared with a model that plays the show out a second at a time. The order of right-to-left text is tried in Chromium alone.
- On the server, only tests show that songs, parts, times, ticks and edits are accepted and saved as they were entered, what removing a row or deleting a song does, and that Undo goes back to the list before the last change.
- The same goes for the figures in the lists of shows and songs, the choice between equal moves and the place that one is said to go to, the reasons for refusals, and which names count as the same or as blank.
- Tests also try the limits on sizes, people acting at once, lost replies, crashes and restarts.
- Only tests would notice if a new request gave away a band's name, players, ids or counts, or let someone join without the link. Nothing checks what a reply's timing gives away, or stops server code that sets out to forge the list that the leader saw.

Every save also checks, as it runs, that no set list repeats a song, that parts and set lists refer only to songs, breaks and setups that exist, that a deleted band leaves nothing behind, and that only staff set someone else's name.

## Finding your way
The server is in src/, where state.stet, rules.stet and access.stet are the ones to read first. The page starts in site/src/app.stet, and share/ has what both use. Each claim is in or beside the code that it's about.

    stet test      # add --scripts to try the built server too, with a band at every limit
    stet prove
    stet accept    # after changing a saved type

The page uses Stet's look, data_table, sortable, combobox, dialog, menus, toasts, tooltips, notices, avatar and icons. The songs' table has its own search box, since data_table's can only show the text that's searched for, which has no invisible characters. The page leaves out widgets/tabs, since a band's sections and the players' sheets are links with addresses of their own. The timeline is drawn by hand, as there's no part for charts.

The site's admins and staff look after accounts at /people. Admins give roles, and can demote or disable each other. Staff can invite members and disable them.

## Putting it online
Stet's pages are experimental, and `stet doc KNOWN.pages` lists their known bugs.

For a hosting service, run `stet release --verify --target x86_64-linux-gnu` and then `stet deploy docker`, which adds a Dockerfile and out/backup. Ship everything in out/, and give it these settings. `stet doc DEPLOY BACKUPS` has the rest.
- HOST=0.0.0.0 serves other machines, and PORT is 8080 by default. HOSTS lists the names that people call it by, separated by commas, such as notes.example.com or a router's nas.lan or nas.fritz.box. The server refuses any other, apart from an address or a local name such as localhost.
- STET_BEHIND_PROXY=https says that a proxy in front of it handles TLS. With no proxy, as on a local network, set it to `none`. Passwords and cookies then travel unencrypted.
- DATA is the folder that it saves in, which has to be on a disk that lasts. After the first start, set DATA_THERE=1, so that it won't start empty if that disk is missing. Back it up with `out/backup --from FOLDER --to NEW_FOLDER`, and never with cp.
- ADMIN_EMAIL and ADMIN_PASSWORD add an admin. Use an address that's yours, since its mail can reset the password. If no admin can sign in, a new address adds another.
- SMTP is the mail relay's HOST:PORT, and SMTP_LOGIN is user:password@HOST if it needs a login. MAIL_FROM is the sender's address, and SITE_URL is where a mail's links lead.

A server from `stet build` starts with no settings, but nobody can sign up until it has those for mail, or SMTP=log to print the mail.
