# Set List Without Silences

A band's set list that works out the pause between songs. The bandleader orders the songs, and each player says what they play on each, or that they sit it out, and how long their changes take. The app shows the silence before every song and who causes it, draws the show as a timeline, and suggests the single move that saves the most time. Each player gets a sheet to print, with every change marked. NOTES.md has the rules.

## Starting it
It's written in Stet, and needs Node 22.15 or later.

    stet run --watch    # serves it at http://127.0.0.1:8081, and prints the mail that it would send
    stet test           # add --scripts to try the built server too, with a band at every limit
    stet prove

Create an account with the code that's printed, start a band, and send its link to your players. A server from `stet build` starts with no settings, but nobody can sign up until it has the mail settings below, or SMTP=log to print the mail.

## What's proved
About the arithmetic, for any parts, change times and order that it's given:
- Each pause equals the longest unfinished change, after counting time spent sitting out. No change is missed or made up, and no song starts before each player has had the time that they asked for (src/timing.stet).
- The suggested move saves what it says, and no other single move saves more, apart from any that would disturb an opener or a closer that's being kept. If any such move saves time, one is suggested (src/best_move.stet).
- A move keeps every song, and leaves the others in order (share/moves.stet).

About every mutation, including any that's added later (src/rules.stet):
- Players alone edit their own instruments, change times and parts. Someone else can only remove them along with their song or their band.
- Only the leader changes a band's name, link, songs, shows and set lists, or removes another player. Nobody is put in a band by someone else.
- Each change to a set list records the list that it was made from, and that's always the one that was saved. That a reordering records the list that the leader was looking at is only tested.

A band's songs, show details and instruments are private rows. It's proved that the function that opens them does so for the band's players, and nobody else. The compiler checks that there's only one other way in, which compares an invitation's code and is only tested.

## What's only tested
- Gathering the saved parts for the arithmetic, naming who causes a pause, the totals, and which of two equal moves is suggested.
- Everything on the page. Tests compare its figures, sheets and timeline with a show that was worked out by hand (src/sample_show.tests).
- That no query shows a stranger, an admin or a removed player anything of a band.
- Outdated screens, people acting at once, lost replies, crashes and restarts.

That a set list repeats no song, and that parts and set lists refer only to songs and instruments that exist, is checked on every save.

## Finding your way
src/ is the server: start with state.stet, rules.stet and access.stet. site/ is the page, which starts in site/src/app.stet, and share/ is what both use. After changing a saved type, run `stet accept`.

The page uses Stet's look, data_table, sortable, combobox, dialog, menus, toasts, tooltips, avatar and icons. It leaves out widgets/tabs, since a band's sections and the players' sheets are links with addresses of their own. The timeline is drawn by hand, as there's no part for charts.

The site's admins and staff look after accounts at /people. Admins give roles, and can demote or disable each other. Staff can invite members and disable them.

## Putting it online
Stet's pages are experimental, and `stet doc KNOWN.pages` lists their known bugs.

For a hosting service, run `stet release --verify --target x86_64-linux-gnu` and then `stet deploy docker`, which adds a Dockerfile and out/backup. Ship everything in out/, and give it these settings. `stet doc DEPLOY BACKUPS` has the rest.
- HOST=0.0.0.0 serves other machines, and PORT is 8080 by default. HOSTS lists the names that people call it by, separated by commas, such as notes.example.com or a router's nas.lan or nas.fritz.box. The server refuses any other, apart from an address or a local name such as localhost.
- STET_BEHIND_PROXY=https says that a proxy in front of it handles TLS. With no proxy, as on a local network, set it to `none`. Passwords and cookies then travel unencrypted.
- DATA is the folder that it saves in, which has to be on a disk that lasts. After the first start, set DATA_THERE=1, so that it won't start empty if that disk is missing. Back it up with `out/backup --from FOLDER --to NEW_FOLDER`, and never with cp.
- ADMIN_EMAIL and ADMIN_PASSWORD add an admin. Use an address that's yours, since its mail can reset the password. If no admin can sign in, a new address adds another.
- SMTP is the mail relay's HOST:PORT, and SMTP_LOGIN is user:password@HOST if it needs a login. MAIL_FROM is the sender's address, and SITE_URL is where a mail's links lead.
