# Empty or Just Unwalked

A survey board for a village archaeology society. An organizer lays a plowed field out in squares. Walkers claim a square, and check it off with their count of finds and whether they could see the soil. A live map shows each square as productive, empty, poorly seen or unwalked, and the organizer gets a ranked list of squares that are worth a second look. The results download as spreadsheets.

    ADMIN_EMAIL=you@example.com ADMIN_PASSWORD=a-long-password stet run --watch

Then sign in at http://127.0.0.1:8081, as the first organizer. Invite walkers from People, or let in those who join. `stet run` prints the mail that it would send them, and needs Node 22.15 or later. Any organizer can demote or disable any other.

NOTES.md has the rules, and what was decided where the spec is silent. Start reading the code at src/square.stet, src/leads.stet and src/rules.stet. The page is in site/.

## What's proved
`stet prove` shows these for every input. It takes Stet's store and its sign-in on trust.

- **What a square is called.** It's empty exactly when two different accounts have searched it in good visibility and nobody has found anything, leaving aside searches that are struck out. Productive and unwalked are as exact.
- **Claims.** No mutation passes a square to someone else while its claim lasts, and only its walker or an organizer ends that claim. Claiming works exactly when the caller may do it, the field is open, and the square is in the survey, is free and is new to that walker.
- **Searches.** Only a square's holder adds a search, in their own name, and it's saved as they reported it. No mutation erases one, changes someone else's report, or lets a walker strike one out.
- **Fields.** Only an organizer changes a field or leaves a square out, no grid ever changes, and nobody who is waiting to be let in changes a square.
- **Second looks.** The list has every poorly seen square, ahead of any other, in order of the finds around it. No square that's suggested to a walker is one that they've searched or that someone holds. Adding up one square's finds, and giving these lists the right field and walker, are only tested.

## What's only tested
`stet test --scripts` covers the rest. `--browser` adds a test that presses things at random.

- Everything on the page, including the map, its totals, the spreadsheets, and whom "Hand to" offers.
- That outsiders can't tell that a field or a find exists. The survey's tables are private to src/state.stet, and reading them takes a `Viewer`, which only someone who has been let in can get.
- That claims last 48 hours, and that a square is only handed to one of the society's walkers.
- People who act at once, screens that are out of date, lost replies, crashes and restarts, and the largest field on the built server.

Nothing shows that two accounts are two people, so organizers should know whom they let in. Saving needs a signal: a report that can't be sent stays in its form, to be sent again.

## Stet's parts
The page uses the look, data_table, zoomable, dialog, toasts, menus, tooltips, avatar, relative_time and icons. It leaves these:
- dialog's Sheet, for a square's panel on a phone, because it's modal and the map has to stay in reach.
- tabs, because a field's screens are links with addresses of their own.
- combobox, because a village society's walkers fit in a menu, which also finds a name as it's typed.
- data_table's grid, because the map is a picture and not rows to edit. Its arrow keys do use that package's `cells`.

## Putting it online
Stet's pages are experimental, and `stet doc KNOWN.pages` lists their known bugs.

For a hosting service, run `stet release --verify --target x86_64-linux-gnu` and then `stet deploy docker`, which adds a Dockerfile and out/backup. Ship everything in out/, and give it these settings. `stet doc DEPLOY BACKUPS` has the rest.
- HOST=0.0.0.0 serves other machines, and PORT is 8080 by default. HOSTS lists the names that people call it by, separated by commas, such as notes.example.com or a router's nas.lan or nas.fritz.box. The server refuses any other, apart from an address or a local name such as localhost.
- STET_BEHIND_PROXY=https says that a proxy in front of it handles TLS. With no proxy, as on a local network, set it to `none`. Passwords and cookies then travel unencrypted.
- DATA is the folder that it saves in, which has to be on a disk that lasts. After the first start, set DATA_THERE=1, so that it won't start empty if that disk is missing. Back it up with `out/backup --from FOLDER --to NEW_FOLDER`, and never with cp.
- ADMIN_EMAIL and ADMIN_PASSWORD add the first organizer. Use an address that's yours, since its mail can reset the password. If no organizer can sign in, a new address adds another.
- SMTP is the mail relay's HOST:PORT, and SMTP_LOGIN is user:password@HOST if it needs a login. MAIL_FROM is the sender's address, and SITE_URL is where a mail's links lead.
