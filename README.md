# Empty or Just Unwalked

A survey board for a village archaeology society. An organizer lays a plowed field out in squares. Walkers claim a square, or all that needs walking in a row or a column, and check each off with their count of finds and whether they could see the soil. A live map shows each square as productive, empty, poorly seen or unwalked, and the organizer gets a ranked list of squares that are worth a second look. Once the finds are washed, an organizer sorts them by period, and the map, the list and the squares that walkers are offered can then go by one period alone. The results download as spreadsheets.

In the spreadsheets, a poorly seen square's 0s are counts of what was found, and don't say that nothing is there. Read them beside "Clear looks".

    ADMIN_EMAIL=you@example.com ADMIN_PASSWORD=a-long-password stet run --watch

Then sign in at http://127.0.0.1:8081, as the first organizer. Invite walkers from People, or let in those who join. `stet run` prints the mail that it would send them, and needs Node 22.15 or later. Any organizer can demote or disable any other.

NOTES.md has the rules, and what was decided where the spec is silent. Start reading the code at src/square.stet, src/leads.stet and src/rules.stet. The page is in site/.

## What's proved
`stet prove` shows these for every input, in calls that end without a panic. It takes Stet's store and its sign-in on trust.

The proofs are about the server. That the page sends what someone asked for, and shows truly what came back, is only tested. So is that each request for a change is passed on to the proved function that makes it.

Below, a square is *free* for a walker if it isn't left out, they haven't searched it, and no claim on it is running. It *needs walking* if it's unwalked or worth a second look, by what the field is looking for.

**No change can break these,** even one that's added later (src/rules.stet). They're checked at each save too, and say nothing of what an earlier release saved.
- While a claim is running, only its walker or an organizer can end it. Until then the square doesn't pass to anyone else or get left out, and its field isn't deleted.
- Every claim is for 48 hours, and is made in an open field. Only an organizer hands a square over, and only to someone who has been let in, has accepted any invitation and isn't disabled.
- Only a square's holder adds a search, in their own name and at that moment, though their claim may have run out. No search is removed or redated. Only its walker corrects it, and not while it's struck out. Only an organizer strikes it out or restores it.
- No saved report is lost or altered. A correction adds a different one after the others, and each keeps the time at which it was saved.
- Only an organizer changes a search's sorting, in their own name and at that moment, and never while it's struck out. A correction keeps the sorting.
- Only an organizer changes a field or leaves a square out, no grid ever changes, and nobody who is waiting to be let in changes a square.

**Each change to a square or a field works exactly when NOTES.md allows it, and saves what was asked for** (src/square_changes.stet and src/field_changes.stet). None alters any other square or field.
- That covers claiming, giving back, freeing, checking off, correcting, striking out, sorting, and all that organizers do to fields. That a square can be handed to anyone who has been let in and can sign in is only tested.
- A search is corrected at most 20 times, and never to below what's sorted. Stet's `Edit` is trusted to say whether a correction, or a field's name and directions, came from a form that was out of date.
- A sorting is saved only from a form that's up to date, and adds up to no more than the count. Under "All finds", it leaves what the square is called, its count and its clear looks as they were.

**Claiming a row or a column takes exactly the right squares** (`hold_line` in src/square_changes.stet).
- It takes those that the request names, if they're in that line, need walking at that moment and are free for that walker. That the request names just the squares that the walker confirmed is only tested.
- It works exactly when the walker has been let in, and the field is open and has that line.
- The new claims all end 48 hours later. Nothing else changes: no search, nothing that a square is called in any view, and no claim that's running.
- Its answer lists just the squares that it took, and separately the line's named ones that the walker already held.

**Someone in the society is refused a new name exactly when another member has it** (src/names.stet). A newcomer may have any name. As they're let in it's numbered exactly when it's taken, and the numbered name is nobody else's. Capitals and spaces at the ends are ignored, but names that only look alike count as different. Who counts as in the society, that each way of coming into it checks the name, and that the number is the first unused one, are only tested.

**Someone who has been let in isn't sent back to the gate** (`give_role` in src/people.stet, the one function that may change a role).

**These parts of what the server sends** are true of what's saved. Only the latest report of each search counts, and none that's struck out.
- **What a square is called.** It's empty exactly when two different accounts have searched it in good visibility and nobody has found anything. It's productive exactly when it has a find, and unwalked exactly when it has no search that counts. Its counts of finds and of clear looks are right.
- **For one period,** a square has no such finds exactly when two different accounts have searched it in good visibility, and every find has been sorted, none as that period. It's not sorted yet exactly when it has an unsorted find and none of that period. It's productive exactly when it has one of that period, and its count of those is right.
- **The map** has each of the field's squares once, in its place, with what it's called and those counts. It has them for all finds and for the view that's asked for, or else for what the field is looking for. It lets someone claim a square exactly when the field is open and the square is free for them, and offers it with its row and column exactly when it also needs walking.
- **The first screen** has every field, and calls each square what the map of all finds does.
- **Claims that have run out.** For the map and for the first screen, a square is flagged exactly when it has a claim of that person's own that has run out. Drawing the mark is only tested.
- **A search's earlier reports** are sent just as they were saved, to anyone who has been let in.
- **The second looks** are all the poorly seen squares, and then all the productive or not yet sorted ones that nobody has seen clearly, each once. In each group, those with the most of the view's finds around them come first, and ties go by reading order.
- **A walker's offers** are the first three second looks that are free for them now, and then the best two unwalked squares that are free for them. Both go by what the field is looking for. A closed field has none.
- **A newcomer** who asks for the fields, a map, offers or earlier reports is refused, and the refusal gives nothing away (src/outsiders.stet).

## What's checked as it runs
- Only an organizer sets someone else's name. A change that breaks this or either of the next two isn't saved.
- No renaming or invitation gives someone in the society another's name.
- An invitation whose sender is known lasts only while they're an organizer who isn't disabled.
- No square has a holder who has searched it, and one that's left out has no holder and no search. The type `Square` demands this wherever one is made.
- A search's sorted finds never add up to more than its latest count. The type `Search` demands this in the same way.
- Stet's `Staff` keeps everyone but organizers from the second looks and from People.

## What's only tested
`stet test --scripts` covers the rest. `--browser` adds a test that presses things at random, and two that a map which is zoomed in follows the keyboard. The gate doesn't run those. The tests of double clicks and taps, and that the map's switch, its key, the longest line's question and the marks on a claim that has run out fit a phone, use Chromium even without it.

- Everything on the page, including how the map is drawn, its totals, the spreadsheets, whom "Hand to" offers, the narrowed log, that a link keeps its view, a line's buttons, question and answer, that the form for sorting sends what it was opened on and never mixes two sortings, and that a double click changes no square.
- That a late answer leaves people where they are, that pressing again after a lost reply doesn't bring back the old answer, and that giving a square back asks before it throws a report away.
- That the first screen opens in Chromium without an error (test/play.sh). That's tried again only if deleting the browser's profile was all that failed, which test/play_tries.sh checks.
- The holders and searches that the map shows, their sortings and who made them, which searches are marked as corrected, a field's name and directions, who is shown an organizer's buttons, and the first screen's names and order, and which squares it lists as someone's.
- That sorting leaves the order of the second looks and the offers as it was for all finds. What that order goes by is proved not to change.
- That visitors can't tell that a field or a find exists, that newcomers can't by trying a change, and that only organizers can tell anyone's email address. The survey's tables are private to src/state.stet, and reading them takes a `Viewer`, which only someone who has been let in can get.
- Joining, signing in, and what organizers do to accounts, including that each new invitation's sender is saved, and accounts that an earlier release left.
- People who act at once, screens that are out of date, lost replies, crashes and restarts, and the largest field on the built server.

src/long_runs.tests also has four people make 12 runs of 200 random turns in two fields, with waits and restarts. After each turn it compares the server with the plain model in src/model.tests: whether the change was allowed, what a line took, and the maps in each view, the sortings, the earlier reports, the first screen, the offers and the second looks. src/account_runs.tests does the same for accounts, names and invitations, in 8 runs of 120 steps.

Nothing shows that two accounts are two people, so organizers should know whom they let in. Saving needs a signal: a report that can't be sent stays on the walker's device, and is back in its form when they next open that square, to be sent again.

## Stet's parts
The page uses the look, data_table, zoomable, gestures, dialog, toasts, menus, tooltips, avatar, relative_time and icons. It leaves these:
- dialog's Sheet, for a square's panel on a phone, because it's modal and the map has to stay in reach.
- tabs, because a field's screens are links with addresses of their own. The switch between periods is the look's `segmented`, since it redraws the totals above it too, and in the settings it saves a choice, which an arrow key shouldn't.
- combobox, because a village society's walkers fit in a menu, which also finds a name as it's typed.
- data_table's grid, because the map is a picture and not rows to edit. Its arrow keys do use that package's `cells`.

## Putting it online
Stet's pages are experimental, and `stet doc KNOWN.pages` lists their known bugs.

For a hosting service, run `stet release --verify --target x86_64-linux-gnu` and then `stet deploy docker`, which adds a Dockerfile and out/backup. Ship everything in out/, and give it these settings. `stet doc DEPLOY BACKUPS` has the rest.
- HOST=0.0.0.0 serves other machines, and PORT is 8080 by default. HOSTS lists the names that people call it by, separated by commas, such as notes.example.com or a router's nas.lan or nas.fritz.box. The server refuses any other, apart from an address or a local name such as localhost.
- STET_BEHIND_PROXY=https says that a proxy in front of it handles TLS. With no proxy, as on a local network, set it to `none`. Passwords and cookies then travel unencrypted.
- DATA is the folder that it saves in, which has to be on a disk that lasts. After the first start, set DATA_THERE=1, so that it won't start empty if that disk is missing. Back it up with `out/backup --from FOLDER --to NEW_FOLDER`, and never with cp.
- ADMIN_EMAIL and ADMIN_PASSWORD add the first organizer. Use an address that's yours, since its mail can reset the password. If no organizer can sign in, a new address adds another.
- SMTP is the mail relay's HOST:PORT, and SMTP_LOGIN is user:password@HOST if it needs a login. MAIL_FROM is the sender's address, and SITE_URL is where a mail's links lead.
