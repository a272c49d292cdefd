# Empty or Just Unwalked

This is a survey board for a village archaeology society. It keeps the squares where nothing was found apart from those that nobody has properly searched.

An organizer lays a plowed field out in squares. Walkers claim a square, or all that needs walking in a row or a column. They check each one off with their count of finds, and say whether they could see the soil. A live map then calls each square one of four things:

| A square is | when |
|-|-|
| Productive | anyone has found anything in it, whatever the visibility. |
| Empty | two different people have seen its soil clearly, and nobody has found anything. |
| Poorly seen | it has been searched and nothing was found, but fewer than two people saw its soil clearly. |
| Unwalked | it has no search that counts. |

The organizer gets a ranked list of the squares that are worth a second look. Once the finds are washed, an organizer sorts them by period. The map, the list and the squares that walkers are offered can then go by one period alone, such as Roman.

The results download from a field's log as spreadsheets. There, a poorly seen square's 0s are counts of what was found, and don't say that nothing is there. Read them beside "Clear looks".

## Try it
You need Stet, and Node 22.15 or later. Start the server from this folder:

    ADMIN_EMAIL=you@example.com ADMIN_PASSWORD=a-long-password stet run

It takes two people to call a square empty, so you'll play both.

1. Open http://127.0.0.1:8080, and sign in as `you@example.com` with `a-long-password`. You're the first organizer.
2. Press "Lay out a field", name it Long Acre, and press "Lay it out".
3. Choose A1 on the map, and press "Claim A1". Enter 0 pieces of pottery, choose "Yes, clearly", and press "Check off A1". The square is now "Poorly seen, one clear look".
4. Open the same address in a private window, and press "Create an account". Enter `ann@example.com`, the name Ann and the password `another-long-password`, and press "Join".
5. The server prints its mail instead of sending it, so find the line after "Your code to join" in its terminal. Enter that code, and press "Join" again. Ann is now waiting at the gate.
6. In your own window, open People and press "Let in".
7. In Ann's window, open Long Acre, choose A1, and press "Claim A1 for another look". Enter 0, choose "Yes, clearly", and press "Check off A1".

A1 is now called "Empty". Ctrl+C stops the server, and what you've saved stays in the folder data/.

Anyone can make an account as Ann did, and organizers can also invite people from People. Any organizer can demote or disable any other. NOTES.md has the rest of the rules.

## Known limits
- Two accounts count as two people, so organizers should know whom they let in.
- Names that only look alike count as different, and a newcomer's name can be padded to look like an address.
- Saving needs a signal. A report that can't be sent stays on the walker's device, for them to send again.
- With no signal, leaving the map loses it until the signal is back.
- The first screen doesn't mention an unsent correction, and one that changes only the note is listed without its square.
- A search on the wrong square can't be moved, and its walker can't search that square again.
- "Free it" says that the walker can claim again, even in a closed field.
- Someone who is turned away stays on People as "Disabled". "Invited" stays even if the link has expired or its mail was refused.
- On a phone, the notice of squares that a line missed can cover "Check off" until it's dismissed.

## What's proved
`stet prove` shows the following for every input, in calls that end without a panic. It takes Stet's store and its sign-in on trust. The proofs are about the server, so everything on the page is only tested.

A square is *free* for a walker if it isn't left out, they haven't searched it, and no claim on it is running. It *needs walking* if it's unwalked or worth a second look, by what the field is looking for.

### What people are shown
- A square is called what the table above says, and its counts of finds and clear looks are right. Only each search's latest report counts, and none that's struck out.
- For one period, a square is productive exactly when it has a find of that period. Failing that, it's "Not sorted yet" if any find is unsorted, and otherwise it goes by the table, leaving aside other kinds of find. Its count of that period's finds is right.
- The map has each square once, in its place, and the first screen has every field. They agree on what each square is called for all finds.
- The map lets someone claim a square exactly when the field is open and the square is free for them. It includes the square in a row or a column exactly when it also needs walking.
- The map and the first screen are told of just those of a person's own claims that have run out.
- The second looks are all the poorly seen squares, and then the productive or not yet sorted ones that nobody has seen clearly. In each group, those with the most of the view's finds around them come first, and ties go by reading order.
- A walker is offered the first three second looks that are free for them, and then the two free unwalked squares with the most finds around them. Both go by what the field is looking for, and a closed field has no offers.
- A search's earlier reports are sent just as they were saved.
- A newcomer who asks for the fields, a map, offers or earlier reports is refused, and the refusal gives nothing away.

### What no change can do
These are in src/rules.stet, and also cover changes that are added later. They say nothing of what an earlier release saved.
- A running claim can be ended only by its walker or an organizer. Until then, its square isn't given to anyone else, left out or deleted.
- Every claim is for 48 hours, and is made in an open field.
- Only an organizer hands a square over, and only to someone who has been let in and can sign in.
- Only a square's holder adds a search, in their own name and at that moment. No search is removed or redated.
- Only its walker corrects a search, and not while it's struck out. No saved report is lost or altered.
- Only an organizer strikes out, restores or sorts a search. One that's struck out isn't sorted, and a correction keeps the sorting.
- Only an organizer changes a field or leaves a square out, and no grid ever changes.
- Nobody who is waiting to be let in changes a square.

### What each change does
- Each change to a square or a field works exactly when the rules allow it, saves what was asked for, and alters no other square or field. Stet's `Edit` is trusted to tell whether a form was out of date.
- A search is corrected at most 20 times, and never to below what's sorted.
- A sorting is saved only from a form that's up to date, and adds up to no more than the count. It changes nothing about how a square is called or counted for all finds.
- Claiming a row or a column takes exactly those of the request's squares that are in that line, need walking and are free for that walker. Its answer lists just those, and separately the ones that the walker already held.
- Someone in the society is refused a new name exactly when another member has it. A newcomer's name is numbered exactly when it's taken, and is then nobody else's.
- Someone who has been let in isn't sent back to the gate.

## What's checked as it runs
A change that would break one of these isn't saved.
- Only an organizer sets someone else's name, and no renaming or invitation gives someone in the society another's name.
- An invitation whose sender is known lasts only while they're an organizer who isn't disabled.
- No square is held by someone who has searched it, and one that's left out has no holder and no search.
- A search's sorted finds never add up to more than its latest count.

Stet's `Staff` also checks each request, to keep everyone but organizers from the second looks and from People.

## What's only tested
`stet test --scripts` covers the rest, mostly with scenes that run the real page against the real server.
- The page sends what someone asked for, such as just the squares of a line that they confirmed, and shows truly what came back. That includes the map's drawing, the log, the spreadsheets and the example above.
- The page copes with late answers, lost replies, double clicks and screens that are out of date, and keeps an unsent report.
- Each request is passed on to the proved function that makes its change. A square can be handed to anyone who has been let in and can sign in.
- The server sends the right holders, searches, sortings and marks of correction, and each field's name and directions. The first screen has its fields in order, and lists the right squares as someone's own.
- Sorting leaves the second looks and the offers in the same order for all finds.
- Visitors can't tell that a field or a find exists, and newcomers can't by trying a change. Only organizers can see email addresses, or are shown an organizer's buttons.
- Joining, signing in, invitations and the other changes to accounts work, even on accounts that an earlier release left. Each way into the society checks the name, and a name gets the first free number.
- The server copes with people who act at once, with crashes and restarts, and with the largest field.

Two more tests make long runs of random changes, one to the survey and one to accounts. After each change, they compare the server with a plain model of the rules.

Some tests use Chromium, such as those of double taps and of what fits a phone. Three more run only if you add `--browser`: one presses things at random, and two check that a zoomed map follows the keyboard.

## Working on the code
The server is in src/, the page is in site/, and what they both use is in share/. Start reading at src/square.stet, src/leads.stet and src/rules.stet. AGENTS.md says how the code and the tests are laid out.

`stet run --watch` rebuilds as you edit, and serves the app at http://127.0.0.1:8081. The links in the mail that it prints have port 8080, so change that to 8081 before you open one.

## Stet's parts
The page uses the look, data_table, zoomable, gestures, dialog, toasts, menus, tooltips, avatar, relative_time and icons. It leaves these:
- dialog's Sheet, for a square's panel on a phone, because it's modal and the map has to stay in reach.
- tabs, because a field's screens are links with addresses of their own. The switch between periods is the look's `segmented`, since it redraws the totals above it too, and in the settings it saves a choice, which an arrow key shouldn't.
- combobox, because a village society's walkers fit in a menu, which also finds a name as it's typed.
- data_table's grid, because the map is a picture and not rows to edit. Its arrow keys do use that package's `cells`.

## Putting it online
Stet's pages are experimental, and `stet doc KNOWN.pages` lists their known bugs.

For a hosting service, run `stet release --verify --target x86_64-linux-gnu` and then `stet deploy docker`, which adds a Dockerfile and out/backup. Ship everything in out/, and give it these settings. `stet doc DEPLOY BACKUPS` has the rest.
- HOST=0.0.0.0 serves other machines, and PORT is 8080 by default. HOSTS lists the names that people call it by, separated by commas, such as notes.example.com or a router's nas.lan or nas.fritz.box. The server refuses any other, apart from an address or a local name such as localhost.
- STET_BEHIND_PROXY=https says that a proxy in front of it handles TLS. With no proxy, as on a local network, set it to `none`. Passwords and cookies then travel unencrypted.
- DATA is the folder that it saves in, which has to be on a disk that lasts. After the first start, set DATA_THERE=1, so that it won't start empty if that disk is missing. Back it up with `out/backup --from FOLDER --to NEW_FOLDER`, and never with cp.
- ADMIN_EMAIL and ADMIN_PASSWORD add the first organizer. Use an address that's yours, since its mail can reset the password. If no organizer can sign in, a new address adds another.
- SMTP is the mail relay's HOST:PORT, and SMTP_LOGIN is user:password@HOST if it needs a login. MAIL_FROM is the sender's address, and SITE_URL is where a mail's links lead.
