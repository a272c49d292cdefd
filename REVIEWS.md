# Reviews

## 2027-01-09, after "Claim a whole row or column at once"
One bug, which needs a rare network fault. I saw no square called by the wrong name, no saved report lost, and nothing shown to an outsider.

**Tried,** in scenes and on the built server with Chromium:
- Claiming a line while others take its squares, and with outages of 20 seconds to 2 hours, a proxy's 502s, or a move to another screen meanwhile.
- Checking off a row with no signal, a closed tab with unsent reports, and corrections and sortings from two places at once.
- Double clicks and taps on Let in, Strike out, Close the field and the buttons that claim. Leaving the settings with presses still unsent.
- Odd counts, names, notes and field names, the log's order and search, and the spreadsheet of searches.
- Strangers, newcomers and malformed requests. Joining or resetting a password while invited, two organizers disabling each other at once, and ADMIN_EMAIL set to a member's address.
- A killed server, data saved by an early release, the largest field searched three times with the longest notes, and 60 more fields of that size. No screen took over 1.5 seconds.

### Bug: "You got A1 and B1", when the walker got nothing
It needs the replies to saves to be lost for about 45 seconds, while the page's other requests still work. A complete outage didn't bring it on.

**Input.** In a new field of 2 columns and 2 rows, Ann opens A1 and presses "Claim row 1". In a scene, call `tab.set_network(:lost_reply(30))`, press "Claim them", wait 3 minutes, and set the network to `:ok`. The page says "This may or may not have been saved", and she does hold A1 and B1. She gives both back. In the same tab she opens A1, presses "Claim row 1" again, and confirms.

**Right answer.** She gets A1 and B1, which are free and need walking. Failing that, she's told that she got none, since NOTES.md says "The walker is told which they got and which they didn't, or that they got none."

**What it did.** It said "You got A1 and B1." and "That was the same as your earlier try, so it's been saved only once." She held neither, and both were still free for anyone, as the map showed. A third try worked. The built server does the same, behind a relay that drops those replies.

After the same fault, a second "Give it back" said "You've given A1 back." while she kept the square, and a second "Hand to" said "Ann has A1 now." while nobody did.

### For the owner to decide
README.md or NOTES.md allows each of these, but each could hurt someone.
1. **One person can make a square empty, with two accounts, and names that look alike aren't caught.** A newcomer called "Ann" plus an invisible character (U+200B) was let in beside Ann, with no number and no warning. Their two searches made A3 empty. "Ann Lee" with two spaces is allowed beside "Ann Lee" too, and People draws the two alike.
2. **A claim that has run out looks like any other to its walker,** on the map and under "Your squares". Only the square's panel says so. Ann claimed row 1, and typed 7 finds for A1 without sending them. After 49 hours Bo's "Claim row 1" took all four squares, with no hint to him. Her report could then be read, but not sent.
3. **"Give it back" erases a typed report without asking,** and is next to "Check off".
4. **A report on the wrong square can't be taken back by its walker,** except by correcting it to something else. Once it's struck out, they can never search that square. Holding a whole line makes that slip easier.
5. **Squares are taken by the line, but freed one at a time.** A disabled walker kept his whole row, and there's no limit on how many lines someone takes.
6. **An invitation from before senders were kept outlasts its sender.** On an early release, Di invited a second address as an organizer. After the upgrade I disabled Di, and that link still made an organizer. This matters only to a site that's that old, and only until the link expires.
7. **With no signal, opening the Log loses the map.** Back then shows "The server can't be reached", so no more reports can be typed in.

## 2027-01-09, a second review, of what the first didn't try
One bug, which needs only a weak signal. I saw no square called by the wrong name, no saved report lost, and nothing shown to an outsider.

**Tried,** in scenes and on the built server with Chromium:
- Moving to another square, view or screen while a claim, a give-back, a correction or a sorting is still on its way. Leaving a page open while a claim runs out.
- Two people on one device, a session that ends during a report, Back after signing out, being disabled with a dialog open, and nine tabs at once.
- Unsent reports over plain HTTP on a local network, and unsent corrections through a strike-out and a closed tab. Reloading during a sorting, and odd numbers in its form, in German and Arabic too.
- Double clicks on "Check off" and double taps on "Save the sorting" where "Strike out" comes up under them, a held Enter key, and dragging the zoomed map in the settings.
- Printing, a phone on its side, the narrowed log with nothing left in it, and a page of second looks that empties.
- A mail relay that refuses, defers, hangs or is down through a restart, an expired invitation, and inviting an address that has an account.
- Saved data that's cut short, damaged, missing, reached through a link or opened by a second server. With 40 callers reading the largest field, a claim and its check-off took at most 40 ms.

I couldn't try README.md's backup, since `stet deploy docker` needs a tool that this copy of Stet doesn't have.

### Bug: a slow claim swaps the report form for another square's
**Input.** In a new field of 4 columns and 3 rows, Ann holds D3, and has the map open on a phone. Her requests take 2 or 3 seconds. She presses "Claim" beside the offer of A1, and before that's answered she presses "Report on D3", which opens D3's form. In a scene, call `tab.set_network(:late_request(8s))` before the first press. Losing the signal for 10 or 22 seconds does the same.

**Right answer.** She gets A1, and D3's form stays open. It's the square that she chose last, and she may be typing in it.

**What it did.** When the claim was answered, A1's form took the place of D3's. It has the same controls in the same places, and nothing but the square's name says that it has changed.
- If she had begun typing, the form went blank and lost the focus. What she had typed was kept under D3, and listed outside the panel.
- If she hadn't, the very taps that would have checked off D3 with 12 finds checked off A1, which became productive while D3 stayed unwalked. She can't take that search back, as point 4 of the first review says.

### For the owner to decide
README.md and NOTES.md don't rule these out, but each could hurt someone.
1. **"Update the form" can mix two organizers' sortings.** Of 6 finds, I typed 3 Roman while Di saved 3 Medieval. The updated form had both, and Save stored 3 Roman and 3 Medieval under my name, with none left unsorted. If we disagreed about the same three sherds, that's neither's sorting. The form does show both numbers first.
2. **An unsent correction is easy to forget.** With no signal, Ann corrected an empty square to 6 finds, and closed the tab. Her first screen then said nothing of it, and the square stays empty until she opens that map on that device and sends it. If she has changed only the note, the list beside the map doesn't say which square it's for.
3. **"Free it" promises too much in a closed field.** It says "they'll have to claim it again to check it off", but nobody can claim there. Ann's unsent report of 7 finds could then only be read, until an organizer opens the field again.
4. **A newcomer's name can pose as someone else's address.** With em spaces (U+2003) as padding, People on a phone showed "Cy Dean" over "cy.dean@example.com". The true address was in gray, several blank lines further down. An organizer in a hurry could let a stranger in.
5. **Someone who is turned away is listed under "The society" for good.** A stranger who called herself Ann is there beside the real Ann, marked "Disabled" just as a former member is, and can't be removed.
6. **Nobody is told that an invitation wasn't delivered.** The relay refused an address with 550, and People still listed it as invited. Only the server's log said so.
