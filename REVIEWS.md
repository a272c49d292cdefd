# Reviews

## 2027-01-09, after "Claim a whole row or column at once"
One bug, which needs a rare network fault. I saw no square called by the wrong name, no saved report lost, and nothing shown to an outsider.

**Tried,** in scenes and on the built server with Chromium:
- Claiming a line while others take its squares, and with outages of 20 seconds to 2 hours, a proxy's 502s, or a move to another screen meanwhile.
- Checking off a row with no signal, a closed tab with unsent reports, and corrections and sortings from two places at once.
- Double clicks and taps on Let in, Strike out, Close the field and the buttons that claim. Leaving the settings with presses still unsent.
- Odd counts, names, notes and field names, the log's order and search, and the spreadsheet of searches.
- Strangers, newcomers and malformed requests. Joining or resetting a password while invited, two organizers disabling each other at once, and ADMIN_EMAIL set to a member's address.
- A killed server, data saved by an early release, the largest field searched three times with the longest notes, and 60 more fields of that size. No screen took over 1.5 seconds.

### Bug: "You got A1 and B1", when the walker got nothing
It needs the replies to saves to be lost for about 45 seconds, while the page's other requests still work. A complete outage didn't bring it on.

**Input.** In a new field of 2 columns and 2 rows, Ann opens A1 and presses "Claim row 1". In a scene, call `tab.set_network(:lost_reply(30))`, press "Claim them", wait 3 minutes, and set the network to `:ok`. The page says "This may or may not have been saved", and she does hold A1 and B1. She gives both back. In the same tab she opens A1, presses "Claim row 1" again, and confirms.

**Right answer.** She gets A1 and B1, which are free and need walking. Failing that, she's told that she got none, since NOTES.md says "The walker is told which they got and which they didn't, or that they got none."

**What it did.** It said "You got A1 and B1." and "That was the same as your earlier try, so it's been saved only once." She held neither, and both were still free for anyone, as the map showed. A third try worked. The built server does the same, behind a relay that drops those replies.

After the same fault, a second "Give it back" said "You've given A1 back." while she kept the square, and a second "Hand to" said "Ann has A1 now." while nobody did.

### For the owner to decide
README.md or NOTES.md allows each of these, but each could hurt someone.
1. **One person can make a square empty, with two accounts, and names that look alike aren't caught.** A newcomer called "Ann" plus an invisible character (U+200B) was let in beside Ann, with no number and no warning. Their two searches made A3 empty. "Ann Lee" with two spaces is allowed beside "Ann Lee" too, and People draws the two alike.
2. **A claim that has run out looks like any other to its walker,** on the map and under "Your squares". Only the square's panel says so. Ann claimed row 1, and typed 7 finds for A1 without sending them. After 49 hours Bo's "Claim row 1" took all four squares, with no hint to him. Her report could then be read, but not sent.
3. **"Give it back" erases a typed report without asking,** and is next to "Check off".
4. **A report on the wrong square can't be taken back by its walker,** except by correcting it to something else. Once it's struck out, they can never search that square. Holding a whole line makes that slip easier.
5. **Squares are taken by the line, but freed one at a time.** A disabled walker kept his whole row, and there's no limit on how many lines someone takes.
6. **An invitation from before senders were kept outlasts its sender.** On an early release, Di invited a second address as an organizer. After the upgrade I disabled Di, and that link still made an organizer. This matters only to a site that's that old, and only until the link expires.
7. **With no signal, opening the Log loses the map.** Back then shows "The server can't be reached", so no more reports can be typed in.
