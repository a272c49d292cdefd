# Notes

## Rules that must always hold
Who may see and do what:
- A visitor, or a newcomer who is waiting to be let in, sees nothing of any field and changes nothing.
- A walker sees every field, and who found what. They claim squares, check them off, give them back
  and correct their own searches.
- An organizer is a walker too. Only organizers lay out, change, close and delete fields, see the
  whole list of second looks, hand a square to someone, free someone else's square, strike out a
  search, sort finds, choose what a field is looking for, see email addresses, and let people in.
- Nobody who has been let in is sent back to the gate. Disabling them does that job.
- No change gives two people who have been let in or invited the same name.
- A new invitation works only while its sender is an organizer who isn't disabled.

The survey:
- A square is called empty only after two different people have searched it in good visibility, and
  nobody has found anything in it.
- A square is never shown as having no finds of a period until two different people have searched it
  in good visibility and every find that counts there has been sorted.
- A search's sorted finds never add up to more than its latest count, and only an organizer changes
  them.
- Sorting never changes a report, nor what a square is called or how it ranks under "All finds".
- Only one walker holds a square at a time. Nobody's claim passes to someone else until it has been
  given back, freed by an organizer or has run out.
- No square is left out, or deleted with its field, while a claim on it is still running.
- A claim lasts 48 hours, whether it's made, renewed or handed over.
- An organizer can only hand a square to someone who has been let in and can sign in.
- Nobody is offered a second look at their own square. Nor can they claim it, or be handed it.
- Only the walker who holds a square can check it off, and only in their own name.
- Nobody changes someone else's count, and no search is ever erased, though its walker may correct it.
- No report that's been saved is ever lost or altered, and only a search's latest report counts.
- A search keeps the time at which it was checked off, even if it's corrected or struck out.
- A field's grid never changes, so a square's name always means the same piece of ground.
- Nobody gets a square in a closed field, or one that has been left out of the survey.
- Claiming a line never takes a square outside that line, one that the walker didn't confirm, or one
  that doesn't need walking at that moment. It changes no search, and nothing that a square is called.

The page:
- A late answer never changes which square someone is reporting on, once they've chosen it.
- The page never says that a square was claimed, given back or handed over when it wasn't.
- A report that's been typed is never thrown away unless its walker agrees, or nobody has opened it
  for six months.

## Other rules that people will notice
- Anyone can make an account, but an organizer has to let them in.
- Two accounts count as two people.
- If two organizers answer the same newcomer, the first answer stands, and the second is told so.
- Among those who have been let in or invited, disabled or not, a renaming or an invitation that takes
  another's name is refused. Capitals and spaces at the ends are ignored.
- A newcomer may use any name, and can't learn who's in the society by it. If it's taken when they're
  let in, it gets the first free number from 2, as in "Ann 2", shortened first if need be, and the
  organizer is told. An organizer whom ADMIN_EMAIL adds is numbered in the same way.
- Names that already clash stay until someone renames. Any new spelling then has to be free.
- Someone who hasn't accepted their invitation can be withdrawn, but not disabled. If an earlier
  release disabled one, whoever enables them is told to invite them again.
- An invitee counts as let in once they've accepted. Until then their role can be changed freely.
- When an organizer is disabled or stops being one, every unaccepted invitation whose latest link
  they sent is withdrawn for good, and whoever did it is told whose. One that was sent before the app
  kept senders is left alone, unless it's sent again.
- Columns are lettered from A and rows are numbered from 1. A field has up to 26 columns and 30 rows.
- Under "All finds", one find makes a square productive, whatever the visibility and whatever
  others found.
- A square that one person has searched in good visibility, finding nothing, counts as poorly seen.
  The map draws it half cleared, unlike one where nobody could see the soil.
- A square's finds are those of all its searches, added up.
- A square borders all eight that touch it, corners included.
- On the organizer's list, productive squares that nobody has seen clearly follow the doubtful ones.
  Unwalked squares aren't on it.
- A walker may hold any number of squares, and may claim one that's already empty or productive.
- A disabled walker's claims stay until they're freed or run out.
- Once a claim has run out, the square looks free to everyone else. Its walker can still check it
  off, or renew the claim, until someone else takes it or it's left out.
- Its walker is told so in words under "Your squares" and on the first screen. On their map it has a
  dashed border and a clock, and a screen reader says so. An open screen shows that within a minute,
  if it has a signal, and the mark goes when they renew.
- A check-off may be any time late, and is dated when it's sent.
- Each walker is offered the three best second looks that are open to them, and then the two
  unwalked squares that have the most finds around them. Claiming an offer opens its square, unless
  they've opened another square or screen before the answer comes.
- A report or a correction that hasn't been saved stays on that device, for that account, even
  through a sign-out. It's listed beside the map, and goes at Give it back, Cancel or Discard.
- "Give it back" asks first if anything has been typed or chosen for that square, in any tab on that
  device. It names the square, and says that the report will be thrown away. Cancel keeps both, and a
  blank form takes one press. The report goes only once the page hears that the square has gone back,
  and not if it's been typed in since the press.
- After a reply is lost, pressing the same thing again is a new request. It takes effect, or else the
  page says that it wasn't sent, and the next press does. A report or a new field is saved only once.
- An answer that comes late says what its own press did, even if that has since been undone.
- A search that has been corrected is marked "Corrected". Anyone who can see it can read its earlier
  reports, oldest first, each with its note and the time that it was saved. A correction from before
  the app kept these isn't marked, and what it left counts as the first report.
- Saving a report unchanged adds nothing. After 20 corrections, another is refused.
- Closing a field stops new claims. Squares that are already held can still be checked off, and
  searches can still be corrected.
- A search that's struck out stays in the log and counts for nothing, and an organizer can restore
  it. Its walker can't correct it meanwhile, and still can't search that square again.
- Squares whose neighbors are equally productive are listed in reading order.
- A square can be left out, as for a pond, only if nobody has searched it or holds it. One press in
  the settings does it: a key at once, and a click or a tap after half a second. A double click or a
  double tap leaves every square as it was. Presses more than half a second apart count as two.
- In the spreadsheet of squares, an unwalked one has a blank for its finds, and not a 0.
- The spreadsheet of searches has one row for each. Its column "Corrected" has the latest time. That
  and "First report" are blank if it was never corrected.
- A field can be deleted only if nobody has searched any of it, and no claim on it is still running.
  A refusal names one such square and its holder.

Sorting:
- An organizer sorts a search's finds, from its square's panel or the log, into Prehistoric, Roman,
  Medieval, Later and Undatable. The first four are periods. A blank means 0, and whatever is left
  over is unsorted. It works in a closed field, replaces the last sorting, and isn't a correction.
- A sorting is refused if its total is above the count, if the search is struck out, or if the count
  or the sorting has changed since the form was opened. Any save of a sorting counts as a change,
  and a new note or visibility doesn't. The form stays refused until "Update the form" is pressed.
- If a sorting has been saved since the form was opened or last updated, updating puts it in all five
  boxes, in place of whatever was typed. If only the count has changed, the typing stays.
- Everyone who sees a search sees its sorting, and who last sorted it and when. The log can be
  narrowed to searches with unsorted finds that aren't struck out.
- A correction keeps the sorting. One that would take the count below what's sorted is refused,
  saying how many that is and to ask an organizer.
- A struck-out search's sorting counts for nothing until it's restored. Like its count, it's still
  shown with that search, and in its row of the spreadsheet of searches.
- Whatever the view, both spreadsheets end with Prehistoric, Roman, Medieval, Later, Undatable and
  Unsorted. All six are blank for an unwalked square. In a row with unsorted finds, a 0 among the
  first five is blank.

Looking at one period:
- Anyone can switch their own view of the map between "All finds" and one period, and an organizer
  their list of second looks. The choice is in the address, and is kept between those two screens.
  The first screen, the log and the settings show all finds.
- For Roman, say, a square is the first of these that fits: productive, if it has a Roman find; "Not
  sorted yet", if it has an unsorted find; "No Roman finds", if two different people have searched
  it in good visibility; poorly seen, if it's been searched; and unwalked. Its number and shade
  count only Roman finds. The key, the totals and the panel follow the view, and name the period.
- A period's second looks are its poorly seen squares, and then the productive or not yet sorted
  ones that nobody has seen clearly. Both groups go by that period's finds in the squares around.
- An organizer chooses what a field is looking for: all finds, as it begins, or one period. The map
  and the list show that until someone chooses a view. Walkers' offers, unwalked squares included,
  always follow it and name it. It has no bearing on who may claim a single square, or be handed one.

Claiming a whole row or column:
- Any square's panel has a button for its row and one for its column, unless that would claim nothing.
  Each claims the line's squares that need walking: the unwalked ones and those that are worth a
  second look, by what the field is looking for, whatever the walker's view.
- It passes over any square that the walker couldn't claim by itself: one that's left out, one that
  they've searched, even if that's struck out, and one that's held. So their own running claim keeps
  its time, and one of theirs that has run out is renewed if its square needs walking.
- The button names the squares in reading order, and asks. The question doesn't change while it's
  open. Confirming takes those of them that the button would still take, and no others.
- The walker is told which they got and which they didn't, or that they got none. One that became
  theirs in the meantime is called theirs already. If they missed any, that stays until it's dismissed.
- They're ordinary claims, which are saved together and start at the same moment.
- A request for a line that the field doesn't have is refused, and so is one in a closed field. A
  named square that's outside the line is ignored.
