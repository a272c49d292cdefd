# Notes

## Rules that must always hold
Who may see and do what:
- A visitor, or a newcomer who is waiting to be let in, sees nothing of any field and changes nothing.
- A walker sees every field, and who found what. They claim squares, check them off, give them back
  and correct their own searches.
- An organizer is a walker too. Only organizers lay out, change, close and delete fields, see the
  whole list of second looks, hand a square to someone, free someone else's square, strike out a
  search, sort finds, choose what a field is looking for, see email addresses, and let people in.
- Nobody who has been let in is sent back to the gate. Disabling them does that job.
- No change gives two people who have been let in or invited the same name, even if one is disabled.
  Capitals and spaces at the ends are ignored. Names that already clash stay until someone renames.
- An invitation works only while whoever sent its latest link is an organizer who isn't disabled.
  When that ends, it's withdrawn for good, and whoever ended it is told whose it was. One that was
  sent before the app kept senders is left alone, unless it's sent again.

The survey:
- A square is called empty only after two different people have searched it in good visibility, and
  nobody has found anything in it.
- A square is never shown as having no finds of a period until two different people have searched it
  in good visibility and every find that counts there has been sorted.
- A search's sorted finds never add up to more than its latest count.
- Sorting never changes a report, nor what a square is called or how it ranks under "All finds".
- Only one walker holds a square at a time. Nobody's claim passes to someone else until it has been
  given back, freed by an organizer or has run out.
- No square is left out, or deleted with its field, while a claim on it is still running.
- A claim lasts 48 hours, whether it's made, renewed or handed over.
- An organizer can only hand a square to someone who has been let in and can sign in.
- Nobody is offered a second look at their own square, even if their search is struck out. Nor can
  they claim it, or be handed it.
- Only the walker who holds a square can check it off, and only in their own name.
- Nobody changes someone else's count. No search is ever erased, and no saved report is lost or
  altered, though a walker may correct their own. Only a search's latest report counts.
- A search keeps the time at which it was checked off, even if it's corrected or struck out.
- A field's grid never changes, so a square's name always means the same piece of ground.
- Nobody gets a square in a closed field, or one that has been left out of the survey.
- Claiming a line never takes a square outside that line, one that the walker didn't confirm, or one
  that doesn't need walking at that moment. It changes no search, and nothing that a square is called.

The page:
- A late answer never changes which square someone is reporting on, once they've chosen it.
- The page never says that a square was claimed, given back or handed over when it wasn't. A late
  answer says what its own press did, even if that has since been undone.
- A report or a correction that's been typed is never thrown away unless its walker agrees, by Give it
  back, Cancel or Discard, or nobody has opened it for six months. Until it's saved it stays on that
  device, for that account, even through a sign-out, and is listed beside the map.

## Other rules that people will notice
Accounts:
- If two organizers answer the same newcomer, the first answer stands, and the second is told so.
- A newcomer may use any name, and can't learn who's in the society by it. If it's taken when they're
  let in, they become "Ann 2", say, shortened first if need be, and the organizer is told. An
  organizer whom ADMIN_EMAIL adds is numbered in the same way.
- An invitee counts as let in once they've accepted. Until then their role can be changed freely, and
  they can be withdrawn but not disabled. If an earlier release disabled one, whoever enables them is
  told to invite them again.

Fields:
- Columns are lettered from A and rows are numbered from 1. A field has up to 26 columns and 30 rows.
- A square's finds are those of all its searches, added up. It borders all eight squares that touch it.
- The map draws a square with one clear look and no finds half cleared, unlike one with no clear look.
- In a closed field, a held square can still be checked off, and a search corrected or sorted.
- A square can be left out, as for a pond, only if nobody has searched it. One press in the settings
  does it: a key at once, and a click or a tap after half a second. A double click or a double tap
  leaves every square as it was. Presses more than half a second apart count as two.
- A field can be deleted only if nobody has searched any of it. If a running claim is what stops it,
  the refusal names one such square and its holder.

Claims:
- A walker may hold any number of squares, and may claim one that's already empty or productive.
- A disabled walker's claims stay until they're freed or run out.
- Once a claim has run out, the square looks free to everyone else. Until someone else takes it or
  it's left out, its walker can still renew the claim, or check it off any time late.
- A claim that has run out is marked in words under "Your squares" and on the first screen. On its
  walker's map it has a dashed border and a clock, and a screen reader says so. An open screen shows
  that within a minute, if it has a signal.
- Claiming an offer opens its square, unless the walker has opened another square or screen first.
- "Give it back" asks first if anything has been typed or chosen for that square, in any tab on that
  device. It names the square, and says that the report will be thrown away. The report goes only once
  the page hears that the square has gone back, and not if it's been typed in since the press.
- After a reply is lost, pressing the same thing again is a new request. It takes effect, or else the
  page says that it wasn't sent, and the next press does. A report or a new field is saved only once.

Claiming a whole row or column:
- Any square's panel has a button for its row and one for its column, unless that would claim nothing.
- The button names the squares in reading order, and asks. The question doesn't change while it's open.
- A walker's own running claim keeps its time, and one that has run out is renewed if its square needs
  walking. The new claims are ordinary ones, which are saved together and start at the same moment.
- The walker is told which they got and which they didn't, or that they got none. One that became
  theirs in the meantime is called theirs already. If they missed any, that stays until it's dismissed.
- A request for a line that the field doesn't have is refused, and so is one in a closed field.

Corrections:
- A search that has been corrected is marked "Corrected". Anyone who can see it can read its earlier
  reports, oldest first, each with its note and the time that it was saved. A correction from before
  the app kept these isn't marked, and what it left counts as the first report.
- Saving a report unchanged adds nothing, and isn't one of its 20 corrections.
- A correction that would go below what's sorted is told how many that is, and to ask an organizer.
- A search that's struck out counts for nothing until it's restored. Its count and its sorting are
  still shown with it, in the log and in its row of the spreadsheet of searches.

Sorting:
- An organizer sorts a search's finds, from its square's panel or the log, into Prehistoric, Roman,
  Medieval, Later and Undatable. The first four are periods. A blank means 0, and whatever is left
  over is unsorted. It replaces the last sorting, and isn't a correction.
- The form is out of date once the count has changed or any sorting has been saved, but not after a
  new note or visibility. It's then refused until "Update the form" is pressed. That puts a newer
  sorting in all five boxes, in place of whatever was typed. If only the count is new, the typing stays.
- Everyone who sees a search sees its sorting, and who last sorted it and when. The log can be
  narrowed to searches with unsorted finds that aren't struck out.

Looking at one period:
- Anyone can switch their own view of the map between "All finds" and one period, and an organizer
  their list of second looks. The choice is in the address, and is kept between those two screens.
  The first screen, the log, the spreadsheets and the settings go by all finds.
- For Roman, say, an empty square is called "No Roman finds", and a square's number and shade count
  only Roman finds. The key, the totals and the panel follow the view, and name the period.
- A field is looking for all finds, until an organizer chooses a period. The map and the list show that
  until someone chooses a view, and walkers' offers name it. It has no bearing on who may claim a
  single square, or be handed one.

The spreadsheets:
- In the spreadsheet of squares, an unwalked one has blanks for its finds and its sorting, and not 0s.
- The spreadsheet of searches has one row for each. Its column "Corrected" has the latest time. That
  and "First report" are blank if it was never corrected.
- Both end with Prehistoric, Roman, Medieval, Later, Undatable and Unsorted. In a row with unsorted
  finds, a 0 among the first five is blank.
