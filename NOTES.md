# Notes

## Open questions about the spec
Each of these lets some harm through as the app stands, so they need the owner's answer first.
- **Should a correction leave a trace?** A walker can replace their count and visibility at any time,
  even in a closed field, and the old report is gone. So 40 finds seen poorly can become a clear look
  that makes the square empty, under its first date. Or the log could keep each earlier report.
- **Can one person be both of the "two different people"?** Yes, with two accounts that are let in,
  such as ann@ and ann+2@, and an organizer can invite their own. Or a second organizer could have
  to agree to each account.
- **May two people have the same name?** Yes, and a walker can take another's. Hand to, the log and
  the spreadsheets then can't tell them apart. Or a name that's in use could be refused.
- **How late may a check-off be?** There's no limit while nobody else takes the square, even in a
  closed field, and it's dated when it's sent. Or closing a field could end claims that have run out.
- **What should disabling someone undo?** It only keeps them out. Their claims last their 48 hours,
  and invitations that they sent still work, even to be an organizer. Or both could end with them.
- **How many squares may one walker hold?** Any number, so one could hold a whole field, and an
  organizer has to free each square by itself. Or there could be a limit.
- **May a field be deleted while someone holds a square?** Yes, even one claimed after the organizer
  was asked to confirm, and that walker then can't report. Or it could be refused until they have.

These were decided where the spec is silent.
- **What is a square that one person has searched in good visibility, finding nothing?** It isn't
  empty yet, and it isn't unwalked. The spec has four kinds, so it counts as poorly seen, which here
  means "searched, but not well enough to call it empty". The map draws it half cleared, so that
  people can tell it from one where nobody could see the soil.
- **Which squares border a square?** All eight that touch it, corners included, since a plow drags
  pottery in every direction.
- **How productive is a square that was searched twice?** Its finds are added up, because walkers
  pick up what they count.
- **What follows the doubtful squares on the organizer's list?** Productive squares that nobody has
  seen clearly, whose counts are probably too low. Unwalked squares need a first look and not a
  second, so they aren't on it.
- **Who may join?** Anyone can make an account, but an organizer has to let them in. A map of finds
  is useful to looters, and "two different people" means little if one person can be both.

## Rules that must always hold
Who may see and do what:
- A visitor, or a newcomer who is waiting to be let in, sees nothing of any field and changes nothing.
- A walker sees every field, and who found what. They claim squares, check them off, give them back
  and correct their own searches.
- An organizer is a walker too. Only organizers lay out, change, close and delete fields, see the
  whole list of second looks, hand a square to someone, free someone else's square, strike out a
  search, see email addresses, and let people in.

The survey:
- A square is called empty only after two different people have searched it in good visibility, and
  nobody has found anything in it.
- Only one walker holds a square at a time. Nobody's claim passes to someone else until it has been
  given back, freed by an organizer or has run out.
- A claim lasts 48 hours, whether it's made, renewed or handed over.
- An organizer can only hand a square to someone who has been let in and can sign in.
- Nobody is offered a second look at their own square. Nor can they claim it, or be handed it.
- Only the walker who holds a square can check it off, and only in their own name.
- Nobody changes someone else's count, and no search is ever erased, though its walker may correct it.
- A search keeps the time at which it was checked off, even if it's corrected or struck out.
- A field's grid never changes, so a square's name always means the same piece of ground.
- Nobody gets a square in a closed field, or one that has been left out of the survey.

## Other rules that people will notice
- If two organizers answer the same newcomer, the first answer stands, and the second is told so.
- Columns are lettered from A and rows are numbered from 1. A field has up to 26 columns and 30 rows.
- One find makes a square productive, whatever the visibility and whatever others found.
- A walker may hold several squares, and may claim one that's already empty or productive.
- Once a claim has run out, the square looks free to everyone else. Its walker can still check it
  off, or renew the claim, until someone else takes it or it's left out.
- Each walker is offered the three best second looks that are open to them, and then the two
  unwalked squares that have the most finds around them.
- A report or a correction that hasn't been saved stays on that device, for that account, even
  through a sign-out. It's listed beside the map, and goes at Give it back, Cancel or Discard.
- Closing a field stops new claims. Squares that are already held can still be checked off.
- A search that's struck out stays in the log and counts for nothing, and an organizer can restore
  it. Its walker can't correct it meanwhile, and still can't search that square again.
- Squares whose neighbors are equally productive are listed in reading order.
- A square can be left out, as for a pond, only if nobody has searched it or holds it. One press in
  the settings does it, even the first of a double click that zooms.
- In the spreadsheet of squares, an unwalked one has a blank for its finds, and not a 0.
- A field can be deleted only if nobody has searched any of it.
