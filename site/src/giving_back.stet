// Giving a square back. Its unsent report is thrown away only if the walker has agreed to that, the
// page has heard that the square went back, and they haven't typed in the report meanwhile.
import drafts
import widgets/dialog
import widgets/toasts
import ../../share/grid { Spot }
import ../../share/press { Press }
import ../../src/walking

// The field and square of each report that its walker has agreed to lose, and hasn't typed in
// since. This can't be the form's own var, since the form may be closed and opened again before the
// answer comes.
var agreed_to_lose = Set<(Text, Spot)>()

// `draft_name` is what the square's form gives to `drafts.Autosave`.
pub fn give_back(field_id: Text, spot: Spot, draft_name: Str) {
  // This counts a report in another tab too, which couldn't be sent once the square had gone.
  if drafts.exists(draft_name) {
    if not await is_sure(spot) { return }
    @agreed_to_lose.add((field_id, spot))
  }

  // This comes before the request, so that a report that's begun in another tab while that's on its
  // way isn't among them.
  reports = drafts_named(field_id, draft_name)
  await Server.walking.give_back(field_id, spot, Press())
  is_still_agreed = @agreed_to_lose.swap_remove((field_id, spot))
  if is_still_agreed {
    for report in reports { drafts.discard(report) }
  }

  toasts.show("You've given {spot.name()} back.")
}

// Call this when the walker types in a report, since they haven't agreed to lose what they add.
pub fn keep_report(field_id: Text, spot: Spot) { _ = @agreed_to_lose.swap_remove((field_id, spot)) }

fn is_sure(spot: Spot) -> Bool {
  await dialog.confirm(
    "Give {spot.name()} back?",
    detail: "Your report on {spot.name()} hasn't been saved, and will be thrown away.",
    accept: "Give {spot.name()} back",
    is_destructive: true,
  )
}

// `drafts.discard` needs each tab's draft itself, and Stet can't look those up by name. So this
// goes by their text: a draft's place is its screen's path, and then its name. Whether to ask is
// left to `drafts.exists`, so that the walker is still asked if this should miss one.
fn drafts_named(field_id: Text, name: Str) -> List<drafts.Summary> {
  drafts.all.filter(it => it.path == "/fields/{field_id}" and it.place.ends_with(name))
}
