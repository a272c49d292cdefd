// How a search's finds have been sorted, and the form in which an organizer sorts them.
import calls { Seen }
import locale
import widgets/dialog
import ../../share/grid { Spot }
import ../../share/periods { Counts, Kind, Tray }
import ../../share/survey { Finds }
import ../../src/board { Entry }
import ../../src/sorting
import ./layout { LabeledInput }

pub fn tray_of(entry: Entry) -> Tray { Tray { finds: entry.report.finds, sorting: entry.sorting } }

// Such as "1 Roman, 1 unsorted".
pub fn breakdown(entry: Entry) -> Text {
  var parts = List<Text>()
  tray = tray_of(entry)
  for kind in Kind.all {
    count = tray.counts().sorted_as(kind)
    if count > 0 { parts.push("{count} {kind.label}") }
  }

  if tray.unsorted() > 0 { parts.push("{tray.unsorted()} unsorted") }
  parts.join(", ")
}

pub fn can_be_sorted(entry: Entry) -> Bool { entry.report.finds > 0 and not entry.is_struck_out }

pub view Breakdown(entry: Entry) {
  if entry.report.finds > 0 { <div class="breakdown">{breakdown(entry)}</div> }
  if entry.sorting is some(last) and entry.sorter is some(name) {
    <small class="sorter muted">"Sorted by {name}, {locale.date_time(last.at)}"</small>
  }
}

pub view SortButton(spot: Spot, entry: Entry, ...button) {
  <button class="link" aria-label="Sort {entry.walker}'s finds in {spot.name()}" ...>"Sort"</button>
}

// What's typed for one kind. A blank means 0.
data Typed { kind: Kind, count: Finds? }

fn counts_from(boxes: [Typed]) -> Counts {
  var counts = Counts {}
  for box in boxes { counts.sorted_as(box.kind) = box.count else 0 }
  counts
}

// One of the `boxes` that the form is read as.
view CountBox(kind: Kind, saved: Finds) {
  <input type="hidden" name="boxes[{Int(kind)}].kind" value={kind.name}/>
  <LabeledInput
    label={kind.label}
    name="boxes[{Int(kind)}].count"
    inputmode="numeric"
    value={if saved == 0 { "" } else { "{saved}" }}
  />
}

pub view SortingDialog(field_id: Text, spot: Spot, entry: Entry, on.close) {
  // This doesn't follow the search, so the server refuses a save once that has changed.
  var opened = tray_of(entry)
  live title =
    "Sorting {entry.walker}'s {entry.report.finds.with_noun("find", "finds")} in {spot.name()}"

  fn save(boxes: List<Typed>) {
    // allow(unchecked-edit): no refresh changes `opened`.
    await Server.sorting.sort(field_id, spot, entry.walker_id, Seen.of(@opened), counts_from(boxes))
    on.close()
  }

  // Escape mustn't close a square's panel too.
  <dialog.Dialog
    aria-label={@title}
    on.close={on.close()}
    on.keydown.escape={event.stop_propagation()}
  >
    // allow(unchecked-edit): `save` sends what these began from, and the server checks it.
    <form autocomplete="off" on.submit={await save(form)}>
      <h2>{@title}</h2>
      <div><Breakdown entry={entry}/></div>
      <div class="counts">
        for kind in Kind.all {
          <CountBox kind={kind} saved={@opened.counts().sorted_as(kind)}/>
        }
      </div>
      <small class="muted">"A blank means 0. Whatever is left over stays unsorted."</small>
      if @opened != tray_of(entry) {
        <UpdateOffer opened={edit @opened} latest={tray_of(entry)}/>
      }
      <footer>
        <button class="primary">"Save the sorting"</button>
        <button type="button" class="ghost" on.click={on.close()}>"Cancel"</button>
      </footer>
    </form>
  </dialog.Dialog>
}

// Updating makes it as if the form had been opened on `latest`, so that it can be saved again.
// - A newer sorting replaces all that was typed. It would otherwise go in just the untouched boxes,
//   and the form would mix two people's sortings.
// - If only the count is new, the typing stays.
view UpdateOffer(edit opened: Tray, latest: Tray) {
  live has_newer_sorting = latest.sorting != @opened.sorting

  <div class="aside-note" role="status">
    <p>"This search has changed since you opened the form."</p>
    <button
      type="button"
      class="link"
      on.click={
        if @has_newer_sorting { form.reset() }
        @opened = latest
      }
    >
      "Update the form"
    </button>
  </div>
}
