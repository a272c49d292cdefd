// How a search's finds have been sorted, and the form in which an organizer sorts them.
import calls { Seen }
import locale
import widgets/dialog
import ../../share/grid { Spot }
import ../../share/periods { Counts, Tray }
import ../../share/survey { Finds }
import ../../src/board { Entry }
import ../../src/sorting
import ./layout { Field }

pub const kinds: [Str] = ["Prehistoric", "Roman", "Medieval", "Later", "Undatable"]

// In the order of `kinds`.
pub fn numbers(counts: Counts) -> List<Int> {
  [counts.prehistoric, counts.roman, counts.medieval, counts.later, counts.undatable]
}

pub fn tray_of(entry: Entry) -> Tray { Tray { finds: entry.report.finds, sorting: entry.sorting } }

// Such as "1 Roman, 1 unsorted".
pub fn breakdown(entry: Entry) -> Text {
  var parts = List<Text>()
  tray = tray_of(entry)
  for index, count in numbers(tray.counts()) {
    if count > 0 { parts.push("{count} {kinds[index]}") }
  }

  if tray.unsorted() > 0 { parts.push("{tray.unsorted()} unsorted") }
  parts.join(", ")
}

pub fn can_be_sorted(entry: Entry) -> Bool { entry.report.finds > 0 and not entry.is_struck_out }

pub view Breakdown(entry: Entry) {
  if entry.report.finds > 0 { <div class="breakdown">{breakdown(entry)}</div> }
  if entry.sorting is some(last) and entry.sorter is some(name) {
    <small class="sorter muted">"Sorted by {name}, {locale.date_time(last.at)}"</small>
  }
}

pub view SortButton(spot: Spot, entry: Entry, ...button) {
  <button class="link" aria-label="Sort {entry.walker}'s finds in {spot.name()}" ...>"Sort"</button>
}

// A blank means 0.
data Typed {
  prehistoric: Finds?,
  roman: Finds?,
  medieval: Finds?,
  later: Finds?,
  undatable: Finds?,
}

fn unless_zero(count: Finds) -> Text {
  if count == 0 { "" } else { "{count}" }
}

pub view SortingDialog(field_id: Text, spot: Spot, entry: Entry, on.close) {
  // This doesn't follow the search, so the server refuses a save once that has changed.
  var opened = tray_of(entry)
  live was = @opened.counts()
  live title =
    "Sorting {entry.walker}'s {entry.report.finds.with_noun("find", "finds")} in {spot.name()}"

  fn save(typed: Typed) {
    counts = Counts {
      prehistoric: typed.prehistoric else 0,
      roman: typed.roman else 0,
      medieval: typed.medieval else 0,
      later: typed.later else 0,
      undatable: typed.undatable else 0,
    }

    // allow(unchecked-edit): no refresh changes `opened`.
    await Server.sorting.sort(field_id, spot, entry.walker_id, Seen.of(@opened), counts)
    on.close()
  }

  // Escape mustn't close a square's panel too.
  <dialog.Dialog
    aria-label={@title}
    on.close={on.close()}
    on.keydown.escape={event.stop_propagation()}
  >
    // allow(unchecked-edit): `save` sends what these began from, and the server checks it.
    <form autocomplete="off" on.submit={await save(form)}>
      <h2>{@title}</h2>
      <div><Breakdown entry={entry}/></div>
      <div class="counts">
        <Field
          label="Prehistoric"
          name="prehistoric"
          inputmode="numeric"
          value={unless_zero(@was.prehistoric)}
        />
        <Field label="Roman" name="roman" inputmode="numeric" value={unless_zero(@was.roman)}/>
        <Field
          label="Medieval"
          name="medieval"
          inputmode="numeric"
          value={unless_zero(@was.medieval)}
        />
        <Field label="Later" name="later" inputmode="numeric" value={unless_zero(@was.later)}/>
        <Field
          label="Undatable"
          name="undatable"
          inputmode="numeric"
          value={unless_zero(@was.undatable)}
        />
      </div>
      <small class="muted">"A blank means 0. Whatever is left over stays unsorted."</small>
      if @opened != tray_of(entry) {
        <div class="aside-note" role="status">
          <p>"This search has changed since you opened the form."</p>
          <button
            type="button"
            class="link"
            on.click={
              // A box that has been typed in wouldn't take the newer sorting, and the rest would.
              if @opened.sorting != entry.sorting { form.reset() }
              @opened = tray_of(entry)
            }
          >
            "Update the form"
          </button>
        </div>
      }
      <footer>
        <button class="primary">"Save the sorting"</button>
        <button type="button" class="ghost" on.click={on.close()}>"Cancel"</button>
      </footer>
    </form>
  </dialog.Dialog>
}
