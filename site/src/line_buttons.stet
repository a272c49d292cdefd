// The buttons that claim the row or the column that a square is in.
import widgets/dialog
import widgets/toasts
import ../../share/grid { Line, Spot }
import ../../share/press { Press }
import ../../src/board { Board }
import ../../src/walking

pub view LineButtons(field: Board, spot: Spot) {
  action claim_line(line: Line) {
    skip if running for line

    named = claimable(field, line)
    is_sure = await dialog.confirm(
      "Claim {named.size.with_noun("square", "squares")} in {line.name()}?",
      detail: listed(named),
      accept: if named.size == 1 { "Claim it" } else { "Claim them" },
    )
    if not is_sure { return }

    outcome = await Server.walking.claim_line(field.id, line, named, Press())
    tell(named, outcome.got, outcome.already_had)
  }

  <div class="row lines">
    for line in [Line.row(spot.row), Line.column(spot.column)] key line.name() {
      // If a button went while its question was open, the question would go too.
      is_busy = claim_line.running_for(line)
      if is_busy or not claimable(field, line).is_empty() {
        <button aria-busy={if is_busy { true }} on.click={claim_line(line)}>
          "Claim {line.name()}"
        </button>
      }
    }
  </div>
}

fn tell(named: [Spot], got: [Spot], already_had: [Spot]) {
  var text = "You got {listed(got)}."
  if not already_had.is_empty() { text.add(" You already had {listed(already_had)}.") }
  missed = named.filter(spot => not (got.has(spot) or already_had.has(spot)))
  if missed.is_empty() {
    toasts.show(text, kind: :success, duration: 10s)
  } else {
    // This stays, so that nobody sets off to walk a square that isn't theirs.
    toasts.show("{text} You didn't get {listed(missed, "or")}.", kind: :warning, duration: 0s)
  }
}

// In reading order.
fn claimable(field: Board, line: Line) -> List<Spot> {
  field.tiles.filter(tile => tile.may_claim_in_line and line.has(tile.spot)).map(tile => tile.spot)
}

// Such as "B1, C1 and D1", or "nothing".
fn listed(spots: [Spot], joiner: Str = "and") -> Text {
  var names = spots.map(spot => spot.name())
  last = names.pop() else return "nothing"
  if names.is_empty() { last } else { "{names.join(", ")} {joiner} {last}" }
}
