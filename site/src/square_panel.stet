// All that's known about one square, and what this person can do with it.
import avatar { Avatar }
import icons { Icon }
import locale
import widgets/dialog
import ../../share/grid { Spot }
import ../../share/press { Press }
import ../../src/board { Board, Claim, Tile }
import ../../src/corrections
import ../../src/walking
import ./entries { EntryRow }
import ./ground
import ./hand_menu { HandMenu }
import ./line_buttons { LineButtons }
import ./report_forms { CheckOffForm }

pub view SquarePanel(field: Board, tile: Tile, on.close) {
  live shown = ground.in_view(tile)

  <section
    class="card stack square-panel"
    aria-label="Square {tile.spot.name()}"
    on.keydown.escape={on.close()}
  >
    <div class="square-heading">
      <span class="swatch {ground.pattern(@shown)}"></span>
      <div>
        <h2>"Square {tile.spot.name()}"</h2>
        <p class="verdict">{ground.summary(@shown)}</p>
      </div>
      <button class="ghost icon" aria-label="Close" on.click={on.close()}>
        <Icon name={icons.x}/>
      </button>
    </div>
    <p class="muted">
      {ground.explanation(@shown, tile.entries.any(entry => entry.is_struck_out))}
    </p>
    match tile.held {
      some(held) if held.is_mine => <MyClaim field_id={field.id} tile={tile} held={held}/>
      some(held) => <TheirClaim field={field} spot={tile.spot} held={held}/>
      none => <Unclaimed field={field} tile={tile}/>
    }
    <LineButtons field={field} spot={tile.spot}/>
    if not tile.entries.is_empty() {
      <ul class="list entries" aria-label="Searches">
        for entry in tile.entries {
          <EntryRow
            field_id={field.id}
            spot={tile.spot}
            entry={entry}
            may_organize={field.may_organize}
          />
        }
      </ul>
    }
  </section>
}

view Unclaimed(field: Board, tile: Tile) {
  if tile.ground.is_left_out { return }
  if not field.is_open {
    <p class="aside-note">"This field is closed, so its squares can't be claimed."</p>
    return
  }

  if tile.entries.any(entry => entry.is_mine) {
    <p class="aside-note">
      "You've searched this square, so another look has to be someone else's."
    </p>
  }
  <div class="row actions">
    if tile.may_claim {
      <button
        class.primary={ground.in_view(tile).status is :unwalked | :poorly_seen}
        on.click={await Server.walking.claim_square(field.id, tile.spot, Press())}
      >
        "Claim {tile.spot.name()}{if tile.entries.is_empty() { "" } else { " for another look" }}"
      </button>
    }
    if field.may_organize { <HandMenu field_id={field.id} tile={tile}/> }
  </div>
}

view MyClaim(field_id: Text, tile: Tile, held: Claim) {
  <p class="aside-note mine">
    if held.has_run_out {
      "Your claim has run out. You can still check it off until someone else takes it."
      if tile.may_claim {
        <button
          class="link"
          on.click={await Server.walking.claim_square(field_id, tile.spot, Press())}
        >
          "Renew"
        </button>
      }
    } else {
      "It's yours until {locale.date_time(held.until)}."
    }
  </p>
  <CheckOffForm field_id={field_id} spot={tile.spot}/>
}

view TheirClaim(field: Board, spot: Spot, held: Claim) {
  fn free() {
    walker_id = copy held.walker_id
    is_sure = await dialog.confirm(
      "Take {spot.name()} from {held.walker}?",
      detail: "If they've walked it, they'll have to claim it again to check it off.",
      accept: "Free {spot.name()}",
    )
    if is_sure {
      await Server.corrections.free_square(field.id, spot, walker_id, Press())
    }
  }

  <div class="aside-note">
    <Avatar name={held.walker}/>
    <p>"{held.walker} has it until {locale.date_time(held.until)}."</p>
    if field.may_organize {
      <button class="link" on.click={await free()}>"Free it"</button>
    }
  </div>
}
