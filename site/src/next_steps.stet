// What a walker sees beside the map until they choose a square: those that they hold, and a few
// that are worth claiming.
import ../../share/grid { Spot }
import ../../share/press { Press }
import ../../share/survey { Focus }
import ../../src/board { Board, Tile }
import ../../src/offers { Offer }
import ../../src/walking
import ./ground
import ./layout { RunOutBadge }

pub view MySquares(tiles: List<Tile>, on.pick: Spot) {
  live mine = tiles.filter(tile => tile.held?.is_mine == true)

  if not @mine.is_empty() {
    <section class="card stack on-screen">
      <h2>"Your squares"</h2>
      <div class="row my-squares">
        for tile in @mine {
          has_run_out = tile.held?.has_run_out == true
          <div class="row" class.whole-line={has_run_out}>
            <button class="primary" on.click={on.pick(tile.spot)}>
              "Report on {tile.spot.name()}"
            </button>
            if has_run_out { " " <RunOutBadge/> }
          </div>
        }
      </div>
    </section>
  }
}

pub view Offers(field: Board, offered: List<Offer>, on.pick: Spot) {
  <section class="card stack on-screen">
    <h2>"Where to walk next"</h2>
    if field.is_open {
      <p class="muted">"This field is looking for {sought(field.looking_for)}."</p>
    }
    if not field.is_open {
      <p class="muted">"This field is closed, so its squares can't be claimed."</p>
    } else if offered.is_empty() {
      <p class="muted">
        "There's nothing for you here just now. Anything that's left needs someone else's eyes, or is already held."
      </p>
    }
    <ul class="list offers" tabindex="-1">
      for offer in offered {
        <li>
          <span class="swatch {ground.pattern(offer.ground)}"><b>{offer.spot.name()}</b></span>
          <div>{title(offer)} <small>{reason(offer)}</small></div>
          <button
            aria-label="Claim {offer.spot.name()}"
            on.click={
              await Server.walking.claim_square(field.id, offer.spot, Press())

              // It isn't awaited, so it does nothing if they've opened another square meanwhile.
              on.pick(offer.spot)
            }
          >
            "Claim"
          </button>
        </li>
      }
    </ul>
    if field.is_open {
      <small class="muted">"You can also choose any square on the map."</small>
    }
  </section>
}

fn sought(focus: Focus) -> Text {
  if focus is :all_finds { "all finds" } else { ground.finds_noun(focus) }
}

fn title(offer: Offer) -> Text {
  if offer.ground.status is :unwalked { "Unwalked" } else { ground.doubt(offer.ground) }
}

fn reason(offer: Offer) -> Text {
  focus = offer.ground.focus
  if offer.finds_around == 0 { return "No {ground.finds_noun(focus)} around it yet" }
  "{ground.finds_text(offer.finds_around, focus)} around it"
}
