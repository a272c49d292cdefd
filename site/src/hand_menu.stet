// The menu with which an organizer hands a square to someone.
import icons { Icon }
import widgets/menus
import widgets/toasts
import ../../share/press { Press }
import ../../src/board { Tile }
import ../../src/people { Walker }
import ../../src/second_looks

// It leaves out those who have searched the square, whom the server would refuse.
pub view HandMenu(field_id: Text, tile: Tile) {
  live walkers = Server.people.walkers()
  live fresh_eyes =
    (@walkers else []).filter(walker => not tile.entries.any(entry => entry.walker_id == walker.id))

  fn hand_to(walker: Walker) {
    await Server.second_looks.hand_over(field_id, tile.spot, walker.id, Press())
    toasts.show("{walker.name} has {tile.spot.name()} now.", kind: :success)
  }

  <menus.Menu aria-label="Hand {tile.spot.name()} to someone">
    view label() { "Hand to" <Icon name={icons.chevron_down}/> }
    for walker in @fresh_eyes {
      <menus.MenuItem on.click={await hand_to(walker)}>{walker.name}</menus.MenuItem>
    }
    if @walkers is not none and @fresh_eyes.is_empty() {
      <menus.MenuItem disabled>"Everyone has searched it"</menus.MenuItem>
    }
  </menus.Menu>
}
