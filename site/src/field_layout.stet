// The heading and the links that a field's screens share.
import ../../src/board
import ./ground
import ./layout { Shell }

pub view FieldLayout(id: Text, children: view()) at "/fields/{id}" in Shell {
  live field = await Server.board.of_field(id)

  <title>{@field.details.name}</title>
  <main class="flow field-page">
    <header>
      <hgroup>
        <h1>{@field.details.name}</h1>
        <p>{ground.progress(@field.tiles.map(tile => tile.ground))}</p>
      </hgroup>
    </header>
    children()
  </main>
}
