// The heading and the links that a field's screens share.
import router
import ../../src/board
import ./ground
import ./layout { Shell }

pub view FieldLayout(id: Text, children: view()) at "/fields/{id}" in Shell {
  live field = await Server.board.of_field(id)
  live screen = router.segments().get(2) else "map"

  <title>{@field.details.name}</title>
  <main class="flow field-page">
    <header>
      <hgroup>
        <h1>{@field.details.name}</h1>
        <p>{ground.progress(@field.tiles.map(tile => tile.ground))}</p>
      </hgroup>
      <nav class="field-nav" aria-label="This field">
        <a href="/fields/{id}" aria-current={if @screen == "map" { "page" }}>
          "Map"
        </a>
        if @field.may_organize {
          <a
            href="/fields/{id}/second-looks"
            aria-current={if @screen == "second-looks" { "page" }}
          >
            "Second looks"
          </a>
        }
      </nav>
    </header>
    children()
  </main>
}
