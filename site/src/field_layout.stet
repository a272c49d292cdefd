// The heading and the links that a field's screens share.
import router
import ../../share/survey { Focus }
import ../../src/board
import ./ground
import ./layout { Shell }

// `show` is the view that this person has chosen, if they have.
pub view FieldLayout(id: Text, show: Focus? = none, children: view()) at "/fields/{id}" in Shell {
  live field = await Server.board.of_field(id, show)
  live screen = router.segments().get(2) else "map"
  live progress = if @screen is "map" | "second-looks" {
    ground.progress(@field.tiles.map(ground.in_view), @field.focus)
  } else {
    ground.progress(@field.tiles.map(tile => tile.ground), :all_finds)
  }

  <title>{@field.details.name}</title>
  <main class="flow">
    <header>
      <hgroup>
        <h1>
          {@field.details.name}
          if not @field.is_open { " " <span class="badge">"Closed"</span> }
        </h1>
        <p>{@progress}</p>
      </hgroup>
      <nav class="field-nav" aria-label="This field">
        <Tab href={link_keeping_view("/fields/{id}", show)} is_current={@screen == "map"}>
          "Map"
        </Tab>
        <Tab href="/fields/{id}/log" is_current={@screen == "log"}>"Log"</Tab>
        if @field.may_organize {
          <Tab
            href={link_keeping_view("/fields/{id}/second-looks", show)}
            is_current={@screen == "second-looks"}
          >
            "Second looks"
          </Tab>
          <Tab href="/fields/{id}/settings" is_current={@screen == "settings"}>"Settings"</Tab>
        }
      </nav>
    </header>
    children()
  </main>
}

// The map and the second looks pass on the view that has been chosen.
fn link_keeping_view(to: Href, show: Focus?) -> Href {
  if show is some(focus) { "{to}?show={focus.name}" } else { to }
}

view Tab(is_current: Bool, children: view(), ...a) {
  <a aria-current={if is_current { "page" }} ...>
    children()
  </a>
}
