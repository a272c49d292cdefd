// A field's map, with a panel beside it about the square that's chosen.
import drafts
import ../../share/grid { Spot }
import ../../share/survey { Focus }
import ../../src/board
import ../../src/offers
import ./field_layout { FieldLayout }
import ./field_map { FieldMap }
import ./focus_switch { ViewSwitch }
import ./ground { Legend }
import ./next_steps { MySquares, Offers }
import ./square_panel { SquarePanel }

// `square` is the chosen square's name, and `show` the chosen view. They're kept in the address, so
// that a link has them.
view MapScreen(
  id: Text,
  edit square: Text = "",
  show: Focus? = none,
) at "/fields/{id}" in FieldLayout {
  live field = await Server.board.of_field(id, show)
  live offered = await Server.offers.list(id)
  live chosen = @field.tiles.first_where(tile => tile.spot.name() == @square)

  fn close(spot: Spot) {
    @square = ""
    field_map.focus(spot)
  }

  <div class="map-and-panel">
    <div class="stack">
      <ViewSwitch chosen={@field.focus}/>
      <FieldMap
        layout={@field.grid}
        tiles={@field.tiles}
        selected={@chosen?.spot}
        on.pick={@square = value.name()}
      />
      <Legend grounds={@field.tiles.map(ground.in_view)} focus={@field.focus}/>
    </div>
    <aside class="stack">
      if @chosen is some(tile) {
        <SquarePanel field={@field} tile={tile} key={tile.spot.name()} on.close={close(tile.spot)}/>
      } else {
        <MySquares tiles={@field.tiles} on.pick={@square = value.name()}/>
        <Offers field={@field} offered={@offered} on.pick={@square = value.name()}/>
      }
      <drafts.UnsavedDrafts/>
      <div class="card stack">
        <h2>"About this field"</h2>
        if not @field.details.directions.is_blank() {
          <p class="typed">{@field.details.directions}</p>
        }
        <p class="muted">"Each square is {@field.grid.meters} m across."</p>
      </div>
    </aside>
  </div>
}
