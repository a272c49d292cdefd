// The field from above, with a button for each square.
import avatar { Avatar }
import icons { Icon }
import extra/data_table/cells { Cell }
import extra/gestures
import extra/zoomable { Zoom, Zoomable }
import ../../share/grid { Grid, Spot }
import ../../src/board { Tile }
import ./ground

const double_click_time = 500ms

// `tiles` is in reading order. The map is one stop for the Tab key, and the arrows move within it.
// If picking a square changes it, pass `ignores_double_clicks`, since a double click is how people
// zoom.
pub view FieldMap(
  layout: Grid,
  tiles: List<Tile>,
  selected: Spot? = none,
  ignores_double_clicks: Bool = false,
  on.pick: Spot,
) {
  var cursor = selected else Spot { row: 0, column: 0 }
  var zoom = Zoom()
  var taps = gestures.Taps.new()
  var pressed = Set<Spot>()  // These are waiting to see whether a second press follows.

  action pick_unless_doubled(spot: Spot) {
    overlap if running

    if ignore_presses.running or @pressed.swap_remove(spot) { return }
    @pressed.add(spot)
    await sleep(double_click_time)
    if @pressed.swap_remove(spot) { await on.pick(spot) }
  }

  // The whole map listens for a double click, since its halves can land on different squares or
  // between them.
  action ignore_presses() {
    restart if running

    @pressed.clear()
    await sleep(double_click_time)
  }

  fn move_cursor(key: KeyEvent) {
    move = cells.move_for(key.key, false, false) else return
    last = Cell { line: layout.rows - 1, column: layout.columns - 1 }
    next = Cell { line: @cursor.row, column: @cursor.column }.after(move, last, layout.rows)
    key.prevent_default()
    key.stop_propagation()
    spot = layout.spot_at(next.line, next.column) else return
    bring_into_view(spot)
    focus(spot)
  }

  // Moves a square as near the middle as it can go while the map still fills its frame. The letters
  // and numbers take up half a square each way.
  fn bring_into_view(spot: Spot) {
    across = F64(spot.column + 1) / (F64(layout.columns) + 0.5)
    down = F64(spot.row + 1) / (F64(layout.rows) + 0.5)
    edge = 0.5 / @zoom.scale
    @zoom = Zoom(@zoom.scale, across.clamp(edge, 1.0 - edge), down.clamp(edge, 1.0 - edge))
  }

  <div
    class="map"
    style.--columns={layout.columns}
    style.--rows={layout.rows}
    on.pointerup={if @taps.is_double(event) { ignore_presses() }}
  >
    <Zoomable class="frame" label="Map of the field" most={4.0} zoom={edit @zoom}>
      // A key that brings the focus from outside is released in here. Following every focus would
      // move a square out from under the pointer that's pressing it.
      <div
        class="tiles"
        class.zoomed={@zoom.scale > 1.0}
        on.keydown={move_cursor(event)}
        on.keyup={if event.key is "Tab" | "Escape" | "Enter" { bring_into_view(@cursor) }}
      >
        <span></span>
        for column in 0..layout.columns {
          <span class="axis" aria-hidden="true">{grid.column_letter(column)}</span>
        }
        for tile in tiles {
          if tile.spot.column == 0 {
            <span class="axis" aria-hidden="true">"{tile.spot.row + 1}"</span>
          }
          <TileButton
            tile={tile}
            tabindex={if tile.spot == @cursor { 0 } else { -1 }}
            aria-current={if selected == tile.spot { "true" }}
            on.focus={@cursor = tile.spot}
            data-pressed={if @pressed.has(tile.spot) { "" }}
            on.click={
              // A key's click has no count.
              if ignores_double_clicks and event.click_count > 0 {
                pick_unless_doubled(tile.spot)
              } else {
                on.pick(tile.spot)
              }
            }
          />
        }
      </div>
    </Zoomable>
  </div>
}

pub fn focus(spot: Spot) { Window.focus("tile-{spot.row}-{spot.column}") }

view TileButton(tile: Tile, ...button) {
  live shown = ground.in_view(tile)

  <button
    type="button"
    id="tile-{tile.spot.row}-{tile.spot.column}"
    class="plain tile {ground.pattern(@shown)}"
    class.mine={tile.held?.is_mine == true}
    class.run-out={tile.held?.has_run_out == true}
    aria-label={description(tile)}
    data-name={tile.spot.name()}
    data-tip={description(tile)}
    ...
  >
    if @shown.finds > 0 { <b>"{@shown.finds}"</b> }
    match tile.held {
      some(held) if held.has_run_out => <span class="clock"><Icon name={icons.clock_alert}/></span>
      some(held) => <span class="holder"><Avatar name={held.walker}/></span>
      none => {}
    }
  </button>
}

fn description(tile: Tile) -> Text {
  text = "{tile.spot.name()}: {ground.summary(ground.in_view(tile))}"
  held = tile.held else return text
  if held.has_run_out { return "{text}, your claim has run out" }
  "{text}, held by {if held.is_mine { "you" } else { held.walker }}"
}
