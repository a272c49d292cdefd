// Finding a square on a field's board.
import ../../share/grid { Spot }
import ../../src/board { Board, Tile }

// A board has a tile for each square, in reading order.
pub fn tile_at(field: Board, spot: Spot) -> read Tile? {
  field.tiles.get(field.grid.position(spot))
}
