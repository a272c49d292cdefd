// Reads a name such as "C4".
pub fn spot(name: Str) -> Spot {
  Spot { row: (name[1..].to_int() else panic("that has no row")) - 1, column: Int(name[0]) - 65 }
}

test "a grid's squares are named in reading order" {
  names = Grid { columns: 3, rows: 2, meters: 10 }.spots().map(it => it.name())
  expect names == ["A1", "B1", "C1", "A2", "B2", "C2"]
  expect Spot { row: 29, column: 25 }.name() == "Z30"
}

test "a grid has just its own spots" (layout: Grid, place: Spot) {
  expect layout.has(place) == layout.spots().has(place)
  if layout.spot_at(place.row, place.column) is some(inside) {
    expect layout.spots()[layout.position(inside)] == place
  }
}

test "a square borders those that touch it, and the edges don't wrap around" {
  spots = Grid { columns: 4, rows: 3, meters: 10 }.spots()
  around_b2 = spots.filter(it => it.borders(spot("B2"))).map(it => it.name())
  expect around_b2 == ["A1", "B1", "C1", "A2", "C2", "A3", "B3", "C3"]
  expect spots.filter(it => it.borders(spot("D1"))).map(it => it.name()) == ["C1", "C2", "D2"]
}

test "a line has the squares of one row or one column" {
  layout = Grid { columns: 4, rows: 3, meters: 10 }
  for (line, name, squares) in [
    (Line.row(2), "row 3", "A3 B3 C3 D3"),
    (Line.column(3), "column D", "D1 D2 D3"),
    (Line.row(3), "row 4", ""),
    (Line.column(4), "column E", ""),
  ] {
    expect line.name() == name and layout.has_line(line) == not squares.is_empty()
    expect layout.spots().filter(it => line.has(it)).map(it => it.name()).join(" ") == squares
  }
}
