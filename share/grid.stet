// How a field is divided into squares.

// There's a column for each letter of the alphabet.
pub const max_columns = 26
pub const max_rows = 30

// A form shows the message that follows each `where`.
pub type Columns = Int where 1 <= it <= max_columns, "Choose from 1 to 26 columns."
pub type Rows = Int where 1 <= it <= max_rows, "Choose from 1 to 30 rows."
pub type Meters = Int where 1 <= it <= 100, "Choose from 1 to 100 meters."

// `meters` is the length of a square's side.
pub data Grid { columns: Columns, rows: Rows, meters: Meters }

pub type Column = Int where 0 <= it < max_columns
pub type Row = Int where 0 <= it < max_rows

// Where a square is. Spots are ordered as a page is read, and the first is called A1.
pub data Spot { row: Row, column: Column }

pub Spot is Ordered

pub spec fn Spot.is_read_before(self, other: Spot) -> Bool {
  @row < other.row or (@row == other.row and @column < other.column)
}

pub fn column_letter(column: Column) -> Text { "{Char(u8(65 + column))}" }

pub fn Spot.name(self) -> Text { "{column_letter(@column)}{@row + 1}" }

// Whether two squares share a side or a corner.
pub fn Spot.borders(self, other: Spot) -> Bool {
  claim result == (max((@row - other.row).abs(), (@column - other.column).abs()) == 1)

  self != other and -1 <= @row - other.row <= 1 and -1 <= @column - other.column <= 1
}

// A whole row or column of squares.
pub type Line = row(Row) | column(Column)

// Such as "row 3" or "column B".
pub fn Line.name(self) -> Text {
  match self {
    :row(row) => "row {row + 1}"
    :column(column) => "column {column_letter(column)}"
  }
}

pub fn Line.has(self, spot: Spot) -> Bool {
  claim result == (self == :row(spot.row) or self == :column(spot.column))

  match self {
    :row(row) => spot.row == row
    :column(column) => spot.column == column
  }
}

pub fn Grid.has_line(self, line: Line) -> Bool {
  claim result == (any spot: Spot { @has(spot) and line.has(spot) })

  prove line.has(first_in(line))

  match line {
    :row(row) => row < @rows
    :column(column) => column < @columns
  }
}

// A grid has a line just when it has this square.
spec fn first_in(line: Line) -> Spot {
  match line {
    :row(row) => Spot { row, column: 0 }
    :column(column) => Spot { row: 0, column }
  }
}

pub fn Grid.has(self, spot: Spot) -> Bool { spot.row < @rows and spot.column < @columns }

pub fn Grid.spot_at(self, row: Int, column: Int) -> Spot? {
  if 0 <= row < @rows and 0 <= column < @columns { Spot { row, column } } else { none }
}

// Where a spot comes in `spots`.
pub fn Grid.position(self, spot: Spot) -> Int { spot.row * @columns + spot.column }

// Every spot, in reading order.
pub fn Grid.spots(self) -> List<Spot> {
  claim every spot: Spot {
    result.has(spot) == (spot.row < @rows and spot.column < @columns)
  }

  claim every later in 0..result.size {
    every earlier in 0..later { result[earlier].is_read_before(result[later]) }
  }

  claim result.size == @rows * @columns and every index, spot in result { @position(spot) == index }

  var spots = List<Spot>()
  for row in 0..@rows {
    invariant spots.size == row * @columns
    invariant every spot: Spot {
      spots.has(spot) == (spot.row < row and spot.column < @columns)
    }

    for column in 0..@columns {
      invariant spots.size == row * @columns + column
      invariant every spot: Spot {
        spots.has(spot)
          == (spot.column < @columns
            and (spot.row < row or (spot.row == row and spot.column < column)))
      }

      spots.push(Spot { row, column })
    }
  }

  spots
}
