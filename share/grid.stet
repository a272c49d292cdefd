// How a field is divided into squares.

// There's a column for each letter of the alphabet.
pub const max_columns = 26
pub const max_rows = 30

// A form shows the message that follows each `where`.
pub type Columns = Int where 1 <= it <= max_columns, "Choose from 1 to 26 columns."
pub type Rows = Int where 1 <= it <= max_rows, "Choose from 1 to 30 rows."
pub type Meters = Int where 1 <= it <= 100, "Choose from 1 to 100 meters."

// `meters` is the length of a square's side.
pub data Grid { columns: Columns, rows: Rows, meters: Meters }
