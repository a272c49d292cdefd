// What people write down in a survey. A form shows the message that follows each `where`.

pub type FieldName = Text
  where not it.is_blank() and it.char_count() <= 80, "Enter a name of up to 80 characters."

pub type Directions = Text where it.char_count() <= 1_000, "Keep this to 1,000 characters."

// `directions` is what walkers need to know, such as where to park and where A1 is pegged.
pub data FieldDetails { name: FieldName, directions: Directions }

pub type Finds = Int where 0 <= it <= 9_999, "Enter a count from 0 to 9,999."
pub type Note = Text where it.char_count() <= 500, "Keep the note to 500 characters."

// It's good if the soil was clearly visible.
pub type Visibility = good | poor

// What a walker says when they check a square off.
pub data Report { finds: Finds, visibility: Visibility, note: Note }

// A report, and when it was saved.
pub data SavedReport { report: Report, at: Moment }

// What a square is called. It's poorly seen if it has been searched and nothing has been found, but
// not well enough to call it empty.
pub table Status | label: Str {
  productive     | "Productive"
  empty          | "Empty"
  poorly_seen    | "Poorly seen"
  unwalked       | "Unwalked"
}

// What the map shows of a square. `clear_looks` is how many people have seen its soil clearly.
pub data Ground { status: Status, finds: Int, clear_looks: Int, is_left_out: Bool }
