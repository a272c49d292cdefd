// What people write down in a survey. A form shows the message that follows each `where`.

pub type FieldName = Text
  where not it.is_blank() and it.char_count() <= 80, "Enter a name of up to 80 characters."

pub type Directions = Text where it.char_count() <= 1_000, "Keep this to 1,000 characters."

// `directions` is what walkers need to know, such as where to park and where A1 is pegged.
pub data FieldDetails { name: FieldName, directions: Directions }

pub type Finds = Int where 0 <= it <= 9_999, "Enter a count from 0 to 9,999."
pub type Note = Text where it.char_count() <= 500, "Keep the note to 500 characters."

// It's good if the soil was clearly visible.
pub type Visibility = good | poor

// What a walker says when they check a square off.
pub data Report { finds: Finds, visibility: Visibility, note: Note }

// A report, and when it was saved.
pub data SavedReport { report: Report, at: Moment }

// Which finds count, for a map or a list: all of them, or one period's.
pub table Focus | label: Str {
  all_finds     | "All finds"
  prehistoric   | "Prehistoric"
  roman         | "Roman"
  medieval      | "Medieval"
  later         | "Later"
}

// What a square is called. It's poorly seen if it has been searched and nothing has been found, but
// not well enough to call it empty. Only a period's map has squares that aren't sorted yet.
pub table Status | label: Str {
  productive     | "Productive"
  not_sorted     | "Not sorted yet"
  empty          | "Empty"
  poorly_seen    | "Poorly seen"
  unwalked       | "Unwalked"
}

// What the map shows of a square. `clear_looks` is how many people have seen its soil clearly.
// `status` and `finds` go by `focus`.
pub data Ground { focus: Focus, status: Status, finds: Int, clear_looks: Int, is_left_out: Bool }
