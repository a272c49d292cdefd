// What people write down in a survey. A form shows the message that follows each `where`.

pub type FieldName = Text
  where not it.is_blank() and it.char_count() <= 80, "Enter a name of up to 80 characters."

pub type Directions = Text where it.char_count() <= 1_000, "Keep this to 1,000 characters."

// `directions` is what walkers need to know, such as where to park and where A1 is pegged.
pub data FieldDetails { name: FieldName, directions: Directions }
