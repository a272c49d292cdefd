// These tests break each rule on purpose. The mutations never do, so nothing else would notice if a
// rule were weakened or removed.
import ../share/grid { spot }
import ./square { search, struck_out }

const long_acre = Field {
  details: FieldDetails { name: "Long Acre", directions: "" },
  grid: Grid { columns: 4, rows: 3, meters: 20 },
}

// Ann holds A1, Bo has searched B1, and Cy's claim on C1 has just run out. Bo's search of A2 is
// struck out, and he searched B2 yesterday. Mill Piece is closed.
fn sample_state() -> State {
  var sample = State {}
  sample.fields.insert("acre", long_acre)
  sample.fields.insert("mill", Field { ..long_acre, is_open: false })
  put(edit sample, "A1", held_by("ann"))
  put(edit sample, "B1", searched_by("bo", search(3, :good)))
  put(edit sample, "C1", Square { hold: Hold { walker_id: "cy", until: Moment.epoch() } })
  put(edit sample, "A2", searched_by("bo", struck_out(3, :good)))
  put(edit sample, "B2", searched_by("bo", yesterday(search(3, :good))))
  sample
}

fn yesterday(made: Search) -> Search { Search { ..made, at: Moment.epoch() - 24h } }

fn put(edit db: State, name: Str, row: Square) { db.squares.put(key_of("acre", spot(name)), row) }

fn held_by(walker_id: Str) -> Square {
  Square { hold: Hold { walker_id, until: Moment.epoch() + 1h } }
}

fn searched_by(walker_id: Text, made: Search) -> Square {
  Square { searches: Map.of([made], one => (copy walker_id, copy one)) }
}

// Olive is the organizer, Mal is waiting to be let in, and everyone else is a walker.
table role_of(user_id: Str) -> Role {
  "olive" => :organizer
  "mal"   => :waiting
  else    => :walker
}

// Returns the name of the rule that stops `user_id` from making this edit, if one does.
fn broken_rule(user_id: Str, make_edit: fn(edit State)) -> Text? {
  before = sample_state()
  var after = copy before
  var tx = saved_state.fake_tx(user_id, Moment.epoch(), role_of(user_id).rank())
  make_edit(edit after)
  saved_state.run_rules(before, after, edit tx)
  tx.broken_rule.map(rule => "{rule.text()}")
}

test "only an organizer can set someone else's name" {
  expect broken_rule(each("ann", "olive"), db => db.names.put("ann", "Ann")) is none
  expect broken_rule("bo", db => db.names.put("ann", "Ann"))
    == "only an organizer can set someone else's name"
}

test "only an organizer can add, change or delete a field" {
  closed = Field { ..long_acre, is_open: false }
  rule = "only an organizer can add, change or delete a field"
  expect broken_rule("olive", db => db.fields.put(each("acre", "new"), closed)) is none
  expect broken_rule("ann", db => db.fields.put(each("acre", "new"), closed)) == rule
  expect broken_rule("ann", db => db.fields.remove("mill")) == rule
}

test "a field's grid never changes" {
  wider = Field { ..long_acre, grid: Grid { ..long_acre.grid, columns: 5 } }
  expect broken_rule("olive", db => db.fields.put("acre", wider)) == "a field's grid never changes"
}

test "only someone who has been let in can change a square" {
  expect broken_rule("di", db => put(edit db, "D1", held_by("di"))) is none
  expect broken_rule("mal", db => put(edit db, "D1", held_by("mal")))
    == "only someone who has been let in can change a square"
}

test "nobody takes over a square that someone holds" {
  rule = "nobody takes over a square that someone holds"
  expect broken_rule(each("ann", "olive"), db => put(edit db, "A1", Square {})) is none
  expect broken_rule("bo", db => put(edit db, "C1", held_by("bo"))) is none
  expect broken_rule(each("bo", "olive"), db => put(edit db, "A1", held_by("bo"))) == rule
  expect broken_rule("bo", db => db.squares.remove(key_of("acre", spot("A1")))) == rule
}

test "a square is claimed in an open field, by its walker or an organizer" {
  rule = "a square is claimed in an open field, by its walker or an organizer"
  expect broken_rule("olive", db => put(edit db, "D1", held_by("di"))) is none
  expect broken_rule("bo", db => put(edit db, "D1", held_by("di"))) == rule
  expect broken_rule(
    each("di", "olive"),
    db => db.squares.put(key_of("mill", spot("A1")), held_by("di")),
  ) == rule
}

test "only its holder checks a square off, and in their own name" {
  rule = "only its holder checks a square off, and in their own name"
  (by_ann, by_bo) = (searched_by("ann", search(0, :good)), searched_by("bo", search(0, :good)))
  expect broken_rule("ann", db => put(edit db, "A1", by_ann)) is none
  expect broken_rule("ann", db => put(edit db, each("C1", "D1"), by_ann)) == rule
  expect broken_rule("ann", db => put(edit db, "A1", by_bo)) == rule
  expect broken_rule("olive", db => put(edit db, "A1", by_ann)) == rule
}

test "a search is never erased, is corrected only by its walker, and is struck out only by an organizer" {
  (corrected, struck) =
    (searched_by("bo", search(0, :good)), searched_by("bo", struck_out(3, :good)))
  expect broken_rule("bo", db => put(edit db, "B1", corrected)) is none
  expect broken_rule("olive", db => put(edit db, "B1", struck)) is none

  (user_id, row) = each(
    ("olive", corrected),
    ("ann", corrected),
    ("bo", struck),
    ("bo", Square {}),
    ("olive", Square {}),
  )
  expect broken_rule(user_id, db => put(edit db, "B1", row)) is some(rule)
    and rule.starts_with("a search is never erased")
}

test "a search keeps the time at which it was checked off" {
  corrected = searched_by("bo", yesterday(search(0, :good)))
  expect broken_rule("bo", db => put(edit db, "B2", corrected)) is none

  rule = "a search keeps the time at which it was checked off"
  redated = searched_by("bo", search(3, :good))
  expect broken_rule(each("bo", "ann", "olive"), db => put(edit db, "B2", redated)) == rule
  backdated = searched_by("ann", yesterday(search(0, :good)))
  expect broken_rule("ann", db => put(edit db, "A1", backdated)) == rule
}

test "a search counts when it's made, and isn't corrected while it's struck out" {
  restored = searched_by("bo", search(3, :good))
  expect broken_rule("olive", db => put(edit db, "A2", restored)) is none

  rule = "a search counts when it's made, and isn't corrected while it's struck out"
  expect broken_rule("bo", db => put(edit db, "A2", searched_by("bo", struck_out(0, :good))))
    == rule
  expect broken_rule("ann", db => put(edit db, "A1", searched_by("ann", struck_out(0, :good))))
    == rule
}

test "only an organizer leaves a square out, or brings it back" {
  pond = Square { is_left_out: true }
  expect broken_rule("olive", db => put(edit db, "D1", pond)) is none
  expect broken_rule("ann", db => put(edit db, "D1", pond))
    == "only an organizer leaves a square out, or brings it back"
}

test "a square lies inside its field" {
  expect broken_rule("di", db => put(edit db, each("E1", "A4"), held_by("di")))
    == "a square lies inside its field"
  expect broken_rule("olive", db => db.fields.remove("acre"))
    == "a deleted field leaves no squares behind"
}
