// These tests break each rule on purpose. The mutations never do, so nothing else would notice if a
// rule were weakened or removed.

const long_acre = Field {
  details: FieldDetails { name: "Long Acre", directions: "" },
  grid: Grid { columns: 4, rows: 3, meters: 20 },
}

fn sample_state() -> State {
  var sample = State {}
  sample.fields.insert("acre", long_acre)
  sample
}

// Olive is the organizer, Mal is waiting to be let in, and everyone else is a walker.
table role_of(user_id: Str) -> Role {
  "olive" => :organizer
  "mal"   => :waiting
  else    => :walker
}

// Returns the name of the rule that stops `user_id` from making this edit, if one does.
fn broken_rule(user_id: Str, make_edit: fn(edit State)) -> Text? {
  before = sample_state()
  var after = copy before
  var tx = saved_state.fake_tx(user_id, Moment.epoch(), role_of(user_id).rank())
  make_edit(edit after)
  saved_state.run_rules(before, after, edit tx)
  tx.broken_rule.map(rule => "{rule.text()}")
}

test "only an organizer can set someone else's name" {
  expect broken_rule(each("ann", "olive"), db => db.names.put("ann", "Ann")) is none
  expect broken_rule("bo", db => db.names.put("ann", "Ann"))
    == "only an organizer can set someone else's name"
}

test "only an organizer can add, change or delete a field" {
  closed = Field { ..long_acre, is_open: false }
  rule = "only an organizer can add, change or delete a field"
  expect broken_rule("olive", db => db.fields.put(each("acre", "new"), closed)) is none
  expect broken_rule("ann", db => db.fields.put(each("acre", "new"), closed)) == rule
  expect broken_rule("ann", db => db.fields.remove("acre")) == rule
}

test "a field's grid never changes" {
  wider = Field { ..long_acre, grid: Grid { ..long_acre.grid, columns: 5 } }
  expect broken_rule("olive", db => db.fields.put("acre", wider)) == "a field's grid never changes"
}
