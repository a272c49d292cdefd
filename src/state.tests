// These tests break each rule on purpose. The mutations never do, so nothing else would notice if a
// rule were weakened or removed.
import system
import ../share/grid { spot }
import ../share/survey { Finds }
import ./helpers/searches { search, struck_out }

const long_acre = Field {
  details: FieldDetails { name: "Long Acre", directions: "" },
  grid: Grid { columns: 4, rows: 3, meters: 20 },
}

// Ann holds A1, Bo has searched B1, and Cy's claim on C1 has just run out. Bo's search of A2 is
// struck out. He searched B2 and C2 yesterday, and has corrected C2. Olive has sorted his finds in
// D2. Mill Piece is closed.
fn sample_state() -> State {
  var sample = State {}
  sample.fields.insert("acre", long_acre)
  sample.fields.insert("mill", Field { ..long_acre, is_open: false })
  put(edit sample, "A1", held_by("ann"))
  put(edit sample, "B1", searched_by("bo", search(3, :good)))
  put(edit sample, "C1", held_by("cy", time_left: 0s))
  put(edit sample, "A2", searched_by("bo", struck_out(3, :good)))
  put(edit sample, "B2", searched_by("bo", yesterday(search(3, :good))))
  put(edit sample, "C2", searched_by("bo", corrected_to(4, yesterday(search(40, :good)))))
  put(
    edit sample,
    "D2",
    searched_by("bo", sorted_by("olive", Counts { roman: 2 }, search(3, :good))),
  )
  sample
}

fn sorted_by(sorter_id: Text, counts: Counts, made: Search, at: Moment = Moment.epoch()) -> Search {
  Search { ..made, sorting: Sorting { counts, sorter_id, at } }
}

fn yesterday(made: Search) -> Search { Search { ..made, at: Moment.epoch() - 24h } }

fn corrected_to(finds: Finds, made: Search) -> Search {
  report = Report { ..made.report, finds }
  Search { ..made, report, earlier: made.reports(), corrected_at: Moment.epoch() }
}

fn put(edit db: State, name: Str, row: Square) { db.squares.put(key_of("acre", spot(name)), row) }

fn held_by(walker_id: Str, time_left: Duration = 48h) -> Square {
  Square { hold: Hold { walker_id, until: Moment.epoch() + time_left } }
}

fn searched_by(walker_id: Text, made: Search) -> Square {
  Square { searches: Map.of([made], one => (copy walker_id, copy one)) }
}

// Olive is the organizer, Mal is waiting to be let in, and everyone else is a walker.
table role_of(user_id: Str) -> Role {
  "olive" => :organizer
  "mal"   => :waiting
  else    => :walker
}

// Returns the name of the rule that stops `user_id` from making this edit, if one does.
fn broken_rule(user_id: Str, make_edit: fn(edit State)) -> Text? {
  var tx = tx_of(user_id)
  rule_broken_in(edit tx, make_edit)
}

fn tx_of(user_id: Str) -> Tx {
  saved_state.fake_tx(user_id, Moment.epoch(), role_of(user_id).rank())
}

fn rule_broken_in(edit tx: Tx, make_edit: fn(edit State)) -> Text? {
  before = sample_state()
  var after = copy before
  make_edit(edit after)
  saved_state.run_rules(before, after, edit tx)
  tx.broken_rule.map(rule => "{rule.text()}")
}

// How things stand with someone's account.
type Standing = can_walk | waiting | invited | disabled | unknown

// Hashing needs an open store.
fn hashed_password() -> members.PasswordHash {
  with Fs, Disk, FileInfo, FileControl = system.FakeDisk.new(), Env = system.FakeEnv() {
    with saved_state.Store = database.open(store_options) {
      members.hash_password("a-password", database)
    }
  }
}

// Returns the new account's id.
fn add_member(edit tx: Tx, email: Str, standing: Standing) -> Text {
  password = if standing is :invited { members.no_password() } else { hashed_password() }

  id = members.add_account(edit tx, email, password, database).id
  if standing is not :waiting {
    members.set_role(edit tx, id, Role.walker.rank(), members.allowed_by_app(), database)
  }

  if standing is :disabled {
    members.disable(edit tx, id, members.allowed_by_app(), database)
  }

  if standing is :unknown { "nobody" } else { id }
}

// Has Olive hand D1 to such a person.
fn rule_broken_by_handing(standing: Standing, time_left: Duration = 48h) -> Text? {
  var tx = tx_of("olive")
  handed = held_by(add_member(edit tx, "di@example.com", standing), time_left)
  rule_broken_in(edit tx, db => put(edit db, "D1", handed))
}

test "only an organizer can set someone else's name" {
  expect broken_rule(each("ann", "olive"), db => db.names.put("ann", "Ann")) is none
  expect broken_rule("bo", db => db.names.put("ann", "Ann"))
    == "only an organizer can set someone else's name"
}

test "nobody in the society is given another's name" {
  standings = [Standing.can_walk, :invited, :disabled, :waiting]
  (eves, bos) = (standings[each(0..4)], standings[each(0..4)])
  (name, is_eves) = each((" ÉVE ", true), ("Eve", false))
  var tx = tx_of("olive")
  (eve, bo) =
    (add_member(edit tx, "eve@example.com", eves), add_member(edit tx, "bo@example.com", bos))
  broken = rule_broken_in(edit tx, db => {
    db.names.put(eve, "Éve")
    db.names.put(bo, name)
  })

  is_clash = is_eves and eves is not :waiting and bos is not :waiting
  expect broken
    == if is_clash { some("nobody in the society is given another's name") } else { none }
}

// Returns the rule that's broken if an invitation goes from one sender to another.
fn rule_broken_by_sender(edit tx: Tx, invitee_id: Text, was: Text?, now: Text?) -> Text? {
  var before = State {}, after = State {}
  if was is some(sender_id) { before.invited_by.put(invitee_id, sender_id) }
  if now is some(sender_id) { after.invited_by.put(invitee_id, sender_id) }
  saved_state.run_rules(before, after, edit tx)
  tx.broken_rule.map(rule => "{rule.text()}")
}

test "an invitation is its sender's until it's accepted or withdrawn" {
  (standing, now) = each<(Standing, Text?)>(
    (:can_walk, none),
    (:unknown, none),
    (:invited, none),
    (:invited, "olga"),
  )
  var tx = tx_of("olive")
  di = add_member(edit tx, "di@example.com", standing)
  broken = rule_broken_by_sender(edit tx, di, "olive", now)
  expect broken
    == if standing is :invited {
      some("an invitation is its sender's until it's accepted or withdrawn")
    } else {
      none
    }
}

test "an invitation lasts only while its sender is an organizer who isn't disabled" {
  (standing, role) = (each(Standing.can_walk, :disabled), each(Role.walker, :organizer))
  var tx = tx_of("olive")
  olga = add_member(edit tx, "olga@example.com", standing)
  members.set_role(edit tx, olga, role.rank(), members.allowed_by_app(), database)
  broken = rule_broken_by_sender(edit tx, "di", olga, olga)
  expect broken
    == if standing is :can_walk and role is :organizer {
      none
    } else {
      some("an invitation lasts only while its sender is an organizer who isn't disabled")
    }
}

test "only an organizer can add, change or delete a field" {
  closed = Field { ..long_acre, is_open: false }
  rule = "only an organizer can add, change or delete a field"
  expect broken_rule("olive", db => db.fields.put(each("acre", "new"), closed)) is none
  expect broken_rule("ann", db => db.fields.put(each("acre", "new"), closed)) == rule
  expect broken_rule("ann", db => db.fields.remove("mill")) == rule
}

test "a field's grid never changes" {
  wider = Field { ..long_acre, grid: Grid { ..long_acre.grid, columns: 5 } }
  expect broken_rule("olive", db => db.fields.put("acre", wider)) == "a field's grid never changes"
}

test "only someone who has been let in can change a square" {
  expect broken_rule("di", db => put(edit db, "D1", held_by("di"))) is none
  expect broken_rule("mal", db => put(edit db, "D1", held_by("mal")))
    == "only someone who has been let in can change a square"
}

test "nobody takes over a square that someone holds" {
  rule = "nobody takes over a square that someone holds"
  expect broken_rule(each("ann", "olive"), db => put(edit db, "A1", Square {})) is none
  expect broken_rule("bo", db => put(edit db, "C1", held_by("bo"))) is none
  expect broken_rule(each("bo", "olive"), db => put(edit db, "A1", held_by("bo"))) == rule
  expect broken_rule("bo", db => db.squares.remove(key_of("acre", spot("A1")))) == rule

  // Cy can still check C1 off, until someone takes it.
  expect broken_rule(each("cy", "olive"), db => put(edit db, "C1", Square {})) is none
  expect broken_rule("bo", db => put(edit db, "C1", Square {})) == rule
}

fn delete_acre(edit db: State) {
  for key in db.squares.all().keys() { db.squares.remove(key) }
  db.fields.remove("acre")
}

test "a square isn't taken out of the survey while someone holds it" {
  rule = "a square isn't taken out of the survey while someone holds it"
  pond = Square { is_left_out: true }
  expect broken_rule("olive", db => put(edit db, "C1", pond)) is none
  expect broken_rule("olive", db => put(edit db, "A1", pond)) == rule
  expect broken_rule("olive", db => delete_acre(edit db)) == rule
}

test "a square is claimed in an open field, by its walker or an organizer" {
  rule = "a square is claimed in an open field, by its walker or an organizer"
  expect rule_broken_by_handing(:can_walk) is none
  expect broken_rule("bo", db => put(edit db, "D1", held_by("di"))) == rule
  expect broken_rule(
    each("di", "olive"),
    db => db.squares.put(key_of("mill", spot("A1")), held_by("di")),
  ) == rule
}

test "a claim lasts 48 hours, however it's made" {
  rule = "a claim lasts 48 hours, however it's made"
  time_left = each(48h - 1ms, 48h + 1ms)
  expect broken_rule("cy", db => put(edit db, each("C1", "D1"), held_by("cy", time_left))) == rule
  expect rule_broken_by_handing(:can_walk, time_left) == rule
}

test "a square is only handed to someone who has been let in and can sign in" {
  expect rule_broken_by_handing(each(:waiting, :invited, :disabled, :unknown))
    == "a square is only handed to someone who has been let in and can sign in"
}

test "only its holder checks a square off, and in their own name" {
  rule = "only its holder checks a square off, and in their own name"
  (by_ann, by_bo) = (searched_by("ann", search(0, :good)), searched_by("bo", search(0, :good)))
  expect broken_rule("ann", db => put(edit db, "A1", by_ann)) is none
  expect broken_rule("ann", db => put(edit db, "D1", by_ann)) == rule
  still_held = Square { ..by_ann, hold: held_by("cy", time_left: 0s).hold }
  expect broken_rule("ann", db => put(edit db, "C1", still_held)) == rule
  expect broken_rule("ann", db => put(edit db, "C1", by_ann))
    == "nobody takes over a square that someone holds"
  expect broken_rule("ann", db => put(edit db, "A1", by_bo)) == rule
  expect broken_rule("olive", db => put(edit db, "A1", by_ann)) == rule
}

test "a search is never erased, is corrected only by its walker, and is struck out only by an organizer" {
  (corrected, struck) =
    (searched_by("bo", corrected_to(0, search(3, :good))), searched_by("bo", struck_out(3, :good)))
  expect broken_rule("bo", db => put(edit db, "B1", corrected)) is none
  expect broken_rule("olive", db => put(edit db, "B1", struck)) is none

  (user_id, row) = each(
    ("olive", corrected),
    ("ann", corrected),
    ("bo", struck),
    ("bo", Square {}),
    ("olive", Square {}),
  )
  expect broken_rule(user_id, db => put(edit db, "B1", row)) is some(rule)
    and rule.starts_with("a search is never erased")
}

test "a search keeps the time at which it was checked off" {
  corrected = searched_by("bo", corrected_to(0, yesterday(search(3, :good))))
  expect broken_rule("bo", db => put(edit db, "B2", corrected)) is none

  rule = "a search keeps the time at which it was checked off"
  redated = searched_by("bo", search(3, :good))
  expect broken_rule(each("bo", "ann", "olive"), db => put(edit db, "B2", redated)) == rule
  backdated = searched_by("ann", yesterday(search(0, :good)))
  expect broken_rule("ann", db => put(edit db, "A1", backdated)) == rule
}

test "a search counts when it's made, and isn't corrected while it's struck out" {
  restored = searched_by("bo", search(3, :good))
  expect broken_rule("olive", db => put(edit db, "A2", restored)) is none

  rule = "a search counts when it's made, and isn't corrected while it's struck out"
  expect broken_rule("bo", db => put(edit db, "A2", searched_by("bo", struck_out(0, :good))))
    == rule
  expect broken_rule("ann", db => put(edit db, "A1", searched_by("ann", struck_out(0, :good))))
    == rule
}

test "every report is kept as it was saved, with its time" {
  saved = corrected_to(4, yesterday(search(40, :good)))
  proper = corrected_to(0, saved)
  expect broken_rule("bo", db => put(edit db, "C2", searched_by("bo", proper))) is none

  rule = "every report is kept as it was saved, with its time"
  [first, second] = proper.earlier else panic("it has been corrected twice")
  noted = SavedReport { ..first, report: Report { ..first.report, note: "Tile" } }
  tampered = each(
    Search { ..saved, report: proper.report },
    Search { ..saved, earlier: [] },
    Search { ..saved, corrected_at: none },
    Search { ..proper, earlier: [copy second] },
    Search { ..proper, earlier: [copy second, copy first] },
    Search { ..proper, earlier: [noted, copy second] },
    Search { ..proper, earlier: [SavedReport { ..first, at: second.at }, copy second] },
    Search { ..proper, corrected_at: first.at },
    corrected_to(4, saved),
  )
  expect broken_rule("bo", db => put(edit db, "C2", searched_by("bo", tampered))) == rule

  made_up = searched_by("ann", corrected_to(0, search(40, :good)))
  expect broken_rule("ann", db => put(edit db, "A1", made_up)) == rule
}

test "only an organizer sorts a search that counts, in their own name, and that changes nothing else" {
  (three, later) = (search(3, :good), Counts { later: 1 })
  resorted = searched_by("bo", sorted_by("olive", later, three))
  expect broken_rule("olive", db => put(edit db, each("B1", "D2"), resorted)) is none
  corrected = searched_by("bo", corrected_to(2, sorted_by("olive", Counts { roman: 2 }, three)))
  expect broken_rule("bo", db => put(edit db, "D2", corrected)) is none

  (user_id, name, walker_id, made) = each(
    ("bo", "B1", "bo", sorted_by("bo", later, three)),
    ("bo", "D2", "bo", corrected_to(1, three)),
    ("olive", "D2", "bo", three),
    ("olive", "B1", "bo", sorted_by("olga", later, three)),
    ("olive", "B1", "bo", sorted_by("olive", later, three, at: Moment.epoch() - 1ms)),
    ("olive", "A2", "bo", sorted_by("olive", later, struck_out(3, :good))),
    ("olive", "A2", "bo", sorted_by("olive", later, three)),
    ("olive", "B1", "bo", sorted_by("olive", later, struck_out(3, :good))),
    ("ann", "A1", "ann", sorted_by("ann", later, three)),
  )
  expect broken_rule(user_id, db => put(edit db, name, searched_by(walker_id, made))) is some(rule)
    and rule.starts_with("only an organizer sorts")
}

test "only an organizer leaves a square out, or brings it back" {
  pond = Square { is_left_out: true }
  expect broken_rule("olive", db => put(edit db, "D1", pond)) is none
  expect broken_rule("ann", db => put(edit db, "D1", pond))
    == "only an organizer leaves a square out, or brings it back"
}

test "a square lies inside its field" {
  expect broken_rule("di", db => put(edit db, each("E1", "A4"), held_by("di")))
    == "a square lies inside its field"
  expect broken_rule("olive", db => db.fields.remove("acre"))
    == "a deleted field leaves no squares behind"
}
