// Keeps people in the society from sharing a name, leaving aside capitals and spaces at the ends.
import calls
import unicode
import server/backend { Tx }
import ./roles
import ./state { State, UserName }

// Gives someone the name that was typed for them. A newcomer may have any, since a refusal would
// tell them who is in the society.
pub fn set(edit db: State, tx: Tx, id: Text, name: UserName) {
  spec is_member = tx.members.get(id) is some(member) and roles.is_in_society(member)
  claim succeeds == (old db.names.row(id) == name or not is_member or is_free(old db, tx, id, name))
  claim if succeeds {
    db.names.row(id) == name and db.names.differs_only_at(old db.names, id)
  }

  // Names that clashed before there was a rule may stay as they are.
  if db.names.get(id) == name { return }
  if tx.members.get(id) is some(member)
      and roles.is_in_society(member)
      and taken_by_others(db, tx, id).has(unicode.name_key(name)) {
    fail calls.invalid("Someone in the society already has that name.")
  }

  db.names.put(id, name)
}

// Numbers the name of someone who is coming into the society, if it's taken, and returns the new
// one.
pub fn make_unique(edit db: State, tx: Tx, id: Text) -> UserName? {
  claim (result is none) == is_free(old db, tx, id, old db.name_of(id))
  claim is_free(db, tx, id, db.name_of(id)) and db.names.differs_only_at(old db.names, id)
  claim db.names.row(id) == if result is none { old db.names.row(id) } else { result }

  (name, taken) = (db.name_of(id), taken_by_others(db, tx, id))
  if not taken.has(unicode.name_key(name)) { return none }
  free = first_free(name, taken)
  db.names.put(id, free)
  free
}

// Whether nobody else in the society has this name.
spec fn is_free(db: State, tx: Tx, id: Text, name: Str) -> Bool {
  every other in tx.members.list().items {
    other.id == id
      or not roles.is_in_society(other)
      or unicode.name_key(db.name_of(other.id)) != unicode.name_key(name)
  }
}

fn taken_by_others(db: State, tx: Tx, id: Str) -> Set<Text> {
  others = tx.members.list().items.filter(member => member.id != id and roles.is_in_society(member))
  Set.of(others.map(member => unicode.name_key(db.name_of(member.id))))
}

fn first_free(name: Str, taken: Set<Text>) -> UserName {
  claim not taken.has(unicode.name_key(result))

  var number = 2
  while taken.has(unicode.name_key(numbered(name, number))) { number += 1 }
  numbered(name, number)
}

// A name has at most 100 characters.
fn numbered(name: Str, number: Int) -> UserName {
  ending = " {number}"
  start = unicode.trim(unicode.trim(name).first_chars(100 - ending.size))
  UserName.of("{start}{ending}") else panic("it has been shortened to fit")
}
