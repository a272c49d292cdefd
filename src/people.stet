// What organizers do to other people's accounts, including each other's. Nobody can change their
// own, so an organizer is always left.
//
// Nothing here sets a password or an address, since whoever can do that can sign in as anyone, and
// read what's private to them. People choose their own passwords, by a link that's mailed to them.
import calls
import unicode
import server/backend { After, Staff, Tx }
import server/members
import server/password_reset
import ../share/press { Press }
import ./account
import ./account { UserName }
import ./account_mail
import ./names
import ./roles
import ./roles { Role }
import ./state { database, State }

// If the role went to whoever joined first, a stranger could take over a new server. If no
// organizer can sign in, a new ADMIN_EMAIL adds another, who can then disable the old ones.
pub fn add_first_organizer() {
  members.add_admin_from_env_with(
    "ADMIN_EMAIL",
    "ADMIN_PASSWORD",
    database,
    Role.organizer.rank(),
    (draft, organizer) => {
      draft.state.names.insert(organizer.id, "Organizer")
      _ = names.make_unique(edit draft.state, draft.tx, organizer.id)
    },
  )
}

pub data Person {
  key id: Text,
  name: Text,
  email: Text,
  role: Role,
  is_invited: Bool,
  is_disabled: Bool,
  is_at_gate: Bool,
  may_change: Bool,
}

export query list(staff: Staff) -> List<Person> {
  database.members().list().items.map(member => Person {
    id: member.id,
    name: database.state().name_of(member.id),
    email: member.name,
    role: roles.with_rank(member.role),
    is_invited: member.invited,
    is_disabled: member.disabled,
    is_at_gate: is_at_gate(member),
    may_change: member.id != staff.id,
  })
}

export query count_at_gate(_: Staff) -> Int { database.members().list().items.count(is_at_gate) }

// Whether they've joined, and have been neither let in nor turned away.
fn is_at_gate(member: members.Member) -> Bool {
  roles.with_rank(member.role) is :waiting and not (member.disabled or member.invited)
}

pub type Answer = let_in | turn_away

// Another organizer may have answered since this one's screen was drawn, and the first answer
// stands.
export mutation answer_at_gate(
  staff: Staff,
  edit db: State,
  edit tx: Tx,
  id: Text,
  answer: Answer,
  _press: Press? = none,
) -> Outcome {
  member = tx.members.get(id) else fail calls.not_found()
  if not is_at_gate(member) {
    fail calls.invalid("{db.name_of(id)} has already been let in or turned away.")
  }

  match answer {
    :let_in => give_role(staff, edit db, edit tx, id, :walker)
    :turn_away => disable(staff, edit db, edit tx, id)
  }
}

pub data Walker { key id: Text, name: Text }

// Those who can be handed a square, by name.
export query walkers(_: Staff) -> List<Walker> {
  everyone = database.members().list().items.filter(can_walk)
  named =
    everyone.map(member => Walker { id: member.id, name: database.state().name_of(member.id) })
  named.sorted_by(walker => unicode.lower(walker.name))
}

fn is_let_in(member: members.Member) -> Bool {
  member.role >= Role.walker.rank() and not member.invited
}

pub fn can_walk(member: members.Member) -> Bool { is_let_in(member) and not member.disabled }

// Adds a member, and mails them a link. Until they've used it, inviting them again sends a new one.
// Checking the mail settings needs a port, which a transaction can't use. So this returns `After`,
// and Invitation's `save` is the transaction.
export mutation invite(
  _: Staff,
  name: UserName,
  email: Text,
  role: Role,
  _press: Press? = none,
) -> After<Invitation, ()> {
  account_mail.check_can_send()
  After(Invitation { name, email, role })
}

data Invitation { name: UserName, email: Text, role: Role }

Invitation is backend.Change {
  fn save(self, staff: Staff, edit db: State, edit tx: Tx) {
    member = password_reset.invite(edit tx, @email, members.as_staff(staff), database)
    _ = give_role(staff, edit db, edit tx, member.id, @role)
    names.set(edit db, tx, member.id, @name)
    db.invited_by.put(member.id, staff.id)
  }
}

export mutation withdraw(staff: Staff, edit db: State, edit tx: Tx, id: Text) {
  remove_invitee(staff, edit db, edit tx, id)
}

export mutation set_role(
  staff: Staff,
  edit db: State,
  edit tx: Tx,
  id: Text,
  role: Role,
  _press: Press? = none,
) -> Outcome {
  give_role(staff, edit db, edit tx, id, role)
}

// For someone who has left. They're signed out and can't sign in, and their rows stay.
export mutation set_disabled(
  staff: Staff,
  edit db: State,
  edit tx: Tx,
  id: Text,
  is_disabled: Bool,
  _press: Press? = none,
) -> Outcome {
  if is_disabled { return disable(staff, edit db, edit tx, id) }
  members.enable(edit tx, id, members.as_staff(staff), database)
  Outcome {}
}

// What else a change to an account led to, which its organizer has to be told.
pub data Outcome { new_name: UserName? = none, withdrawn: List<Invitee> = [] }

pub data Invitee { name: Text, email: Text }

// Coming into the society may change someone's name, and ceasing to organize ends their
// invitations.
pub fn give_role(staff: Staff, edit db: State, edit tx: Tx, id: Text, role: Role) -> Outcome {
  spec was_let_in =
    old tx.members.get(id) is some(was) and was.role >= Role.walker.rank() and not was.invited
  claim if was_let_in and role is :waiting { fails }

  // Their name would be free for someone else, while their searches still showed it.
  if role is :waiting and tx.members.get(id) is some(member) and is_let_in(member) {
    fail calls.invalid(
      "{db.name_of(id)} has been let in, and can't be sent back to the gate. Disable them instead."
    )
  }

  was_in_society = tx.members.get(id) is some(member) and roles.is_in_society(member)
  members.set_role(edit tx, id, role.rank(), members.as_staff(staff), database)
  var outcome = Outcome {}
  if not was_in_society and role is not :waiting {
    outcome.new_name = names.make_unique(edit db, tx, id)
  }

  if role is not :organizer {
    outcome.withdrawn = withdraw_sent_by(staff, edit db, edit tx, id)
  }

  outcome
}

pub fn disable(staff: Staff, edit db: State, edit tx: Tx, id: Text) -> Outcome {
  // Their link would end for good, while they were still listed as invited.
  if tx.members.get(id)?.invited == true {
    fail calls.invalid("{db.name_of(id)} hasn't accepted yet, so withdraw the invitation instead.")
  }

  members.disable(edit tx, id, members.as_staff(staff), database)
  Outcome { withdrawn: withdraw_sent_by(staff, edit db, edit tx, id) }
}

// Someone who is no longer an organizer could otherwise come back by a link that they had sent to
// themselves.
fn withdraw_sent_by(staff: Staff, edit db: State, edit tx: Tx, sender_id: Text) -> List<Invitee> {
  var withdrawn = List<Invitee>()
  for member in tx.members.list().items {
    if db.invited_by.get(member.id) != sender_id { continue }
    withdrawn.push(Invitee { name: db.name_of(member.id), email: member.name })
    remove_invitee(staff, edit db, edit tx, member.id)
  }

  withdrawn
}

// Removes someone who hasn't accepted, which ends their link and frees their address.
fn remove_invitee(staff: Staff, edit db: State, edit tx: Tx, id: Text) {
  members.withdraw_invitation(edit tx, id, members.as_staff(staff), database)
  db.names.remove(id)
  db.invited_by.remove(id)
}
