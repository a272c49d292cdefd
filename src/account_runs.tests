// People make a long run of random changes to accounts, on the real server and on a plain model
// that's written from README.md and NOTES.md. After each, People has to list just what the model
// has.
import random { Rng }
import server/scenarios { TestClient, checkpoint, kill, start }
import ./helpers/accounts { accept, id_of, joined_as, mailed_code, rename, signed_in }
import ./helpers/chance { draw }
import ./main { play }
import ./people { Answer, Invitee, Outcome }
import ./roles { Role }

const runs = 8
const steps_in_a_run = 120
const popular_names: List<Text> = ["Ann", " ann ", "ANN", "Ann 2", "ann 3", "Bo", "organizer"]

test "the server's accounts agree with a plain model through a long run of changes" with scenarios {
  set_time_limit(5m)
  seed = each(0..runs)
  play(() => {
    var rng = random.new(seed), roll = Roll { overseer: signed_in("organizer") }
    roll.accounts["organizer"] = Account { name: "Organizer", role: :organizer }
    for step in 0..steps_in_a_run {
      roll.take_step(edit rng, new_login: "p{step}")
      listed = roll.overseer.send(Server.people.list())
      expect listed.map(it => (it.email, it.name, it.role, it.is_invited, it.is_disabled))
        == roll.accounts.map(
          (login, it) => (email(login), it.name, it.role, it.link is not none, it.is_disabled)
        )
    }

    kill()
    start([])
    for code in roll.ended_codes { expect accept(code) fails e and e.code == "bad-link" }
    for _, account in roll.accounts {
      if account.link is some(link) { accept(link.code) }
    }
  })
}

// `link` is their latest invitation, until they accept it.
data Account { name: Text, role: Role, link: Link? = none, is_disabled: Bool = false }
data Link { sender: Text, code: Text }

fn Account.can_organize(self) -> Bool { @role is :organizer and @link is none and not @is_disabled }

fn Account.is_newcomer(self) -> Bool { @role is :waiting and @link is none }

// Accounts go by their login, which is their address up to the @. The overseer is the first
// organizer, whose account is never changed.
data Roll {
  overseer: TestClient,
  accounts: Map<Text, Account> = Map(),
  ended_codes: List<Text> = [],
}

fn email(login: Str) -> Text { "{login}@example.com" }

fn Roll.take_step(edit self, edit rng: Rng, new_login: Text) {
  by = draw(edit rng, @accounts.keys().filter(it => @account(it).can_organize()))
  others = @accounts.keys().filter(it => it != by and it != "organizer")
  role = draw(edit rng, [Role.waiting, :walker, :organizer, :organizer])
  name: Text = if rng.chance(0.4) { copy new_login } else { draw(edit rng, popular_names) }
  if others.is_empty() or rng.chance(0.2) { return @invite(by, new_login, name, role) }
  if rng.chance(0.1) {
    _ = joined_as(new_login, name)
    @accounts[new_login] = Account { name, role: :waiting }
    return
  }

  whom = draw(edit rng, others)
  was = @account(whom)
  match (was.link, rng.below(6)) {
    (some(link), 0..=2) => {
      accept(link.code)
      @accounts[whom] = Account { ..was, link: none }
    }
    (some(_), 3) => @invite(by, whom, name, role)
    (some(_), 4) => {
      signed_in(by).send(Server.people.withdraw(@id_of(whom)))
      @remove(whom)
    }
    (none, 0..=2) if was.is_newcomer() and not was.is_disabled => {
      answer = draw(edit rng, [Answer.let_in, :let_in, :turn_away])
      told = signed_in(by).send(Server.people.answer_at_gate(@id_of(whom), answer))
      expect told == @change(
        whom,
        if answer is :let_in {
          Account { ..was, role: :walker }
        } else {
          Account { ..was, is_disabled: true }
        },
      )
    }
    (none, 2 | 3) if not was.is_disabled => {
      if not was.is_newcomer() and @is_taken(name, whom) {
        expect rename(signed_in(whom), name) fails e and e.kind is :invalid
      } else {
        rename(signed_in(whom), name)
        @accounts[whom] = Account { ..was, name }
      }
    }
    (none, 0..=2) => {
      told = signed_in(by).send(Server.people.set_disabled(@id_of(whom), not was.is_disabled))
      expect told == @change(whom, Account { ..was, is_disabled: not was.is_disabled })
    }
    (none, _) if role is :waiting and not was.is_newcomer() => {
      expect signed_in(by).send(Server.people.set_role(@id_of(whom), role)) fails e
        and e.kind is :invalid
    }
    else => {
      told = signed_in(by).send(Server.people.set_role(@id_of(whom), role))
      expect told == @change(whom, Account { ..was, role })
    }
  }
}

fn Roll.account(self, login: Str) -> Account { @accounts.get(login) else panic("no such account") }

fn Roll.is_taken(self, name: Str, asker: Str) -> Bool {
  @accounts.any((login, it) => {
    login != asker and not it.is_newcomer() and it.name.trim().equals_no_case_ascii(name.trim())
  })
}

fn Roll.id_of(self, login: Str) -> Text {
  listed = @overseer.send(Server.people.list())
  listed.first_where(it => it.email == email(login))?.id else panic("not listed")
}

fn Roll.invite(edit self, by: Text, login: Text, name: Text, role: Role) {
  (since, inviting) = (checkpoint(), Server.people.invite(name, email(login), role))
  if @is_taken(name, login) {
    expect signed_in(by).send(inviting) fails e and e.kind is :invalid
    return
  }

  signed_in(by).send(inviting)
  @end_link(login)
  @accounts[login] = Account {
    name,
    role,
    link: Link { sender: by, code: mailed_code(login, since) },
  }
}

// Returns what the organizer should be told.
fn Roll.change(edit self, login: Text, now: Account) -> Outcome {
  var name = copy now.name
  if @account(login).is_newcomer() and not now.is_newcomer() {
    var number = 2
    while @is_taken(name, login) {
      name = "{now.name.trim()} {number}"
      number += 1
    }
  }

  @accounts[login] = Account { ..now, name }
  gone =
    @accounts.keys().filter(it => @account(it).link?.sender == login and not now.can_organize())
  withdrawn = gone.map(it => Invitee { name: @account(it).name, email: email(it) })
  for invitee in gone { @remove(invitee) }
  Outcome { new_name: if name == now.name { none } else { name }, withdrawn }
}

fn Roll.remove(edit self, login: Str) {
  @end_link(login)
  @accounts.retain((other, _) => other != login)
}

fn Roll.end_link(edit self, login: Str) {
  if @accounts.get(login)?.link is some(link) { @ended_codes.push(link.code) }
}
