// Accounts that only an earlier release could have left: an invitation with no sender, an invitee
// who is disabled, and two people with one name.
import test_tabs
import server/members
import server/password_reset
import server/saved_state
import server/scenarios { checkpoint, kill, start }
import ./helpers/accounts {
  accept, id_of, invited, joined_as, mailed_code, rename, send_invitation, signed_in,
}
import ./main { play_after }
import ./people
import ./roles { Role }
import ./state { database }

// If OLGA_EMAIL is set, this adds Olga as an organizer. She invites Di and Flo, disables Flo,
// and lets Bo in under whatever name he has.
fn add_olga() {
  with saved_state.Store = database.open(state.store_options) {
    members.add_admin_from_env_with(
      "OLGA_EMAIL",
      "ADMIN_PASSWORD",
      database,
      Role.organizer.rank(),
      (draft, olga) => {
        draft.state.names.insert(olga.id, "Olga")
        for name in ["Di", "Flo"] {
          email = "{name.lower_ascii()}@example.com"
          id = password_reset.invite(edit draft.tx, email, members.allowed_by_app(), database).id
          members.set_role(
            edit draft.tx,
            id,
            Role.walker.rank(),
            members.allowed_by_app(),
            database,
          )
          draft.state.names.insert(id, name)
          if name == "Flo" {
            members.disable(edit draft.tx, id, members.allowed_by_app(), database)
          }
        }

        bo = draft.tx.members.by_name("bo@example.com") else panic("Bo hasn't joined")
        members.set_role(
          edit draft.tx,
          bo.id,
          Role.walker.rank(),
          members.allowed_by_app(),
          database,
        )
      },
    )
    database.close()
  }
}

// Ann and Bo are both called Ann. The scene gets the code in Di's link.
fn play_on_old_accounts(scene: fn(Text)) {
  play_after(
    () => add_olga() catch e { panic("{e}") },
    () => {
      (_, _) = (invited("Ann"), joined_as("bo", "Ann"))
      since = checkpoint()
      kill()
      start(["OLGA_EMAIL=olga@example.com"])
      scene(mailed_code("Di", since))
    },
  )
}

test "an old invitation is left alone, unless it has been sent again" with scenarios {
  play_on_old_accounts(old_code => {
    (organizer, is_sent_again) = (signed_in("organizer"), each(false, true))
    code = if is_sent_again { send_invitation(signed_in("olga"), "Di") } else { old_code }
    told = organizer.send(Server.people.set_disabled(id_of(organizer, "Olga"), true))
    if is_sent_again {
      expect told.withdrawn.map(it => copy it.name) == ["Di"]
      expect accept(code) fails e and e.code == "bad-link"
    } else {
      expect told.withdrawn.is_empty()
      accept(code)
    }
  })
}

test "names that already clash stay until someone renames" with scenarios {
  play_on_old_accounts(_ => {
    (organizer, bo) = (signed_in("organizer"), signed_in("bo"))
    ann_id = id_of(organizer, "Ann")
    for role in [Role.organizer, :walker] {
      _ = organizer.send(Server.people.set_role(ann_id, role))
    }

    for is_disabled in [true, false] {
      _ = organizer.send(Server.people.set_disabled(ann_id, is_disabled))
    }

    rename(bo, "Ann")
    expect organizer.send(Server.people.list()).count(it => it.name == "Ann") == 2

    expect rename(bo, "ANN") fails e and e.kind is :invalid
    rename(bo, "Bo")
    expect rename(bo, "Ann") fails e and e.kind is :invalid
  })
}

test "whoever enables an invitee is told to invite them again" with scenarios, test_tabs {
  play_on_old_accounts(_ => {
    organizer = signed_in("organizer")
    office = organizer.open_tab("/people")
    office.click("Change flo@example.com")
    office.click("Enable")
    expect office.is_visible("Flo's link ended when they were disabled, so invite them again.")
    accept(send_invitation(organizer, "Flo"))
  })
}
