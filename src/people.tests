import tasks
import test_tabs { css, open_tab }
import server/scenarios { anonymous, becomes_true, checkpoint, wait }
import ./fields
import ./helpers/accounts {
  accept, id_of, invited, join_by_form, joined, mailed_code, rename, send_invitation, signed_in,
}
import ./helpers/page { pause_between_presses }
import ./main { play }
import ./people
import ./reset
import ./roles { Role }

test "an organizer invites another, demotes them, and disables them" with scenarios, test_tabs {
  play(() => {
    (office, since) = (signed_in("organizer").open_tab("/"), checkpoint())
    office.click("People")
    office.type("Their name", "ann")
    office.type("Their email", "ann@example.com")
    office.type("Their role", "organizer")
    office.click("Invite")
    anonymous().send(Server.reset.set_password(mailed_code("ann", since), "a-password"))

    ann = signed_in("ann")
    expect ann.send(Server.people.list()).size == 2
    office.click("Change ann@example.com")
    office.click("Make walker")
    expect ann.send(Server.people.list()) fails e and e.kind is :forbidden
    pause_between_presses()
    office.click("Change ann@example.com")
    office.click("Disable")
    expect ann.send(Server.people.list()) fails e and e.kind is :signed_out
  })
}

test "a walker can't invite anyone, give a role or disable anyone" with scenarios {
  play(() => {
    ((ann, ann_id), (_, bo_id)) = (invited("ann"), invited("bo"))
    inviting = Server.people.invite("cy", "cy@example.com", :walker)
    expect ann.send(inviting) fails e and e.kind is :forbidden
    expect ann.send(Server.people.set_role(ann_id, :organizer)) fails e and e.kind is :forbidden
    expect ann.send(Server.people.set_disabled(bo_id, true)) fails e and e.kind is :forbidden
  })
}

test "an organizer can disable another, even the first, but not themselves" with scenarios {
  play(() => {
    ((ann, ann_id), first) = (invited("ann", :organizer), signed_in("organizer"))
    _ = ann.send(Server.people.set_disabled(id_of(ann, "Organizer"), true))
    expect first.send(Server.people.list()) fails e and e.kind is :signed_out
    expect ann.send(Server.people.set_disabled(ann_id, true)) fails e and e.kind is :forbidden
  })
}

test "a newcomer waits at the gate until an organizer lets them in" with scenarios, test_tabs {
  play(() => {
    (newcomer, _) = (open_tab("/"), joined("mal"))
    join_by_form(newcomer, "ann")
    expect newcomer.is_visible("You're at the gate")

    office = signed_in("organizer").open_tab("/people")
    expect office.is_visible("2 waiting") and office.count(css(".newcomers li")) == 2
    office.click("Turn mal@example.com away")
    expect office.is_visible("1 waiting") and office.is_visible("Disabled")
    pause_between_presses()
    office.click("Let ann@example.com in")
    expect not office.is_visible("Waiting to be let in")
    expect becomes_true(15s, () => newcomer.texts(css("h1")) == ["Fields"])
  })
}

test "a Turn away that arrives late doesn't lock out someone who has been let in"
    with scenarios, test_tabs {
  play(() => {
    ((eve, _), mal) = (invited("Eve", :organizer), joined("mal"))
    office = signed_in("organizer").open_tab("/people")
    office.set_network(:late_request(5s))
    office.click("Turn mal@example.com away")
    _ = eve.send(Server.people.set_role(id_of(eve, "mal"), :walker))
    wait(20s)
    expect mal.send(Server.fields.list()).is_empty()
  })
}

test "an answer at the gate counts only if no other organizer has answered first"
    with scenarios, test_tabs {
  set_time_limit(2m)

  // How an account stands is its role, and whether it's disabled.
  (button, asked_for) = each(
    ("Let mal@example.com in", (Role.walker, false)),
    ("Turn mal@example.com away", (Role.waiting, true)),
  )
  earlier = (Role.all[each(0..Role.all.size)], each(false, true))
  is_answered = earlier != (Role.waiting, false)
  play(() => {
    ((eve, _), _) = (invited("Eve", :organizer), joined("mal"))
    (office, id) = (signed_in("organizer").open_tab("/people"), id_of(eve, "mal"))
    office.set_network(:late_request(5s))
    office.click(button)
    _ = eve.send(Server.people.set_role(id, earlier.0))
    _ = eve.send(Server.people.set_disabled(id, earlier.1))
    wait(12s)

    mal = eve.send(Server.people.list()).first_where(it => it.id == id) else panic("not listed")
    expect (mal.role, mal.is_disabled) == if is_answered { earlier } else { asked_for }
    expect office.is_visible("mal has already been let in or turned away.") == is_answered
  })
}

test "nobody who has been let in is sent back to the gate, or loses their name" with scenarios {
  (role, is_disabled) = (each(Role.walker, :organizer), each(false, true))
  play(() => {
    (organizer, (_, ann_id), (bo, _)) =
      (signed_in("organizer"), invited("Ann", role), invited("Bo"))
    _ = organizer.send(Server.people.set_disabled(ann_id, is_disabled))
    expect organizer.send(Server.people.set_role(ann_id, :waiting)) fails e
      and e.message
        == "Ann has been let in, and can't be sent back to the gate. Disable them instead."
    expect organizer.send(Server.people.invite("Ann", "ann@example.com", :waiting)) fails _

    expect organizer.send(Server.people.list()).first_where(it => it.id == ann_id)?.role == role
    expect rename(bo, "Ann") fails e
      and e.message == "Someone in the society already has that name."
  })
}

// ## Invitations

test "someone who hasn't accepted can be withdrawn, but not disabled" with scenarios, test_tabs {
  play(() => {
    organizer = signed_in("organizer")
    code = send_invitation(organizer, "Di")
    office = organizer.open_tab("/people")
    office.click("Change di@example.com")
    expect office.is_visible("Withdraw the invitation") and not office.is_visible("Disable")
    expect organizer.send(Server.people.set_disabled(id_of(organizer, "Di"), true)) fails e
      and e.message == "Di hasn't accepted yet, so withdraw the invitation instead."
    accept(code)
    expect signed_in("di").send(Server.fields.list()).is_empty()
  })
}

test "whatever is done to an invitee, their link works for as long as they're listed"
    with scenarios {
  set_time_limit(2m)
  (role, action) = (Role.all[each(0..Role.all.size)], each(0..8))
  play(() => {
    organizer = signed_in("organizer")
    code = send_invitation(organizer, "Di", role)
    id = id_of(organizer, "Di")
    reply = match action {
      0 | 1 => organizer.post_call(
        Server.people.answer_at_gate(id, if action == 0 { :turn_away } else { :let_in })
      )
      2 | 3 => organizer.post_call(Server.people.set_disabled(id, action == 2))
      4 => organizer.post_call(Server.people.withdraw(id))
      else => organizer.post_call(Server.people.set_role(id, Role.all[action - 5]))
    }

    expect reply.status() is 200 | 400
    is_listed = organizer.send(Server.people.list()).any(it => it.id == id and it.is_invited)
    expect is_listed == (action != 4)
    expect (anonymous().post_call(Server.reset.set_password(code, "a-password")).status() == 200)
      == is_listed
  })
}

test "an organizer's invitations go when they're disabled or made a walker"
    with scenarios, test_tabs {
  play(() => {
    (organizer, (olga, olga_id)) = (signed_in("organizer"), invited("Olga", :organizer))
    dis_code = send_invitation(olga, "Di", :organizer)
    accept(send_invitation(olga, "Ed"))
    _ = send_invitation(olga, "Flo")
    flos_code = send_invitation(organizer, "Flo")

    office = organizer.open_tab("/people")
    office.click("Change olga@example.com")
    office.click(each("Disable", "Make walker"))
    expect accept(dis_code) fails e and e.code == "bad-link"
    expect office.is_visible("Olga's invitation to Di (di@example.com) was withdrawn.")

    _ = organizer.send(Server.people.set_disabled(olga_id, false))
    _ = organizer.send(Server.people.set_role(olga_id, :organizer))
    expect accept(dis_code) fails e and e.code == "bad-link"
    accept(flos_code)
    for name in ["ed", "flo"] { expect signed_in(name).send(Server.fields.list()).is_empty() }
  })
}

test "whoever disables an organizer is told of each withdrawn invitation, and that stays up"
    with scenarios, test_tabs {
  play(() => {
    (olga, _) = invited("Olga", :organizer)
    for name in ["Di", "Ed"] { _ = send_invitation(olga, name) }
    office = signed_in("organizer").open_tab("/people")
    for target in ["Change olga@example.com", "Disable"] { office.click(target) }
    told = "Olga's invitations to Di (di@example.com), Ed (ed@example.com) were withdrawn."
    expect office.is_visible(told)
    wait(1m)
    expect office.is_visible(told)
    expect office.texts(css(".members small")) == ["organizer@example.com", "olga@example.com"]
  })
}

test "an invitation that races its sender's being disabled doesn't outlast them" with scenarios {
  play(() => {
    (organizer, (olga, olga_id)) = (signed_in("organizer"), invited("Olga", :organizer))
    simulate(only: [], () => {
      replies = tasks.map_index(2, racer => match racer {
        0 => olga.post_call(Server.people.invite("Di", "di@example.com", :organizer))
        else => organizer.post_call(Server.people.set_disabled(olga_id, true))
      })

      expect (replies[0].status(), replies[1].int_at("withdrawn.size")) is (200, 1) | (401, 0)
      expect organizer.send(Server.people.list()).map(it => copy it.name) == ["Organizer", "Olga"]
    })
  })
}
