import calls { Edit }
import tasks
import test_tabs { role }
import server/scenarios { kill, start }
import ./account { Me }
import ./helpers/accounts { id_of, joined_as, rename, signed_in }
import ./helpers/page { pause_between_presses }
import ./helpers/societies { Society, society }
import ./main { play }
import ./people

test "nobody is renamed or invited under another's name" with scenarios, test_tabs {
  play(() => {
    Society { organizer, bo, .. } = society()
    _ = organizer.send(Server.people.set_disabled(id_of(organizer, "Ann"), each(false, true)))
    tab = bo.open_tab("/account")
    tab.type("Your name", " ann ")
    tab.click("Change name")
    expect tab.is_visible("Someone in the society already has that name.")

    office = organizer.open_tab("/people")
    office.type("Their name", "ANN")
    office.type("Their email", "annie@example.com")
    office.click("Invite")
    expect office.is_visible("Someone in the society already has that name.")

    rename(bo, "BO")
    expect organizer.send(Server.people.list()).map(it => copy it.name)
      == ["Organizer", "Ann", "BO"]
  })
}

test "newcomers whose name is taken get a number as they're let in" with scenarios, test_tabs {
  play(() => {
    Society { organizer, acre, .. } = society()
    for login in ["first", "second", "third"] { _ = joined_as(login, "Ann") }
    office = organizer.open_tab("/people")
    for (login, name) in [("first", "Ann 2"), ("second", "Ann 3")] {
      office.click("Let {login}@example.com in")
      expect office.is_visible(
        "{login}@example.com is now called {name}, since their name was taken."
      )
      pause_between_presses()
    }

    // Someone who has been turned away is let in from their menu.
    office.click("Turn third@example.com away")
    pause_between_presses()
    office.click("Change third@example.com")
    office.click("Make walker")
    expect office.is_visible("third@example.com is now called Ann 4, since their name was taken.")

    office.visit("/fields/{acre}?square=A1")
    office.click("Hand A1 to someone")
    expect office.texts(role(:menuitem)) == ["Ann", "Ann 2", "Ann 3", "Bo", "Organizer"]
  })
}

test "a newcomer is told the same whether or not their name is taken" with scenarios {
  play(() => {
    _ = society()
    name = each("Ann", "Zed")
    newcomer = joined_as("mal", name)
    expect newcomer.send(Server.account.me()) == Me { name, role: :waiting }
    for other in ["Bo", "Yan"] { rename(newcomer, other) }
  })
}

test "a name is shortened to make room for the first free number" {
  long = "é".repeat(100)
  expect first_free(" Ann ", Set.of<Text>(["ann", "ann 2", "ann 4"])) == "Ann 3"
  expect first_free(long, Set()) == "{"é".repeat(98)} 2"
  expect first_free("{"é".repeat(97)} xy", Set()) == "{"é".repeat(97)} 2"
  taken = Set.of(List.filled_by(8, at => "{"é".repeat(98)} {at + 2}"))
  expect first_free(long, taken) == "{"é".repeat(97)} 10"
}

test "any name can be numbered" (name: UserName, number: u16) {
  expect numbered(name, number).ends_with(" {number}")
}

test "an organizer who is added by the settings doesn't take another's name" with scenarios {
  play(() => {
    kill()
    start(["ADMIN_EMAIL=rescuer@example.com"])
    expect signed_in("rescuer").send(Server.people.list()).map(it => copy it.name)
      == ["Organizer", "Organizer 2"]
  })
}

test "of three people who take a name at once, only one gets it" with scenarios {
  play(() => {
    Society { organizer, bo, .. } = society()
    _ = joined_as("cy", "Cy")
    cy_id = id_of(organizer, "Cy")
    simulate(only: [], () => {
      _ = tasks.map_index(3, racer => match racer {
        0 => bo.post_call(Server.account.rename(Edit.of<UserName>("Bo", "Cy")))
        1 => organizer.post_call(Server.people.invite("Cy", "cyril@example.com", :walker))
        else => organizer.post_call(Server.people.answer_at_gate(cy_id, :let_in))
      })

      everyone = organizer.send(Server.people.list())
      expect everyone.count(it => it.name == "Cy") == 1 and not everyone.any(it => it.is_at_gate)
    })
  })
}
