import calls { Edit }
import test_tabs
import server/scenarios { TestClient }
import ./account
import ./main { play }
import ./people { id_of }
import ./walking { Society, society }

pub fn rename(client: TestClient, name: Str) {
  was = client.send(Server.account.me()).name
  expect client.send(Server.account.rename(Edit.of(was, name))) == name
}

test "nobody is renamed or invited under another's name" with scenarios, test_tabs {
  play(() => {
    Society { organizer, bo, .. } = society()
    _ = organizer.send(Server.people.set_disabled(id_of(organizer, "Ann"), each(false, true)))
    tab = bo.open_tab("/account")
    tab.type("Your name", " ann ")
    tab.click("Change name")
    expect tab.is_visible("Someone in the society already has that name.")

    office = organizer.open_tab("/people")
    office.type("Their name", "ANN")
    office.type("Their email", "annie@example.com")
    office.click("Invite")
    expect office.is_visible("Someone in the society already has that name.")

    rename(bo, "BO")
    expect organizer.send(Server.people.list()).map(it => copy it.name)
      == ["Organizer", "Ann", "BO"]
  })
}
