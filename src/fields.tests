// The first screen, and laying out, renaming, closing and deleting a field.
import tasks
import test_tabs { css }
import server/scenarios { anonymous, wait }
import ../share/grid { Columns, Rows, spot }
import ./corrections
import ./helpers/accounts { id_of, invited, joined, signed_in }
import ./helpers/fieldwork { add_field, check_it, claim_it, offered_to, tile_at, walk }
import ./helpers/societies { Society, half_walked, society }
import ./main { play }
import ./walking

test "a walker sees each field's progress, with the newest open one first"
    with scenarios, test_tabs {
  play(() => {
    Society { organizer, ann, .. } = half_walked()
    _ = add_field(organizer, "Mill Piece", 2, 1)
    organizer.send(Server.fields.set_open(add_field(organizer, "Glebe", 1, 1), false))
    tab = ann.open_tab("/")
    expect tab.texts(css(".field-card h2")) == ["Mill Piece", "Long Acre", "Glebe"]
    expect tab.texts(css(".field-card small")) == [
      "0 of 2 squares walked · 0 finds",
      "7 of 12 squares walked · 21 finds",
      "0 of 1 square walked · 0 finds",
    ]
    expect tab.count(css("li:nth-child(2) .thumbnail > .cleared:nth-child(3)")) == 1
    expect tab.count(css("li:nth-child(3) .badge")) == 1 and tab.count(css("li .badge")) == 1
    expect not tab.is_visible("Yours to check off") and not tab.is_visible("Lay out a field")
    tab.visit("/new-field")
    expect tab.is_visible("Only an organizer can lay out a field.")
  })
}

test "the first screen leads a walker to the squares that they hold" with scenarios, test_tabs {
  play(() => {
    Society { organizer, bo, .. } = half_walked()
    claim_it(bo, add_field(organizer, "Mill Piece"), "B3")
    tab = bo.open_tab("/")
    expect tab.texts(css(".reminders a")) == ["B3 in Mill Piece", "D1 in Long Acre"]
    tab.click("D1 in Long Acre")
    expect tab.is_enabled("Check off D1")
  })
}

test "only an organizer adds a field, and only those who were let in see it" with scenarios {
  play(() => {
    expect add_field(invited("Ann").0) fails e and e.message == "Only an organizer can do that."
    expect joined("mal").send(Server.fields.list()) fails e and e.code == "waiting"
    expect anonymous().send(Server.fields.list()) fails e and e.kind is :signed_out
  })
}

test "an organizer lays out a field, and is told if its grid is too large"
    with scenarios, test_tabs {
  play(() => {
    tab = signed_in("organizer").open_tab("/")
    expect tab.is_visible("No fields yet")
    tab.click("Lay out a field")
    tab.type("Name", "Long Acre")
    tab.type("Directions for walkers", "Park by the barn.")
    tab.type("Columns", "27")
    tab.click("Lay it out")
    expect tab.is_visible("Choose from 1 to 26 columns.")

    tab.type("Columns", "5")
    tab.type("Rows", "3")
    tab.type("Square size (m)", "10")
    expect tab.is_visible("15 squares, from A1 to E3, covering 50 m by 30 m")
    tab.click("Lay it out")
    expect tab.is_visible("0 of 15 squares walked · 0 finds")
      and tab.is_visible("Park by the barn.")
  })
}

test "a closed field takes no new claims, but a held square can be checked off"
    with scenarios, test_tabs {
  play(() => {
    Society { organizer, ann, acre, .. } = society()
    claim_it(ann, acre, "A1")
    office = organizer.open_tab("/fields/{acre}/settings")
    office.click("Close the field")
    expect office.texts(css("h1")) == ["Long Acre Closed"]
    expect offered_to(ann, acre).is_empty() and not tile_at(ann, acre, "B1").may_claim
    expect not ann.open_tab("/fields/{acre}?square=B1").is_visible("Claim B1")
    expect claim_it(ann, acre, "B1") fails e and e.message.starts_with("This field is closed")
    check_it(ann, acre, "A1", 2, :good)

    wait(3s)
    office.click("Open the field")
    claim_it(ann, acre, "B1")
  })
}

test "a field can be deleted, but only until someone has searched it" with scenarios, test_tabs {
  play(() => {
    Society { organizer, ann, acre, .. } = society()
    mill = add_field(organizer, "Mill Piece")
    claim_it(ann, mill, "A1")
    wait(48h)
    claim_it(ann, acre, "A1")
    walk(ann, acre, "B1", 0, :poor)
    expect not organizer.open_tab("/fields/{acre}/settings").is_visible("Delete the field")
    expect organizer.send(Server.fields.delete(acre)) fails e
      and e.message.contains("Close it instead")

    (tab, onlooker) =
      (organizer.open_tab("/fields/{mill}/settings"), ann.open_tab("/fields/{mill}"))
    tab.click("Delete the field")
    tab.click("Delete")
    expect tab.address() == "/" and not tab.is_visible("Mill Piece")
    wait(5s)
    expect onlooker.is_visible("That field isn't here. It may have been deleted.")
    expect tile_at(ann, acre, "A1").held is not none
  })
}

test "a field isn't deleted under a claim, even one that's made while the question is open"
    with scenarios, test_tabs {
  play(() => {
    Society { organizer, ann, .. } = society()
    glebe = add_field(organizer, "Glebe")
    tab = organizer.open_tab("/fields/{glebe}/settings")
    tab.click("Delete the field")
    claim_it(ann, glebe, "B1")
    tab.click("Delete")
    expect tab.is_visible("Ann has B1, so this field can't be deleted.")
    expect tile_at(ann, glebe, "B1").held is not none

    match each("given back", "freed", "run out") {
      "given back" => ann.send(Server.walking.give_back(glebe, spot("B1")))
      "freed" =>
        organizer.send(Server.corrections.free_square(glebe, spot("B1"), id_of(organizer, "Ann")))
      else => wait(48h)
    }

    organizer.send(Server.fields.delete(glebe))
    expect ann.send(Server.fields.list()).map(it => copy it.name) == ["Long Acre"]
  })
}

test "of a claim and a deletion at once, only one works" with scenarios {
  play(() => {
    Society { organizer, ann, acre, .. } = society()
    simulate(only: [], () => {
      statuses = tasks.map_index(2, racer => match racer {
        0 => ann.post_call(Server.walking.claim_square(acre, spot("B1"))).status()
        else => organizer.post_call(Server.fields.delete(acre)).status()
      })

      expect statuses == [200, 400] or statuses == [404, 200]
    })
  })
}

test "an organizer renames a field, and a walker can't" with scenarios, test_tabs {
  play(() => {
    Society { organizer, ann, acre, .. } = society()
    tab = organizer.open_tab("/fields/{acre}/settings")
    tab.type("Name", "Church Acre")
    tab.click("Save")
    expect tab.texts(css("h1")) == ["Church Acre"]
    expect ann.open_tab("/fields/{acre}/settings")
      .is_visible("Only an organizer can change a field.")

    was = FieldDetails { name: "Long Acre", directions: "" }
    stale = Server.fields.describe(acre, Edit.of(was, FieldDetails { ..was, directions: "Muddy" }))
    expect ann.send(stale) fails e and e.kind is :forbidden
    expect organizer.send(stale) fails e and e.code == "changed_elsewhere"
  })
}
