import test_tabs { css }
import server/scenarios { TestClient, wait }
import ../share/grid { spot }
import ./fields
import ./helpers/accounts { id_of, invited, joined }
import ./helpers/fieldwork { add_field, claim_it, strike, tile_at, walk }
import ./helpers/page { column }
import ./helpers/societies { Society, half_walked, society }
import ./main { play }
import ./people

fn hand(organizer: TestClient, field_id: Str, name: Str, walker_id: Str) {
  organizer.send(Server.second_looks.hand_over(field_id, spot(name), walker_id))
}

test "the organizer's list has the doubtful squares first, by the finds around them"
    with scenarios, test_tabs {
  play(() => {
    Society { organizer, ann, acre, .. } = half_walked()
    claim_it(ann, acre, "A2")
    tab = organizer.open_tab("/fields/{acre}")
    tab.click("Second looks")
    expect column(tab, 1) == ["1", "2", "3", "4"]
    expect column(tab, 2) == ["D3", "B1", "A2", "B2"]
    expect column(tab, 3) == ["12", "9", "9", "19"]
    expect column(tab, 4) == [
      "No clear look yet",
      "Only one clear look",
      "No clear look yet",
      "2 finds, but no clear look",
    ]
    expect column(tab, 5) == ["Ann", "Ann", "Bo", "Bo"]
    expect column(tab, 6) == ["Hand to", "Hand to", "Ann has it", "Hand to"]

    // D3 is in a corner, with C3's finds on its left.
    expect tab.count(css("tbody tr:first-child .surroundings .ground")) == 4
    expect tab.count(css("tbody tr:first-child .surroundings .finds-4:nth-child(4)")) == 1
  })
}

test "an organizer hands a second look to someone who hasn't searched the square"
    with scenarios, test_tabs {
  play(() => {
    Society { organizer, ann, bo, acre } = society()
    _ = joined("mal")
    tab = organizer.open_tab("/fields/{acre}/second-looks")
    expect tab.is_visible("Nothing needs a second look")

    walk(ann, acre, "B1", 0, :good)
    wait(3s)
    tab.click("Hand B1 to someone")
    expect tab.texts(css("[role=menuitem]")) == ["Bo", "Organizer"]
    tab.click("Bo")
    expect column(tab, 6) == ["Bo has it"] and tile_at(bo, acre, "B1").held?.is_mine == true
  })
}

test "someone whose search was struck out isn't named, and can't be handed that square"
    with scenarios, test_tabs {
  play(() => {
    Society { organizer, ann, bo, acre } = society()
    walk(ann, acre, "A1", 0, :good)
    walk(bo, acre, "A1", 0, :good)
    strike(organizer, acre, "A1", "Ann", true)

    tab = organizer.open_tab("/fields/{acre}/second-looks")
    expect column(tab, 5) == ["Bo"]
    tab.click("Hand A1 to someone")
    expect tab.texts(css("[role=menuitem]")) == ["Organizer"]
  })
}

test "the next walker is whoever's claim is running, or else a menu while the field is open"
    with scenarios, test_tabs {
  play(() => {
    Society { organizer, ann, bo, acre } = society()
    for name in ["A1", "B1"] { walk(ann, acre, name, 0, :poor) }
    claim_it(organizer, acre, "A1")
    wait(49h)
    claim_it(bo, acre, "B1")
    tab = organizer.open_tab("/fields/{acre}/second-looks")
    expect column(tab, 2) == ["A1", "B1"] and column(tab, 6) == ["Hand to", "Bo has it"]

    organizer.send(Server.fields.set_open(acre, false))
    wait(3s)
    expect column(tab, 6) == ["", "Bo has it"]
  })
}

test "a square that everyone has searched is listed, but can't be handed or offered to anyone"
    with scenarios, test_tabs {
  play(() => {
    Society { organizer, ann, bo, .. } = society()
    glebe = add_field(organizer, "Glebe", 1, 1)
    for walker in [copy ann, bo, copy organizer] { walk(walker, glebe, "A1", 0, :poor) }
    office = organizer.open_tab("/fields/{glebe}/second-looks")
    expect column(office, 2) == ["A1"]
    office.click("Hand A1 to someone")
    expect office.texts(css("[role=menuitem]")) == ["Everyone has searched it"]
    expect office.is_disabled("Everyone has searched it")

    tab = ann.open_tab("/fields/{glebe}")
    expect tab.count(css(".offers li")) == 0
    expect tab.has_text(css("aside"), "There's nothing for you here just now.")
  })
}

test "a square can't be handed to its own searcher, to an outsider, or while it's held"
    with scenarios {
  play(() => {
    Society { organizer, ann, bo, acre } = half_walked()
    (ann_id, (_, gone_id), _) = (id_of(organizer, "Ann"), invited("Cy"), joined("mal"))
    _ = organizer.send(Server.people.set_disabled(gone_id, true))
    expect hand(organizer, acre, "B1", ann_id) fails e and e.message.starts_with("A second look")
    expect hand(organizer, acre, "D1", ann_id) fails e and e.message == "Bo already has D1."
    for outsider in [gone_id, id_of(organizer, "mal"), "nobody"] {
      expect hand(organizer, acre, "B1", outsider) fails e
        and e.message == "That person isn't one of the society's walkers."
    }

    expect hand(bo, acre, "A2", ann_id) fails e and e.kind is :forbidden
    expect ann.send(Server.second_looks.list(acre)) fails e and e.kind is :forbidden
  })
}

test "someone who was invited can't be handed a square until they've accepted" with scenarios {
  play(() => {
    Society { organizer, acre, .. } = society()
    organizer.send(Server.people.invite("Cy", "cy@example.com", each(:walker, :organizer)))
    expect walker_names(organizer) == ["Ann", "Bo", "Organizer"]
    expect hand(organizer, acre, "A1", id_of(organizer, "Cy")) fails e
      and e.message == "That person isn't one of the society's walkers."

    (cy, cy_id) = invited("Cy")
    expect walker_names(organizer) == ["Ann", "Bo", "Cy", "Organizer"]
    hand(organizer, acre, "A1", cy_id)
    expect tile_at(cy, acre, "A1").held?.is_mine == true
  })
}

fn walker_names(organizer: TestClient) -> List<Text> {
  organizer.send(Server.people.walkers()).map(walker => copy walker.name)
}

test "a square that's handed over is free again after 48 hours" with scenarios {
  play(() => {
    Society { organizer, bo, acre, .. } = society()
    hand(organizer, acre, "A1", id_of(organizer, "Ann"))
    wait(47h + 59m)
    expect claim_it(bo, acre, "A1") fails e and e.message == "Ann already has A1."
    wait(2m)
    claim_it(bo, acre, "A1")
  })
}
