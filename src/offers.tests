import test_tabs { css }
import server/scenarios { wait }
import ./helpers/fieldwork { claim_it, offered_to }
import ./helpers/societies { Society, half_walked, society }
import ./main { play }

test "each walker is offered the best squares that they haven't searched" with scenarios {
  play(() => {
    Society { organizer, ann, bo, acre } = half_walked()
    expect offered_to(organizer, acre) == ["D3", "B1", "A2", "C2", "B3"]
    expect offered_to(ann, acre) == ["A2", "B2", "C2", "B3"]
    expect offered_to(bo, acre) == ["D3", "B1", "C2", "B3"]

    claim_it(organizer, acre, "D3")
    claim_it(ann, acre, "C2")
    expect offered_to(bo, acre) == ["B1", "B3", "D2"]
  })
}

test "a square is offered again once its claim has run out" with scenarios {
  play(() => {
    Society { organizer, ann, bo, acre } = half_walked()
    claim_it(organizer, acre, "D3")
    claim_it(ann, acre, "C2")
    wait(47h + 59m)
    expect offered_to(bo, acre) == ["B1", "B3", "D2"]
    wait(2m)
    expect offered_to(bo, acre) == ["D3", "B1", "C2", "B3"]
  })
}

test "a walker takes an offer, and finds it again among their squares" with scenarios, test_tabs {
  play(() => {
    Society { bo, acre, .. } = half_walked()
    tab = bo.open_tab("/fields/{acre}")
    expect tab.texts(css(".offers b")) == ["D3", "B1", "C2", "B3"]
    expect tab.texts(css(".offers small"))
      == ["12 finds around it", "9 finds around it", "14 finds around it", "14 finds around it"]

    tab.click("Claim B1")
    expect tab.is_enabled("Check off B1")
    tab.click("Close")
    expect tab.texts(css(".my-squares button")) == ["Report on B1", "Report on D1"]
    tab.click("Report on D1")
    expect tab.is_enabled("Check off D1")
  })
}

test "in a new field, walkers are offered its first squares" with scenarios {
  play(() => {
    Society { ann, acre, .. } = society()
    expect offered_to(ann, acre) == ["A1", "B1"]
  })
}
