// Pressing something again, after its first reply was lost and what it did has been undone.
import calls { Edit }
import test_server
import test_tabs { BrowserTab, css }
import server/scenarios { TestClient, wait }
import ../share/grid { spot }
import ../share/survey { FieldDetails }
import ./account
import ./board { Board }
import ./fields
import ./helpers/accounts { id_of, joined }
import ./helpers/fieldwork { claim_it, correct, strike, tile_at, walk }
import ./helpers/page { on_map }
import ./helpers/societies { Society, society }
import ./main { play }
import ./people { Person }
import ./walking

// Waits first, so that earlier toasts have gone and nothing has just moved.
fn press(tab: BrowserTab, targets: [Str]) {
  wait(15s)
  for target in targets { tab.click(target) }
  wait(1s)  // A click in the settings only counts after half a second.
}

fn press_unanswered(tab: BrowserTab, targets: [Str]) {
  tab.set_network(:lost_reply(test_server.every_time))
  press(tab, targets)
  wait(3m)
  expect tab.has_text(css("body"), "may or may not have been saved")
  tab.set_network(:ok)
}

test "a row that was claimed unanswered, and given back, can be claimed again"
    with scenarios, test_tabs {
  play(() => {
    Society { ann, acre, .. } = society()
    row = ["A1", "B1", "C1", "D1"]
    tab = ann.open_tab("/fields/{acre}?square=A1")
    press_unanswered(tab, ["Claim row 1", "Claim them"])
    expect row.all(name => tile_at(ann, acre, name).held?.is_mine == true)
    for name in row { press(tab, [on_map(name), "Give it back"]) }
    expect row.all(name => tile_at(ann, acre, name).held is none)

    press(tab, [on_map("A1"), "Claim row 1", "Claim them"])
    expect tab.is_visible("You got A1, B1, C1 and D1.")
    expect row.all(name => tile_at(ann, acre, name).held?.is_mine == true)
  })
}

test "a square that was given back unanswered, and claimed, can be given back again"
    with scenarios, test_tabs {
  play(() => {
    Society { ann, acre, .. } = society()
    claim_it(ann, acre, "A1")
    tab = ann.open_tab("/fields/{acre}?square=A1")
    press_unanswered(tab, ["Give it back"])
    press(tab, ["Claim A1"])
    press(tab, ["Give it back"])
    expect tab.is_visible("You've given A1 back.") and tile_at(ann, acre, "A1").held is none
  })
}

test "a square that was handed over unanswered, and given back, can be handed over again"
    with scenarios, test_tabs {
  play(() => {
    Society { organizer, bo, acre, .. } = society()
    tab = organizer.open_tab("/fields/{acre}?square=B1")
    press_unanswered(tab, ["Hand B1 to someone", "Bo"])
    bo.send(Server.walking.give_back(acre, spot("B1")))
    press(tab, ["Hand B1 to someone", "Bo"])
    expect tab.is_visible("Bo has B1 now.") and tile_at(bo, acre, "B1").held?.is_mine == true
  })
}

test "a report is saved once, though every reply to it is lost" with scenarios, test_tabs {
  play(() => {
    Society { ann, acre, .. } = society()
    claim_it(ann, acre, "A1")
    tab = ann.open_tab("/fields/{acre}?square=A1")
    tab.type("Pieces of pottery found in A1", "3")
    press_unanswered(tab, ["Yes, clearly", "Check off A1"])
    tab.reload()
    press(tab, ["Correct"])
    tab.type("Pieces of pottery found in A1", "4")
    press_unanswered(tab, ["Save"])
    press(tab, ["Save"])
    [entry] = tile_at(ann, acre, "A1").entries else panic("there isn't just one search")
    earlier = ann.send(Server.board.earlier_reports(acre, spot("A1"), entry.walker_id))
    expect earlier.map(it => it.report.finds) == [3] and entry.report.finds == 4
  })
}

// ## Every change that can be undone

// `screen` follows the field's address, unless it's one of its own.
table Change   | screen: Str  | presses: [Str] {
  offer        | ""           | ["Claim A1"]
  claiming     | "?square=A1" | ["Claim A1"]
  line         | "?square=A1" | ["Claim column A", "Claim them"]
  hand_over    | "?square=A1" | ["Hand A1 to someone", "Bo"]
  give_back    | "?square=B3" | ["Give it back"]
  freeing      | "?square=C3" | ["Free it", "Free C3"]
  striking     | "?square=D3" | ["Strike out Organizer's search"]
  correction   | "?square=D3" | ["Correct", "No, poorly", "Save"]
  describing   | "/settings"  | ["Save"]
  leaving_out  | "/settings"  | ["A1: Unwalked"]
  looking_for  | "/settings"  | ["Roman"]
  closing      | "/settings"  | ["Close the field"]
  inviting     | "/people"    | ["Invite"]
  turning_away | "/people"    | ["Turn mal@example.com away"]
  promoting    | "/people"    | ["Change bo@example.com", "Make organizer"]
  disabling    | "/people"    | ["Change bo@example.com", "Disable"]
  renaming     | "/account"   | ["Change name"]
}

fn Change.fill_in(self, tab: BrowserTab) {
  match self {
    :describing => tab.type("Name", "Glebe")
    :inviting => {
      tab.type("Their name", "Cy")
      tab.type("Their email", "cy@example.com")
    }
    :renaming => tab.type("Your name", "Olga")
    else => {}
  }
}

// It's done from another device, so that the tab has no part in it.
fn Change.undo(self, everyone: Society) {
  Society { organizer, bo, acre, .. } = everyone
  match self {
    :offer | :claiming => organizer.send(Server.walking.give_back(acre, spot("A1")))
    :line => for name in ["A1", "A2", "A3"] {
      organizer.send(Server.walking.give_back(acre, spot(name)))
    }
    :hand_over => bo.send(Server.walking.give_back(acre, spot("A1")))
    :give_back => claim_it(organizer, acre, "B3")
    :freeing => claim_it(bo, acre, "C3")
    :striking => strike(organizer, acre, "D3", "Organizer", false)
    :correction => correct(organizer, acre, "D3", 0, :good)
    :describing => {
      now = organizer.send(Server.board.of_field(acre)).details
      change = Edit.of(now, FieldDetails { ..now, name: "Long Acre" })
      _ = organizer.send(Server.fields.describe(acre, change))
    }
    :leaving_out => organizer.send(Server.fields.set_left_out(acre, spot("A1"), false))
    :looking_for => organizer.send(Server.fields.set_looking_for(acre, :all_finds))
    :closing => organizer.send(Server.fields.set_open(acre, true))
    :inviting => organizer.send(Server.people.withdraw(id_of(organizer, "Cy")))
    :turning_away => _ = organizer.send(Server.people.set_disabled(id_of(organizer, "mal"), false))
    :promoting => _ = organizer.send(Server.people.set_role(id_of(organizer, "Bo"), :walker))
    :disabling => _ = organizer.send(Server.people.set_disabled(id_of(organizer, "Bo"), false))
    :renaming => _ = organizer.send(Server.account.rename(Edit.of("Olga", "Organizer")))
  }
}

fn all_that_is_saved(organizer: TestClient, field_id: Str) -> (Board, List<Person>) {
  (organizer.send(Server.board.of_field(field_id)), organizer.send(Server.people.list()))
}

test "a later press takes effect, or else says that it wasn't sent and the next one does"
    with scenarios, test_tabs {
  set_time_limit(2m)
  change = Change.all[each(0..Change.all.size)]
  play(() => {
    everyone = society()
    Society { organizer, bo, acre, .. } = everyone
    _ = joined("mal")
    claim_it(organizer, acre, "B3")
    claim_it(bo, acre, "C3")
    walk(organizer, acre, "D3", 0, :good)
    tab = organizer.open_tab(
      if change.screen is "/people" | "/account" {
        Text(change.screen)
      } else {
        "/fields/{acre}{change.screen}"
      }
    )

    before = all_that_is_saved(organizer, acre)
    change.fill_in(tab)
    press_unanswered(tab, change.presses)
    expect all_that_is_saved(organizer, acre) != before
    if change is :correction { tab.click("Cancel") }

    change.undo(everyone)
    undone = all_that_is_saved(organizer, acre)
    wait(5s)
    change.fill_in(tab)
    press(tab, change.presses)
    if all_that_is_saved(organizer, acre) == undone {
      expect tab.has_text(css("body"), "this one wasn't sent")
        and tab.count(css("[data-kind=success]")) == 0
      press(tab, change.presses)
    }

    expect all_that_is_saved(organizer, acre) != undone
  })
}
