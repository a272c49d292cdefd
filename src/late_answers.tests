// What a slow answer does to someone who has moved on meanwhile.
import test_server
import test_tabs { BrowserTab, css }
import server/scenarios { wait }
import ./board
import ./helpers/fieldwork { claim_it, tile_at, walk }
import ./helpers/page { on_map, pause_between_presses }
import ./helpers/societies { Society, society }
import ./main { play }

// The page sends a save again after 2 seconds, so holding up one request wouldn't do. Every try is
// lost until `let_answer_come`.
fn hold_up_saves(tab: BrowserTab) { tab.set_network(:lost_request(test_server.every_time)) }

fn let_answer_come(tab: BrowserTab) {
  wait(8s)
  tab.set_network(:ok)
  wait(15s)
}

test "a slow claim leaves another square's form open, with its typing and its cursor"
    with scenarios, test_tabs {
  play(() => {
    Society { ann, acre, .. } = society()
    claim_it(ann, acre, "D3")
    tab = ann.open_tab("/fields/{acre}")
    hold_up_saves(tab)
    tab.click("Claim A1")
    tab.click("Report on D3")
    tab.type("Pieces of pottery found in D3", "12")
    let_answer_come(tab)
    expect tab.texts(css(".square-panel h2")) == ["Square D3"]
    expect tab.value("Pieces of pottery found in D3") == "12"
      and tab.is_focused("Pieces of pottery found in D3")

    tab.click("Yes, clearly")
    tab.click("Check off D3")
    expect tab.is_visible("D3: Productive, 12 finds")
      and tab.is_visible("A1: Unwalked, held by you")
  })
}

test "a slow claim opens its square, unless the walker has gone to the log"
    with scenarios, test_tabs {
  (then_press, ends_at) =
    each((none, "?square=A1"), (some("Roman"), "?show=roman&square=A1"), (some("Log"), "/log"))
  play(() => {
    Society { ann, acre, .. } = society()
    tab = ann.open_tab("/fields/{acre}")
    hold_up_saves(tab)
    tab.click("Claim A1")
    if then_press is some(target) { tab.click(target) }
    let_answer_come(tab)
    expect tab.address() == "/fields/{acre}{ends_at}"
    expect tab.is_visible("Check off A1") == (ends_at != "/log")
    expect tile_at(ann, acre, "A1").held?.is_mine == true
  })
}

// Each save that the map has, and the square whose panel it's in.
table Save  | square: Str | presses: [Str] {
  offer     | ""          | ["Claim A1"]
  claiming  | "A1"        | ["Claim A1"]
  line      | "A1"        | ["Claim row 1", "Claim them"]
  hand_over | "A1"        | ["Hand A1 to someone", "Bo"]
  renewal   | "A3"        | ["Renew"]
  give_back | "A3"        | ["Give it back"]
  check_off | "B3"        | ["Check off B3"]
  freeing   | "C3"        | ["Free it", "Free C3"]
  striking  | "D2"        | ["Strike out Organizer's search"]
  fixing    | "D2"        | ["Correct", "No, poorly", "Save"]
}

// Where someone may go while a save is on its way. Each begins by opening D3.
type Move = stay_and_type | close | switch_view_and_open_c2 | log

test "no late answer moves someone who has opened another square" with scenarios, test_tabs {
  set_time_limit(2m)
  (save, move) = (Save.all[each(0..Save.all.size)], Move.all[each(0..Move.all.size)])
  play(() => {
    Society { organizer, bo, acre, .. } = society()
    claim_it(organizer, acre, "A3")
    wait(49h)
    for name in ["B3", "D3"] { claim_it(organizer, acre, name) }
    claim_it(bo, acre, "C3")
    walk(organizer, acre, "D2", 0, :good)
    tab = organizer.open_tab("/fields/{acre}?square={save.square}")
    if save is :check_off {
      tab.type("Pieces of pottery found in B3", "1")
      tab.click("Yes, clearly")
    }

    was = organizer.send(Server.board.of_field(acre))
    hold_up_saves(tab)
    for target in save.presses { tab.click(target) }
    tab.click(on_map("D3"))
    match move {
      :stay_and_type => tab.type("Pieces of pottery found in D3", "12")
      :close => tab.click("Close")
      :switch_view_and_open_c2 => {
        tab.click("Roman")
        pause_between_presses()
        tab.click(on_map("C2"))
      }
      :log => tab.click("Log")
    }

    let_answer_come(tab)
    expect organizer.send(Server.board.of_field(acre)) != was
    (ends_at, panel): (Str, List<Text>) = match move {
      :stay_and_type => ("?square=D3", ["Square D3"])
      :close => ("", [])
      :switch_view_and_open_c2 => ("?show=roman&square=C2", ["Square C2"])
      :log => ("/log", [])
    }

    expect (tab.address(), tab.texts(css(".square-panel h2"))) == ("/fields/{acre}{ends_at}", panel)
    if move is :stay_and_type {
      expect tab.value("Pieces of pottery found in D3") == "12"
        and tab.is_focused("Pieces of pottery found in D3")
    }
  })
}

test "a late answer to one sorting leaves another's form open" with scenarios, test_tabs {
  play(() => {
    Society { organizer, bo, acre, .. } = society()
    for name in ["B2", "C2"] { walk(bo, acre, name, 6, :good) }
    tab = organizer.open_tab("/fields/{acre}/log")
    tab.click("Sort Bo's finds in B2")
    tab.type("Roman", "3")
    tab.set_network(:lost_reply(1))
    tab.click("Save the sorting")
    tab.set_network(:offline)
    wait(50s)  // A form that's waiting can be canceled after 30.
    tab.click("Cancel")
    pause_between_presses()
    tab.click("Sort Bo's finds in C2")
    tab.type("Roman", "2")
    let_answer_come(tab)
    expect tab.texts(css("dialog h2")) == ["Sorting Bo's 6 finds in C2"]
      and tab.value("Roman") == "2"
    expect tab.is_visible("3 Roman, 3 unsorted")
  })
}
