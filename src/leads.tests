import ../share/grid { Grid }
import ../share/periods { Counts }
import ./helpers/searches { search, searched, sorted, struck_out }
import ./square { Hold, Search }

// Each letter is a square, and a digit is that many unsorted finds in good visibility.
table square_for(letter: u8) -> Square {
  '?'       => searched([search(0, :poor)])
  'h'       => searched([search(0, :good)])
  'e'       => searched([search(0, :good), search(0, :good)])
  'p'       => searched([search(1, :poor)])
  'r'       => searched([sorted(3, :poor, Counts { roman: 1 })])
  'R'       => searched([sorted(5, :good, Counts { roman: 5 })])
  'L'       => searched([sorted(9, :good, Counts { later: 9 })])
  'x'       => searched([struck_out(9, :good)])
  '1'..='9' => searched([search(Int(letter - '0'), :good)])
  else      => Square {}
}

fn drawn(rows: [Str]) -> List<Plot> {
  layout = Grid { columns: rows[0].size, rows: rows.size, meters: 10 }
  layout.spots().map(spot => Plot { spot, square: square_for(rows[spot.row][spot.column]) })
}

fn listed(leads: [Lead]) -> Text {
  leads.map(lead => "{lead.spot.name()}:{lead.finds_around}").join(" ")
}

test "doubtful squares come first, by the finds around them, and then undercounted ones" {
  field = drawn([
    "?e2h.",
    "..e9p",
    "h3?..",
  ])

  expect listed(second_looks(field, :all_finds)) == "D1:12 C3:12 A3:3 A1:0 E2:9"
}

test "every undercounted square is listed, by the finds around it and then in reading order" {
  expect listed(second_looks(drawn(["p.p.p3", "......", "p.?..."]), :all_finds))
    == "C3:0 E1:3 A1:0 C1:0 A3:0"
}

test "for a period, squares that aren't sorted yet rank among the undercounted ones" {
  field = drawn(["r.pR.rp.L?.4"])
  expect listed(second_looks(field, :roman)) == "I1:0 J1:0 C1:5 G1:1 A1:0 F1:0"
  expect listed(first_looks(field, :roman)) == "E1:6 B1:1 H1:0 K1:0"
}

test "a search that's struck out adds nothing to its neighbors" {
  expect listed(second_looks(drawn(["x?.?1"]), :all_finds)) == "D1:1 B1:0"
}

test "a field with nothing doubtful has no second looks" {
  expect second_looks(drawn([each(".", "..x", "e5e")]), :all_finds).is_empty()
}

test "first looks start beside the finds" {
  expect listed(first_looks(drawn(["..1.4x?"]), :all_finds)) == "D1:5 F1:4 B1:1 A1:0"
}

test "a walker isn't offered a square that they've searched, or one that's held" {
  var field = drawn(["?5?h"])
  field[2].square.hold = Hold { walker_id: "bo", until: Moment.epoch() + 1h }
  leads = second_looks(field, :all_finds)
  expect listed(open_to(leads, "ann", Moment.epoch())) == "A1:5 D1:0"
  expect listed(open_to(leads, "ann", Moment.epoch() + 1h)) == "A1:5 C1:5 D1:0"
  expect open_to(leads, "1", Moment.epoch()).is_empty()
}

// The first six squares go in a field from A1 to C2.
fn laid_out(squares: [List<Search>]) -> List<Plot> {
  layout = Grid { columns: 3, rows: 2, meters: 10 }
  layout.spots()
    .map(spot => Plot { spot, square: searched(squares.get(layout.position(spot)) else []) })
}

test "sorting makes no difference to how squares rank for all finds" (squares: List<List<Search>>) {
  unsorted = squares.map(searches => searches.map(one => Search { ..one, sorting: none }))
  all_roman = squares.map(searches => searches.map(one => Search {
    ..one,
    sorting: sorted(one.report.finds, :good, Counts { roman: one.report.finds }).sorting,
  }))

  (before, after) = (laid_out(unsorted), laid_out(each(squares, all_roman)))
  expect listed(second_looks(after, :all_finds)) == listed(second_looks(before, :all_finds))
  expect listed(first_looks(after, :all_finds)) == listed(first_looks(before, :all_finds))
}
