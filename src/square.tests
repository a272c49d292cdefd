import ../share/survey { Finds, Visibility }

pub fn search(finds: Finds, visibility: Visibility) -> Search {
  Search { report: Report { finds, visibility, note: "" }, at: Moment.epoch() }
}

pub fn struck_out(finds: Finds, visibility: Visibility) -> Search {
  Search { ..search(finds, visibility), is_struck_out: true }
}

// The searches are by walkers whose ids are "1", "2" and so on.
pub fn searched(searches: [Search]) -> Square {
  var by_walker = Map<Text, Search>()
  for index, one in searches { by_walker["{index + 1}"] = one }
  Square { searches: by_walker }
}

test "a square is empty only after two clear searches that find nothing" {
  (clear, murky) = (search(0, :good), search(0, :poor))
  expect searched([]).status() is :unwalked
  expect searched([clear]).status() is :poorly_seen
  expect searched([murky, murky, murky]).status() is :poorly_seen
  expect searched([clear, murky]).status() is :poorly_seen
  expect searched([clear, clear]).status() is :empty
  expect searched([clear, murky, clear]).status() is :empty
}

test "one find makes a square productive, whatever else was seen" {
  clear = search(0, :good)
  expect searched([search(1, each(:good, :poor))]).status() is :productive
  expect searched([clear, clear, search(1, :poor)]).status() is :productive
  expect searched([search(4, :good), clear, search(3, :poor)]).finds() == 7
}

test "a search that's struck out counts for nothing" {
  expect searched([struck_out(5, :good)]).status() is :unwalked
  expect searched([struck_out(5, :good), search(2, :poor)]).finds() == 2
  half_seen = searched([struck_out(0, :good), search(0, :good), search(0, :poor)])
  expect half_seen.status() is :poorly_seen and half_seen.clear_looks() == 1
}

test "a square's figures agree with what it's called" (searches: List<Search>) {
  square = searched(searches)
  expect (square.status() is :productive) == (square.finds() > 0)
  expect (square.status() is :empty) == (square.finds() == 0 and square.clear_looks() >= 2)
}

test "a claim keeps others off until the moment that it runs out" {
  until = Moment.epoch() + 1h
  square = Square { hold: Hold { walker_id: "ann", until } }
  expect square.obstacle("bo", until - 1ms) is some(:held)
  expect square.obstacle("bo", until) is none
}

test "a square is never free for someone who has searched it, even if that was struck out" {
  square = searched([each(search(0, :poor), struck_out(0, :good))])
  expect square.obstacle("1", Moment.epoch()) is some(:searched_by_them)
  expect square.obstacle("2", Moment.epoch()) is none
}
