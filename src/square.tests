import ../share/periods { Counts }
import ./helpers/searches { search, searched, sorted, struck_out }

test "a square is empty only after two clear searches that find nothing" {
  (clear, murky) = (search(0, :good), search(0, :poor))
  expect searched([]).status(:all_finds) is :unwalked
  expect searched([clear]).status(:all_finds) is :poorly_seen
  expect searched([murky, murky, murky]).status(:all_finds) is :poorly_seen
  expect searched([clear, murky]).status(:all_finds) is :poorly_seen
  expect searched([clear, clear]).status(:all_finds) is :empty
  expect searched([clear, murky, clear]).status(:all_finds) is :empty
}

test "one find makes a square productive, whatever else was seen" {
  clear = search(0, :good)
  expect searched([search(1, each(:good, :poor))]).status(:all_finds) is :productive
  expect searched([clear, clear, search(1, :poor)]).status(:all_finds) is :productive
  expect searched([search(4, :good), clear, search(3, :poor)]).finds(:all_finds) == 7
}

test "a search that's struck out counts for nothing" {
  expect searched([struck_out(5, :good)]).status(:all_finds) is :unwalked
  expect searched([struck_out(5, :good), search(2, :poor)]).finds(:all_finds) == 2
  half_seen = searched([struck_out(0, :good), search(0, :good), search(0, :poor)])
  expect half_seen.status(:all_finds) is :poorly_seen and half_seen.clear_looks() == 1
}

test "a square's figures agree with what it's called" (searches: List<Search>) {
  square = searched(searches)
  expect (square.status(:all_finds) is :productive) == (square.finds(:all_finds) > 0)
  expect (square.status(:all_finds) is :empty)
    == (square.finds(:all_finds) == 0 and square.clear_looks() >= 2)
}

test "a claim keeps others off until the moment that it runs out" {
  until = Moment.epoch() + 1h
  square = Square { hold: Hold { walker_id: "ann", until } }
  expect square.obstacle("bo", until - 1ms) is some(:held)
  expect square.obstacle("bo", until) is none
}

test "a square is never free for someone who has searched it, even if that was struck out" {
  square = searched([each(search(0, :poor), struck_out(0, :good))])
  expect square.obstacle("1", Moment.epoch()) is some(:searched_by_them)
  expect square.obstacle("2", Moment.epoch()) is none
}

// ## One period

test "for one period, a square is the first of five things that fits" {
  (clear, later) = (search(0, :good), sorted(2, :good, Counts { later: 1, undatable: 1 }))
  expect searched([clear, clear, sorted(9, :poor, Counts { roman: 1 })]).status(:roman)
    is :productive
  expect searched([clear, clear, sorted(2, :poor, Counts { later: 1 })]).status(:roman)
    is :not_sorted
  expect searched([search(1, :poor)]).status(:roman) is :not_sorted
  expect searched([clear, later]).status(:roman) is :empty
  expect searched([later, search(0, :poor)]).status(:roman) is :poorly_seen
  expect searched([]).status(:roman) is :unwalked
}

test "each period counts its own finds, from every search that isn't struck out" {
  one = sorted(99, :good, Counts { prehistoric: 1, roman: 2, medieval: 3, later: 4, undatable: 5 })

  square = searched([one, Search { ..one, is_struck_out: true }, one])
  expect Focus.all.map(focus => square.finds(focus)) == [198, 2, 4, 6, 8]
}

test "the finds of a search that's struck out don't have to be sorted" {
  expect searched([search(0, :good), struck_out(5, :good), search(0, :good)]).status(:roman)
    is :empty
}
