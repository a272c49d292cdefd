// One square of a field: who holds it, who has searched it, and so what it's called.
import ../share/grid { Spot }
import ../share/periods { Sorting, Tray }
import ../share/survey { Focus, Ground, Report, SavedReport, Status }

pub const hold_time = 48h
pub const max_corrections = 20

// A claim that has run out stays until something replaces it, so that a walker who is late can
// still check the square off.
pub data Hold { walker_id: Text, until: Moment }

// `report` is the latest, which is the only one that counts, and `at` is when the square was
// checked off. `earlier` has the reports that corrections have replaced, oldest first.
pub data Search {
  report: Report,
  at: Moment,
  is_struck_out: Bool = false,
  earlier: List<SavedReport> = [],
  corrected_at: Moment? = none,
  sorting: Sorting? = none,
} where sorting is not some(sorted) or sorted.counts.total() <= report.finds

// There's room for just one hold, and for one search by each walker, whose id is its key.
pub data Square {
  hold: Hold? = none,
  searches: Map<Text, Search> = Map(),
  is_left_out: Bool = false,
}
  where hold is not some(held) or not searches.has(held.walker_id),
    not is_left_out or (hold is none and searches.is_empty())

// A square, and where it is.
pub data Plot { spot: Spot, square: Square }

// It follows that no spot comes twice.
pub spec fn is_in_reading_order(plots: [Plot]) -> Bool {
  every later in 0..plots.size {
    every earlier in 0..later { plots[earlier].spot.is_read_before(plots[later].spot) }
  }
}

// Every report that its walker has saved, oldest first.
pub fn Search.reports(self) -> List<SavedReport> {
  @earlier + [SavedReport { report: @report, at: @corrected_at else @at }]
}

pub fn Search.tray(self) -> Tray { Tray { finds: @report.finds, sorting: @sorting } }

pub fn Search.finds(self, focus: Focus) -> Int {
  if @is_struck_out { return 0 }
  match focus {
    :all_finds => @report.finds
    :prehistoric => @tray().counts().prehistoric
    :roman => @tray().counts().roman
    :medieval => @tray().counts().medieval
    :later => @tray().counts().later
  }
}

fn Search.is_clear_look(self) -> Bool { not @is_struck_out and @report.visibility is :good }

fn Search.has_unsorted(self) -> Bool { not @is_struck_out and @tray().unsorted() > 0 }

// How many such finds it's saved with, even if it's struck out.
spec fn recorded(search: Search, focus: Focus) -> Int {
  match focus {
    :all_finds => search.report.finds
    :prehistoric => search.sorting?.counts.prehistoric else 0
    :roman => search.sorting?.counts.roman else 0
    :medieval => search.sorting?.counts.medieval else 0
    :later => search.sorting?.counts.later else 0
  }
}

spec fn is_all_sorted(search: Search) -> Bool {
  counts = search.sorting?.counts else return search.report.finds == 0
  search.report.finds
    == counts.prehistoric + counts.roman + counts.medieval + counts.later + counts.undatable
}

pub fn Square.finds(self, focus: Focus) -> Int {
  claim result == @searches.values()
    .filter(search => not search.is_struck_out)
    .sum(search => recorded(search, focus))

  @searches.values().sum(search => search.finds(focus))
}

// How many people have searched it in good visibility.
pub fn Square.clear_looks(self) -> Int {
  claim result == @searches.count(
    (_, search) => not search.is_struck_out and search.report.visibility is :good
  )

  @searches.count((_, search) => search.is_clear_look())
}

pub fn Square.status(self, focus: Focus) -> Status {
  spec has_finds = any _, search in @searches {
    not search.is_struck_out and recorded(search, focus) > 0
  }

  spec is_all_known = focus is :all_finds
    or (every _, search in @searches { search.is_struck_out or is_all_sorted(search) })

  spec is_confirmed = any one, first in @searches {
    any other, second in @searches {
      one != other and saw_none(first, focus) and saw_none(second, focus)
    }
  }

  claim (result is :productive) == has_finds
  claim (result is :not_sorted) == (not has_finds and not is_all_known)
  claim (result is :empty) == (is_confirmed and is_all_known and not has_finds)
  claim (result is :unwalked) == (every _, search in @searches { search.is_struck_out })

  // Nobody is told that there are no such finds while one may be lying in a tray.
  claim if result is :empty {
    every _, search in @searches {
      search.is_struck_out
        or search.report.finds == 0
        or (is_all_sorted(search) and recorded(search, focus) == 0)
    }
  }

  if @searches.any((_, search) => search.finds(focus) > 0) { return :productive }
  if focus is not :all_finds and @searches.any((_, search) => search.has_unsorted()) {
    return :not_sorted
  }

  if @has_two_clear_looks() { return :empty }
  if @searches.all((_, search) => search.is_struck_out) { :unwalked } else { :poorly_seen }
}

fn Square.has_two_clear_looks(self) -> Bool {
  @searches.any((one, first) => {
    first.is_clear_look()
      and @searches.any((other, second) => other != one and second.is_clear_look())
  })
}

spec fn saw_none(search: Search, focus: Focus) -> Bool {
  not search.is_struck_out and search.report.visibility is :good and recorded(search, focus) == 0
}

pub fn Square.ground(self, focus: Focus) -> Ground {
  claim result.focus == focus
    and result.status == @status(focus)
    and result.is_left_out == @is_left_out
  claim result.finds == @finds(focus) and result.clear_looks == @clear_looks()

  Ground {
    focus,
    status: @status(focus),
    finds: @finds(focus),
    clear_looks: @clear_looks(),
    is_left_out: @is_left_out,
  }
}

// The hold, unless it has run out.
pub fn Square.hold_at(self, now: Moment) -> Hold? {
  if @hold is some(hold) and now < hold.until { hold } else { none }
}

pub spec fn Square.is_free_for(self, walker_id: Str, now: Moment) -> Bool {
  is_held = @hold is some(hold) and now < hold.until
  not @is_left_out and not @searches.has(walker_id) and not is_held
}

// Whether this walker's claim on it has run out, and nothing has replaced it.
pub spec fn Square.has_run_out_for(self, walker_id: Str, now: Moment) -> Bool {
  @hold is some(hold) and hold.walker_id == walker_id and hold.until <= now
}

// Why a square can't go to someone.
pub type Obstacle = left_out | searched_by_them | held

// Returns none if the square is free for this walker. Claiming a square, handing one over and
// offering one all ask this.
pub fn Square.obstacle(self, walker_id: Str, now: Moment) -> Obstacle? {
  claim (result is none) == @is_free_for(walker_id, now)

  if @is_left_out { return :left_out }
  if @searches.has(walker_id) { return :searched_by_them }
  if @hold_at(now) is not none { return :held }
  none
}
