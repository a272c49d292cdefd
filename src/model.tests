// A plain model of the survey, written from SPEC.md, README.md and NOTES.md. It calls none of the
// server's code, so that a slip there can't be in both. long_runs.tests compares the two.
import ../share/grid { Line, Spot }
import ../share/periods { Counts }
import ../share/survey { Focus, Ground, Report, Status }

// Cy begins at the gate.
pub table Person | shown_as: Str {
  organizer      | "Organizer"
  ann            | "Ann"
  bo             | "Bo"
  cy             | "Cy"
}

// The two fields have different shapes, and squares with the same names.
pub table Site | columns: Int | rows: Int {
  acre         | 4            | 3
  mill         | 2            | 3
}

pub data Place { site: Site, spot: Spot }

// In reading order.
pub fn Site.places(self) -> List<Place> {
  List.filled_by(@rows * @columns, at => Place {
    site: self,
    spot: Spot { row: at / @columns, column: at % @columns },
  })
}

fn Site.places_in(self, line: Line) -> List<Place> {
  @places().filter(it => line == :row(it.spot.row) or line == :column(it.spot.column))
}

// `weight` is how often a run tries it. To replace a field is to delete it and lay out another.
pub table Action  | weight: F64 {
  claim_square    | 20.0
  claim_line      | 6.0
  hand_over       | 10.0
  give_back       | 2.0
  free_square     | 2.0
  check_off       | 24.0
  correct         | 7.0
  set_struck_out  | 7.0
  sort            | 14.0
  set_left_out    | 4.0
  set_open        | 3.0
  set_looking_for | 3.0
  replace_field   | 3.0
  let_cy_in       | 2.0
}

// An action uses only the parts that it needs. `walker` is whom an organizer does it to, and
// `named` are the squares that someone confirms when they claim `line`.
pub data Step {
  who: Person,
  action: Action,
  place: Place,
  line: Line,
  named: List<Spot>,
  walker: Person,
  report: Report,
  counts: Counts,
  focus: Focus,
  is_on: Bool,
}

pub data Claim { place: Place, walker: Person, hour: Int }

// `saves` has every report that its walker has made, each with its hour. Only the last counts.
// `sorted` is the last sorting, with its hour.
pub data Search {
  place: Place,
  walker: Person,
  saves: List<(Report, Int)>,
  is_struck_out: Bool,
  sorted: (Counts, Int)? = none,
}

pub fn Search.report(self) -> Report { @saves[@saves.size - 1].0 }

fn added_up(counts: Counts) -> Int {
  Counts { prehistoric, roman, medieval, later, undatable } = counts
  prehistoric + roman + medieval + later + undatable
}

fn Search.counts(self) -> Counts { @sorted?.0 else Counts {} }

fn Search.finds(self, focus: Focus) -> Int {
  counts = @counts()
  [@report().finds, counts.prehistoric, counts.roman, counts.medieval, counts.later][Int(focus)]
}

pub data Model {
  hour: Int = 0,
  is_cy_in: Bool = false,
  closed: List<Site> = [],
  sought: Map<Site, Focus> = Map(),
  left_out: List<Place> = [],
  claims: List<Claim> = [],
  searches: List<Search> = [],
}

pub fn Model.is_let_in(self, person: Person) -> Bool { person != :cy or @is_cy_in }

pub fn Model.looking_for(self, site: Site) -> Focus { @sought.get(site) else :all_finds }

pub fn Model.claim_on(self, place: Place) -> Claim? { @claims.first_where(it => it.place == place) }

pub fn Model.search_by(self, walker: Person, place: Place) -> Search? {
  @searches.first_where(it => it.place == place and it.walker == walker)
}

pub fn Model.is_searched(self, site: Site) -> Bool { @searches.any(it => it.place.site == site) }

pub fn Model.is_held(self, place: Place) -> Bool {
  @claims.any(it => it.place == place and @hour - it.hour < 48)
}

pub fn Model.may_have(self, walker: Person, place: Place) -> Bool {
  @is_let_in(walker)
    and not (@closed.has(place.site) or @left_out.has(place) or @is_held(place))
    and @search_by(walker, place) is none
}

pub fn Model.may_have_in_line(self, walker: Person, place: Place) -> Bool {
  focus = @looking_for(place.site)
  @may_have(walker, place)
    and (@ground(place, focus).status is :unwalked or @second_looks(place.site, focus).has(place))
}

fn Step.confirmed(self) -> List<Place> {
  @place.site.places_in(@line).filter(it => @named.has(it.spot))
}

// What claiming a line would get.
pub fn Model.taken_by(self, step: Step) -> List<Place> {
  step.confirmed().filter(it => @may_have_in_line(step.who, it))
}

pub fn Model.already_had(self, step: Step) -> List<Place> {
  step.confirmed().filter(it => @is_held(it) and @claim_on(it)?.walker == step.who)
}

// ## Changes

pub fn Model.allows(self, step: Step) -> Bool {
  Step { who, action, place, line, walker, report, counts, is_on, .. } = step
  (is_organizer, holder) = (who is :organizer, @claim_on(place)?.walker)
  @is_let_in(who) and match action {
    :claim_square => @may_have(who, place)
    :claim_line => not @closed.has(place.site) and not place.site.places_in(line).is_empty()
    :hand_over => is_organizer and @may_have(walker, place)
    :give_back | :check_off => holder == who
    :free_square => is_organizer and holder == walker
    :correct => @search_by(who, place) is some(own)
      and not own.is_struck_out
      and report.finds >= added_up(own.counts())
      and (report == own.report() or own.saves.size <= 20)
    :set_struck_out => is_organizer and @search_by(walker, place) is not none
    :sort => is_organizer
      and @search_by(walker, place) is some(theirs)
      and not theirs.is_struck_out
      and added_up(counts) <= theirs.report().finds
    :set_left_out if is_on =>
      is_organizer and not @is_held(place) and not @searches.any(it => it.place == place)
    :replace_field => is_organizer
      and not @is_searched(place.site)
      and not place.site.places().any(it => @is_held(it))
    :let_cy_in => is_organizer and (is_on or not @is_cy_in)
    :set_left_out | :set_open | :set_looking_for => is_organizer
  }
}

// Makes a change that's allowed.
pub fn Model.apply(edit self, step: Step) {
  Step { who, action, place, walker, report, counts, focus, is_on, .. } = step
  match action {
    :claim_square => @set_holder(place, who)
    :claim_line => for taken in @taken_by(step) { @set_holder(taken, who) }
    :hand_over => @set_holder(place, walker)
    :give_back | :free_square => @set_holder(place, none)
    :check_off => {
      @set_holder(place, none)
      @searches.push(Search { place, walker: who, saves: [(report, @hour)], is_struck_out: false })
    }
    :correct => for edit it in @searches {
      if it.place == place and it.walker == who and it.report() != report {
        it.saves.push((report, @hour))
      }
    }
    :set_struck_out => for edit it in @searches {
      if it.place == place and it.walker == walker { it.is_struck_out = is_on }
    }
    :sort => for edit it in @searches {
      if it.place == place and it.walker == walker { it.sorted = (counts, @hour) }
    }
    :set_left_out if is_on => {
      @set_holder(place, none)
      @left_out.push(place)
    }
    :set_left_out => @left_out.retain(it => it != place)
    :set_open if is_on => @closed.retain(it => it != place.site)
    :set_open => @closed.push(place.site)
    :set_looking_for => @sought[place.site] = focus
    :replace_field => {
      @sought[place.site] = :all_finds
      @closed.retain(it => it != place.site)
      @left_out.retain(it => it.site != place.site)
      @claims.retain(it => it.place.site != place.site)
    }
    :let_cy_in => @is_cy_in = is_on
  }
}

fn Model.set_holder(edit self, place: Place, holder: Person?) {
  @claims.retain(it => it.place != place)
  if holder is some(walker) { @claims.push(Claim { place, walker, hour: @hour }) }
}

// ## What people are shown

pub fn Model.ground(self, place: Place, focus: Focus) -> Ground {
  counted = @searches.filter(it => it.place == place and not it.is_struck_out)
  finds = counted.sum(it => it.finds(focus))
  unsorted = counted.sum(it => it.report().finds - added_up(it.counts()))
  clear_looks =
    Set.of(counted.filter(it => it.report().visibility is :good).map(it => it.walker)).size
  status: Status = if counted.is_empty() {
    :unwalked
  } else if finds > 0 {
    :productive
  } else if unsorted > 0 {
    :not_sorted
  } else if clear_looks >= 2 {
    :empty
  } else {
    :poorly_seen
  }

  Ground { focus, status, finds, clear_looks, is_left_out: @left_out.has(place) }
}

pub fn Model.finds_around(self, place: Place, focus: Focus) -> Int {
  block = place.site.places().filter(
    it => (it.spot.row - place.spot.row).abs() < 2
      and (it.spot.column - place.spot.column).abs() < 2
  )
  block.sum(it => @ground(it, focus).finds) - @ground(place, focus).finds
}

fn Model.ranked(self, site: Site, focus: Focus, is_wanted: fn(Ground) -> Bool) -> List<Place> {
  wanted = site.places().filter(it => is_wanted(@ground(it, focus)))
  wanted.sorted_by(it => (-@finds_around(it, focus), it.spot.row, it.spot.column))
}

pub fn Model.second_looks(self, site: Site, focus: Focus) -> List<Place> {
  @ranked(site, focus, it => it.status is :poorly_seen)
    + @ranked(site, focus, it => (it.finds > 0 or it.status is :not_sorted) and it.clear_looks == 0)
}

pub fn Model.offers(self, walker: Person, site: Site) -> List<Place> {
  focus = @looking_for(site)
  var second = @second_looks(site, focus).filter(it => @may_have(walker, it))
  var first = @ranked(site, focus, it => it.status is :unwalked).filter(it => @may_have(walker, it))
  second.truncate(3)
  first.truncate(2)
  second + first
}
