// Four people make a long run of random changes to two fields, on the real server and on a plain
// model. After each, the two have to agree on whether it was allowed, and on what one of them is
// shown.
import calls { Edit, Seen }
import random { Rng }
import server/scenarios { TestClient, kill, start, wait }
import ../share/grid { Spot }
import ../share/periods { Counts, Tray }
import ../share/survey { Focus, Report, Status }
import ./board { Tile }
import ./corrections
import ./fields
import ./helpers/accounts { id_of, invited, joined_as, signed_in }
import ./helpers/chance { draw }
import ./helpers/fieldwork { add_field }
import ./main { play }
import ./model { Action, Model, Person, Place, Site, Step }
import ./offers
import ./people
import ./second_looks
import ./sorting
import ./walking

// A run takes about two seconds. To search further, raise `runs`.
const runs = 12
const steps_in_a_run = 200

test "the server agrees with a plain model through a long run of changes" with scenarios {
  set_time_limit(5m)
  seed = each(0..runs)
  play(() => {
    var rng = random.new(seed), plain = Model {}, real = set_up()
    for turn in 0..steps_in_a_run {
      match draw_turn(edit rng, plain) {
        :change(step) => {
          expect (step, real.accepts(step, plain)) == (step, plain.allows(step))
          if plain.allows(step) { plain.apply(step) }
        }
        :wait(hours) => {
          wait(1h * hours)
          plain.hour += hours
        }
        :restart => {
          kill()
          start([])
        }
      }

      // Each person has a turn at each view, and at asking for none.
      asked = Focus.all.get(turn / Person.all.size % (Focus.all.size + 1))
      real.expect_to_show(plain, Person.all[turn % Person.all.size], asked)
    }
  })
}

// Without this, a change to the draw could leave the runs above with nothing to compare.
test "the runs have every kind of change, allowed and refused, and every kind of square" {
  var outcomes = Set<(Action, Bool)>(), statuses = Set<(Focus, Status)>(), has_run_out = false
  for seed in 0..runs {
    var rng = random.new(seed), plain = Model {}
    for _ in 0..steps_in_a_run {
      match draw_turn(edit rng, plain) {
        :change(step) => {
          outcomes.add((step.action, plain.allows(step)))
          if plain.allows(step) { plain.apply(step) }
        }
        :wait(hours) => plain.hour += hours
        :restart => {}
      }

      for place in Site.acre.places() {
        for focus in Focus.all { statuses.add((focus, plain.ground(place, focus).status)) }
      }

      has_run_out = has_run_out or plain.claims.any(it => not plain.is_held(it.place))
    }
  }

  expect outcomes.size == 2 * Action.all.size and has_run_out
  expect statuses.size == Focus.all.size * Status.all.size - 1
    and not statuses.has((:all_finds, :not_sorted))
}

// ## Drawing a run

type Turn = change(Step) | wait(hours: Int) | restart

fn draw_turn(edit rng: Rng, plain: Model) -> Turn {
  match rng.below(100) {
    0 => :restart
    1..=7 => :wait(draw(edit rng, [1, 24, 47]))

    // A field soon has a search, so chance alone would seldom try to delete one before that.
    8..=30 if plain.claims.last() is some(made) and not plain.is_searched(made.place.site) =>
      :change(Step { ..draw_step(edit rng, :replace_field), who: :organizer, place: made.place })
    else => :change(draw_change(edit rng, plain))
  }
}

// Most blind steps would be refused, so this looks for one that's allowed. It then sometimes
// changes who takes it or where, since a near miss is the likeliest to be let through by mistake.
// Some corrections change nothing, and some steps try to send Cy back to the gate.
fn draw_change(edit rng: Rng, plain: Model) -> Step {
  action =
    Action.all[rng.weighted(Action.all.map(it => it.weight)) else panic("there are no weights")]
  var step = draw_step(edit rng, action)
  for _ in 0..200 {
    if plain.allows(step) { break }
    step = draw_step(edit rng, action)
  }

  other = draw_step(edit rng, action)
  match rng.below(8) {
    0 => Step { ..step, who: other.who }
    1 => Step { ..step, place: other.place }
    2 | 3 if action is :correct => Step {
      ..step,
      report: plain.search_by(step.who, step.place)?.report() else step.report,
    }
    2 | 3 if action is :let_cy_in => Step { ..step, is_on: false }
    2 if action is :sort => Step { ..step, counts: other.counts }
    else => step
  }
}

fn draw_step(edit rng: Rng, action: Action) -> Step {
  // These go by the larger field, so the smaller one is sometimes asked for a column that it lacks.
  spots = Site.acre.places().map(it => it.spot)
  crossing = draw(edit rng, spots)
  var named = List<Spot>()
  for spot in spots {
    if action is :claim_line and rng.chance(0.8) { named.push(spot) }
  }

  Step {
    who: draw(edit rng, Person.all),
    action,
    place: draw(edit rng, Site.acre.places() + Site.mill.places()),
    line: if rng.chance(0.5) { :row(crossing.row) } else { :column(crossing.column) },
    named,
    walker: draw(edit rng, Person.all),
    report: Report {
      finds: draw(edit rng, [0, 0, 0, 0, 0, 1, 2, 3]),
      visibility: if rng.chance(0.55) { :good } else { :poor },
      note: "Note {rng.below(100)}",
    },
    counts: Counts {
      prehistoric: draw(edit rng, [0, 0, 0, 1]),
      roman: draw(edit rng, [0, 0, 1, 2]),
      medieval: draw(edit rng, [0, 0, 0, 1]),
      later: draw(edit rng, [0, 0, 1, 2]),
      undatable: draw(edit rng, [0, 0, 0, 1]),
    },
    focus: draw(edit rng, Focus.all),
    is_on: rng.chance(if action is :set_left_out { 0.3 } else { 0.65 }),
  }
}

// ## The real server

// The lists are in the order of Person and of Site.
data Real { clients: List<TestClient>, user_ids: List<Text>, field_ids: List<Text>, began: Moment }

fn set_up() -> Real {
  organizer = signed_in("organizer")
  clients = Person.all.map(it => match it {
    :organizer => copy organizer
    :cy => joined_as("cy", it.shown_as)
    :ann | :bo => invited(it.shown_as).0
  })

  Real {
    clients,
    user_ids: Person.all.map(it => id_of(organizer, it.shown_as)),
    field_ids: Site.all.map(site => lay_out(organizer, site)),
    began: Clock.now(),
  }
}

fn lay_out(organizer: TestClient, site: Site) -> Text {
  add_field(organizer, site.name, site.columns, site.rows)
}

// A broken rule or a panic isn't a refusal, and fails the test.
fn Real.accepts(edit self, step: Step, plain: Model) -> Bool {
  @send(step, plain) catch e {
    expect e.kind is :invalid | :forbidden | :not_found
    return false
  }

  true
}

fn Real.send(edit self, step: Step, plain: Model) {
  Step { who, action, place, line, named, walker, report, counts, focus, is_on } = step
  (client, walker_id) = (@clients[Int(who)], @user_ids[Int(walker)])
  (id, spot) = (copy @field_ids[Int(place.site)], place.spot)
  match action {
    :claim_square => client.send(Server.walking.claim_square(id, spot))
    :claim_line => {
      outcome = client.send(Server.walking.claim_line(id, line, named))
      expect outcome.got == plain.taken_by(step).map(it => it.spot)
      expect outcome.already_had == plain.already_had(step).map(it => it.spot)
    }
    :hand_over => client.send(Server.second_looks.hand_over(id, spot, walker_id))
    :give_back => client.send(Server.walking.give_back(id, spot))
    :free_square => client.send(Server.corrections.free_square(id, spot, walker_id))
    :check_off => client.send(Server.walking.check_off(id, spot, report))
    :correct => {
      change = Edit.of(plain.search_by(who, place)?.report() else report, report)
      saved = client.send(Server.corrections.correct(id, spot, change))
      expect saved == report
    }
    :set_struck_out => {
      seen = Seen.of(plain.search_by(walker, place)?.report() else report)
      client.send(Server.corrections.set_struck_out(id, spot, walker_id, seen, is_on))
    }
    :sort => {
      tiles = @clients[Int(Person.organizer)].send(Server.board.of_field(id)).tiles
      shown = tiles.first_where(it => it.spot == spot)?.entries else []
      entry = shown.first_where(it => it.walker_id == walker_id)
      seen = Seen.of(Tray { finds: entry?.report.finds else 0, sorting: entry?.sorting })
      client.send(Server.sorting.sort(id, spot, walker_id, seen, counts))
    }
    :set_left_out => client.send(Server.fields.set_left_out(id, spot, is_on))
    :set_open => client.send(Server.fields.set_open(id, is_on))
    :set_looking_for => client.send(Server.fields.set_looking_for(id, focus))
    :replace_field => {
      client.send(Server.fields.delete(id))
      @field_ids[Int(place.site)] = lay_out(client, place.site)
    }
    :let_cy_in => _ = client.send(
      Server.people.set_role(@user_ids[Int(Person.cy)], if is_on { :walker } else { :waiting })
    )
  }
}

// ## Comparing what's shown

fn Real.expect_to_show(self, plain: Model, viewer: Person, asked: Focus?) {
  (client, organizer) = (@clients[Int(viewer)], @clients[Int(Person.organizer)])
  if not plain.is_let_in(viewer) {
    expect client.send(Server.fields.list()) fails e and e.code == "waiting"
    return
  }

  summaries = client.send(Server.fields.list())
  expect summaries.size == Site.all.size
  for site in Site.all {
    (id, places) = (@field_ids[Int(site)], site.places())
    sought = plain.looking_for(site)
    focus = asked else sought
    board = client.send(Server.board.of_field(id, asked))
    expect (board.looking_for, board.focus) == (sought, focus)
    expect board.tiles.map(it => it.in_period else it.ground)
      == places.map(it => plain.ground(it, focus))
    expect board.tiles.size == places.size and board.is_open == not plain.closed.has(site)
    for index, place in places { @expect_tile(board.tiles[index], plain, viewer, place) }

    summary = summaries.first_where(it => it.id == id) else panic("a field isn't listed")
    expect summary.grounds == places.map(it => plain.ground(it, :all_finds))
      and summary.is_open == board.is_open
    expect summary.my_spots
      == places.filter(it => plain.claim_on(it)?.walker == viewer).map(it => it.spot)
    expect summary.run_out_spots
      == summary.my_spots.filter(spot => not plain.is_held(Place { site, spot }))

    expect client.send(Server.offers.list(id)).map(it => (it.spot, it.ground, it.finds_around))
      == plain.offers(viewer, site)
        .map(it => (it.spot, plain.ground(it, sought), plain.finds_around(it, sought)))
    expect organizer.send(Server.second_looks.list(id, asked)).map(it => (it.spot, it.finds_around))
      == plain.second_looks(site, focus).map(it => (it.spot, plain.finds_around(it, focus)))
  }
}

fn Real.expect_tile(self, tile: Tile, plain: Model, viewer: Person, place: Place) {
  expect (tile.spot, tile.ground) == (place.spot, plain.ground(place, :all_finds))
  expect tile.may_claim == plain.may_have(viewer, place)
  expect tile.may_claim_in_line == plain.may_have_in_line(viewer, place)

  // A claim that has run out is shown only to its walker.
  if plain.claim_on(place) is some(made) and (plain.is_held(place) or made.walker == viewer) {
    held = tile.held else panic("a claim isn't shown")
    expect @is_named(made.walker, held.walker_id, held.walker)
      and held.is_mine == (made.walker == viewer)
    expect @hour_of(held.until) == made.hour + 48 and held.has_run_out == not plain.is_held(place)
  } else {
    expect tile.held is none
  }

  searches = plain.searches.filter(it => it.place == place)
  expect tile.entries.size == searches.size
  for index, entry in tile.entries {
    made = searches[index]
    expect @is_named(made.walker, entry.walker_id, entry.walker)
      and entry.is_mine == (made.walker == viewer)
    expect (entry.report, @hour_of(entry.at), entry.is_struck_out)
      == (made.report(), made.saves[0].1, made.is_struck_out)

    expect entry.sorting.map(it => (it.counts, @hour_of(it.at))) == made.sorted
    expect entry.sorter == made.sorted.map(_ => Text(Person.organizer.shown_as))

    expect entry.corrected?.first_report
      == if made.saves.size > 1 { some(made.saves[0].0) } else { none }
    corrected = entry.corrected else continue
    asking = Server.board.earlier_reports(@field_ids[Int(place.site)], place.spot, entry.walker_id)
    earlier = @clients[Int(viewer)].send(asking).map(it => (it.report, @hour_of(it.at)))
    expect earlier + [(entry.report, @hour_of(corrected.at))] == made.saves
  }
}

fn Real.is_named(self, person: Person, id: Str, name: Str) -> Bool {
  id == @user_ids[Int(person)] and name == person.shown_as
}

// A run's calls take far less than an hour in all, so only its waits move this on. The server
// saves whole milliseconds.
fn Real.hour_of(self, moment: Moment) -> Int { (moment.ms() - @began.ms()) / 1h.ms() }
