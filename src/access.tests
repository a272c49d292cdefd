import server/access_test { Customer }
import server/scenarios { anonymous }
import server/two_worlds
import ../share/grid { spot }
import ../share/periods { Counts }
import ./helpers/accounts { invited, joined, signed_in }
import ./helpers/fieldwork { add_field, claim_it, sort_as, strike, walk }
import ./main { play }
import ./people
import ./walking

// This finds each export by itself, and fails if someone can use one that their role shouldn't. All
// of the society's walkers work on the same fields, so those are listed as shared.
test "each route is kept from those who may not use it" with scenarios {
  set_time_limit(5m)
  access_test.run(play, set_up_users, [
    :shared("/_calls/account/join"),
    :shared("/_calls/reset/*"),
    :shared("/_calls/fields/list /_calls/board/* /_calls/offers/* /_calls/walking/*"),
    :shared("/_calls/corrections/correct"),
  ])
}

// Each of these plays a scene twice, changing only a secret, and fails if any route then sends an
// outsider something different.
test "only organizers can tell what a member's email address is" with scenarios {
  set_time_limit(5m)
  two_worlds.run(play, worlds => {
    (organizer, (bo, _)) = (signed_in("organizer"), invited("bo"))
    _ = worlds.secretly_either(
      owner: organizer,
      outsiders: [bo, anonymous()],
      () => organizer.post_call(Server.people.invite("Ann", "ann@example.com", :walker)),
      () => organizer.post_call(Server.people.invite("Ann", "amy@example.com", :walker)),
    )
  })
}

test "nobody outside the society can tell that a field or a find exists" with scenarios {
  set_time_limit(5m)

  // A sign-in's cookie is random, and adding a field uses up some of the scene's random numbers.
  two_worlds.run(play, except: ["POST /_calls/account/sign_in"], worlds => {
    (organizer, newcomer) = (signed_in("organizer"), joined("mal"))
    _ = invited("bo")  // This shows two_worlds how to call reset/set_password.
    _ = worlds.secretly(owner: organizer, outsiders: [newcomer, anonymous()], () => {
      field_id = add_field(organizer)
      walk(organizer, field_id, "A1", 7, :good)
      organizer.post_call(Server.walking.claim_square(field_id, spot("B1")))
    })
  })
}

// What a role may use comes after `except`, so that a route that's added later is refused too.
const not_for_newcomers = """
  /_calls/* except /_calls/account/* /_calls/reset/* /_calls/session /_calls/sign_out
  """

const only_for_organizers = """
  /_calls/people/* /_calls/fields/* /_calls/corrections/* /_calls/second_looks/* /_calls/sorting/*
  except /_calls/fields/list /_calls/corrections/correct
  """

// This is called for each of two users, on one server.
fn set_up_users(name: Str) -> Customer {
  (walker, organizer) = (invited(name).0, signed_in("organizer"))
  (newcomer, signed_out) = (joined("new-{name}"), joined("old-{name}"))
  expect signed_out.post("/_calls/sign_out", "").status() == 204
  (leaver, leaver_id) = invited("left-{name}", :organizer)
  field_id = add_field(organizer, "{name}'s field")
  walk(walker, field_id, "A1", 2, :good)
  for is_struck_out in [true, false] { strike(organizer, field_id, "A1", name, is_struck_out) }
  sort_as(organizer, field_id, "A1", name, Counts { roman: 1 })
  claim_it(walker, field_id, "B1")
  claim_it(leaver, field_id, "C1")
  Customer {
    people: [walker],
    staff: [copy organizer],
    staff_only: [only_for_organizers],
    refused: [(signed_out, "/_calls/account/me"), (newcomer, not_for_newcomers)],
    leavers: [(leaver, organizer.new_call(Server.people.set_disabled(leaver_id, true)))],
  }
}
