import server/access_test { Customer }
import server/request_search
import server/scenarios { anonymous, move_clock }
import server/two_worlds
import ./account { address_of, joined, signed_in }
import ./games { make_moves }
import ./main { play }
import ./pairing { paired }
import ./people { id_of, invited }
import ./email_switch
import ./endings { calling_off, claiming }
import ./rematches
import ./notes

// This fails if a user can see or change what's another's, or use what's only for staff. It finds
// each export by itself. What the app is meant to share is listed here.
test "each route keeps users apart" with scenarios {
  set_time_limit(5m)
  access_test.run(play, set_up_users, [
    :shared("/_calls/account/join"),
    :shared("/_calls/reset/*"),
    :shared("/_calls/games/one"),
    :shared("/_calls/games/may_call_off"),
    :shared("/_calls/games/time_limit"),
    :shared("/_calls/lobby/list"),
    :shared("/_calls/rematches/of"),
    :shared("/_calls/standings/list"),
  ])
}

// The proofs are about calls that return, so this looks for one that panics.
test "no request breaks a rule or panics" (seed: request_search.Seed) with scenarios {
  set_time_limit(5m)
  request_search.run(play, seed, set_up_players, requests: 300)
}

// Two players and an admin, who between them send each kind of change once.
fn set_up_players(name: Str) -> Customer {
  (user, (rival, rival_id), admin) = (joined(name), invited("rival-{name}"), signed_in("admin"))
  _ = admin.send(Server.people.set_role(rival_id, :host))
  admin.send(Server.people.invite("new-{name}", address_of("new-{name}"), :player))
  admin.send(Server.people.withdraw(id_of(admin, "new-{name}")))
  user.send(calling_off(paired(name, "rival-{name}"), 0))
  resigned = paired("rival-{name}", name)
  make_moves(rival, user, resigned, "A1 D1")
  user.send(Server.endings.resign(resigned))
  id = user.send(Server.rematches.start(resigned))
  make_moves(user, rival, id, "A1 3<")
  move_clock(168h)
  rival.send(claiming(id, 2))
  make_moves(rival, user, user.send(Server.rematches.start(id)), "A1 3<")
  user.send(Server.notes.send(id, "A note from {name}"))
  user.send(Server.email_switch.set(false))

  // A link lasts a week at most, so this one is mailed after the clock has moved.
  admin.send(Server.people.invite("later-{name}", address_of("later-{name}"), :player))
  Customer { people: [admin, user, rival] }
}

// The access test lets a `:shared` route send anything. This one plays a scene twice, changing only
// a secret, and fails if any route then sends an outsider something different.
test "only a host can tell what a player's email address is" with scenarios {
  set_time_limit(5m)
  two_worlds.run(play, worlds => {
    (admin, (bo, bo_id), (_, cy_id)) = (signed_in("admin"), invited("bo"), invited("cy"))
    outsiders = [bo, anonymous()]
    _ = worlds.secretly_either(
      owner: admin,
      outsiders: outsiders,
      () => admin.post_call(Server.people.invite("Ann", "ann@example.com", :player)),
      () => admin.post_call(Server.people.invite("Ann", "amy@example.com", :player)),
    )

    // two_worlds can't make up two people's ids.
    for outsider in outsiders { _ = outsider.post_call(Server.pairing.pair(bo_id, cy_id)) }
    _ = admin.send(Server.pairing.pair(bo_id, cy_id))
  })
}

// List what a lower role may use after `except`, so that a route that's added later is refused too.
const only_for_admins = """
  /_calls/people/* except /_calls/people/list /_calls/people/invite /_calls/people/withdraw
  /_calls/people/set_disabled
  """

// This is called for each of two users, on one server. It sends the calls that the test can't
// make work by itself.
fn set_up_users(name: Str) -> Customer {
  (user, signed_out, admin) = (joined(name), joined("old-{name}"), signed_in("admin"))
  expect signed_out.post("/_calls/sign_out", "").status() == 204
  ((clerk, _), (leaver, leaver_id)) =
    (invited("clerk-{name}", :host), invited("left-{name}", :host))
  rival = joined("rival-{name}")
  leaver.send(Server.notes.send(paired("left-{name}", name), "A note from left-{name}"))
  user.send(calling_off(paired(name, "rival-{name}"), 0))
  resigned = paired("rival-{name}", name)
  make_moves(rival, user, resigned, "A1 D1")
  user.send(Server.endings.resign(resigned))
  stalled = user.send(Server.rematches.start(resigned))
  make_moves(user, rival, stalled, "A1 D1 A2")
  move_clock(168h)
  user.send(claiming(stalled, 3))
  make_moves(rival, user, user.send(Server.rematches.start(stalled)), "A1 D1 A2")

  // A pairing only works once, so it comes after everyone who has to try it first.
  _ = paired(name, "old-{name}")
  Customer {
    people: [user, rival],
    staff: [copy admin, copy clerk],  // They may see every user's data.
    staff_only: ["/_calls/people/*", "/_calls/pairing/*"],
    refused: [(signed_out, "/_calls/account/is_admin"), (clerk, only_for_admins)],
    leavers: [(leaver, admin.new_call(Server.people.set_disabled(leaver_id, true)))],
  }
}
