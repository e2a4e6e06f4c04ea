// Who can reach each route. These tests ask the server for its routes, so they cover one that's
// added later, and one that access.tests lists as `:shared`.
import calls { Edit }
import server/scenarios { TestClient, anonymous, served_routes }
import server/two_worlds
import ./account { joined, signed_in }
import ./games { make_moves }
import ./main { play }
import ./pairing { new_game }
import ./people { invited }
import ./reset { use_reset_links }

with scenarios

// A caller is turned away before their arguments are read, so this sends none.
fn routes_where(caller: TestClient, is_wanted: fn(Int) -> Bool) -> List<Text> {
  // This would sign the caller out, so it comes last.
  routes = served_routes().sorted_by(((_, path)) => path == "/_calls/sign_out")
  var found = List<Text>()
  for (method, path) in routes {
    if is_wanted(caller.call(method, path, "").status()) { found.push("{method} {path}") }
  }

  found.sorted()
}

const open_to_visitors: List<Text> = [
  "GET /*",
  "GET /assets/*",
  "GET /healthz",
  "POST /_calls/account/join",
  "POST /_calls/account/me",
  "POST /_calls/account/sign_in",
  "POST /_calls/live",
  "POST /_calls/reset/send_link",
  "POST /_calls/reset/set_password",
]

test "a visitor, or a player who's been disabled, can only load the page and sign in" {
  play(() => {
    (leaver, leaver_id) = invited("Ann")
    _ = signed_in("admin").send(Server.people.set_disabled(leaver_id, true))
    expect routes_where(each(anonymous(), leaver), status => status != 401) == open_to_visitors
  })
}

test "a player is refused just the routes that pair people and manage them" {
  play(() => {
    expect routes_where(joined("Ann"), status => status is 401 | 403) == [
      "POST /_calls/pairing/candidates",
      "POST /_calls/pairing/in_play",
      "POST /_calls/pairing/pair",
      "POST /_calls/people/invite",
      "POST /_calls/people/list",
      "POST /_calls/people/set_disabled",
      "POST /_calls/people/set_role",
      "POST /_calls/people/withdraw",
    ]
  })
}

// The routes that are open to a visitor could still tell them something.
test "a visitor can't tell what a player is called" {
  set_time_limit(5m)
  two_worlds.run(play, worlds => {
    (ann, bo, id) = new_game()
    make_moves(ann, bo, id, "A1 D1")
    bo.send(Server.endings.resign(id))
    _ = worlds.secretly(
      owner: ann,
      outsiders: [anonymous()],
      () => ann.post_call(Server.account.rename(Edit.of("Ann", "Annika"))),
    )
    use_reset_links([anonymous()])
    worlds.also_get(["/", "/standings", "/games/{id}"])
  })
}

test "a visitor can't tell that a game has begun, or how it went" {
  set_time_limit(5m)
  two_worlds.run(play, worlds => {
    (ann, bo, id) = new_game()
    _ = worlds.secretly(owner: ann, outsiders: [anonymous()], () => {
      make_moves(ann, bo, id, "A1 D1")
      bo.send(Server.endings.resign(id))
      ann.post_call(Server.rematches.start(id))
    })

    use_reset_links([anonymous()])
    worlds.also_get(["/", "/standings", "/games/{id}"])
  })
}
