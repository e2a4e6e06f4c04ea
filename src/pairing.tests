import tasks
import server/scenarios { TestClient }
import ./account { joined, signed_in }
import ./main { play, play_without_page }
import ./people { id_of, invited }

// Has the admin pair two people who have joined, and returns their game's id.
pub fn paired(west: Str, east: Str) -> Text {
  host = signed_in("admin")
  host.send(Server.pairing.pair(id_of(host, west), id_of(host, east)))
}

// Ann is Westmark and Bo is Eastmere, in a game that has just begun.
pub fn new_game() -> (TestClient, TestClient, Text) {
  (joined("Ann"), joined("Bo"), paired("Ann", "Bo"))
}

test "a host can pair two people, and a player can't" with scenarios {
  play(() => {
    ((ann, ann_id), (host, host_id)) = (invited("Ann"), invited("Hal", :host))
    expect ann.send(Server.pairing.pair(ann_id, host_id)) fails e and e.kind is :forbidden
    _ = host.send(Server.pairing.pair(ann_id, host_id))
  })
}

test "nobody is paired with themselves, or with someone who can't sign in" with scenarios {
  play(() => {
    ((_, ann), (_, bo), host) = (invited("Ann"), invited("Bo"), signed_in("admin"))
    _ = host.send(Server.people.set_disabled(bo, true))
    host.send(Server.people.invite("Cy", "cy@example.com", :player))
    for (other, reason) in [
      (copy ann, "Choose two different people."),
      (bo, "Bo's account has been disabled."),
      (id_of(host, "Cy"), "Cy hasn't accepted their invitation yet."),
      (Text("nobody"), "Choose two people from the list."),
    ] {
      expect host.send(Server.pairing.pair(ann, other)) fails e and e.message == reason
      expect host.send(Server.pairing.pair(other, ann)) fails e and e.message == reason
    }
  })
}

test "two people have one game going at a time, whichever bank each is on" with scenarios {
  play(() => {
    (_, _) = (new_game(), joined("Cy"))
    expect paired("Bo", "Ann") fails e and e.message == "Bo and Ann already have a game going."
    _ = paired("Ann", "Cy")
  })
}

test "when two hosts pair the same people at once, one game begins" with scenarios {
  play_without_page(() => {
    // They pair each other, since each account that's made leaves time for fewer orders.
    (admin, (hal, hal_id)) = (signed_in("admin"), invited("Hal", :host))
    admin_id = id_of(admin, "admin")
    hosts = [admin, hal]
    pairings = [Server.pairing.pair(admin_id, hal_id), Server.pairing.pair(hal_id, admin_id)]
    simulate(only: [], () => {
      replies = tasks.map_index(2, i => hosts[i].post_call(pairings[i]))
      expect replies.count(reply => reply.status() == 200) == 1
    })
  })
}
