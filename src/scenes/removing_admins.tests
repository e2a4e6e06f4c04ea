// What becomes of the waiting invitations when an admin is demoted or disabled.
import tasks
import test_tabs { css }
import server/scenarios { TestClient, anonymous, wait }
import ../account { address_of, signed_in }
import ../main { play, play_without_page }
import ../people { Person, id_of, invited, send_invitation }
import ../reset
import ../roles { Role }

with scenarios, test_tabs

fn link_works(code: Str) -> Bool {
  anonymous().send(Server.reset.set_password(code, "a-password")) catch e {
    expect e.code == "bad-link"
    return false
  }

  true
}

test "removing an admin withdraws the invitations to be a host or an admin, and says which" {
  play(() => {
    (admin, (cy, _)) = (signed_in("admin"), invited("Cy", :admin))
    (eve, fay, gus) = (
      send_invitation(cy, "Eve", :admin),
      send_invitation(cy, "Fay", :player),
      send_invitation(cy, "Gus", :player),
    )
    _ = cy.send(Server.people.set_role(id_of(cy, "Fay"), :host))
    expect link_works(send_invitation(cy, "Hal", :host))
    ivy = send_invitation(admin, "Ivy", :host)

    tab = admin.open_tab("/people")
    tab.click("Change cy@example.com")
    tab.click(each("Make player", "Make host", "Disable"))
    expect not link_works(eve) and not link_works(fay) and not link_works(ivy)
    wait(1m)
    expect tab.is_visible(
      "Withdrew 3 waiting invitations to be a host or an admin: Eve (eve@example.com), Fay (fay@example.com), Ivy (ivy@example.com)."
    )

    listed = tab.texts(css(".list small")).filter(it => not it.starts_with("cy@"))
    expect listed.sorted() == [
      "admin@example.com · admin",
      "gus@example.com · player, invited",
      "hal@example.com · host",
    ]
    expect link_works(gus) and link_works(send_invitation(admin, "Ivy", :host))
    expect signed_in("Ivy").send(Server.account.me())?.is_host == true
  })
}

test "an admin who is being removed can't slip an invitation through" {
  play_without_page(() => {
    (admin, (cy, cy_id)) = (signed_in("admin"), invited("Cy", :admin))
    eve = send_invitation(cy, "Eve", :admin)
    removal = each(Server.people.set_role(cy_id, :host), Server.people.set_disabled(cy_id, true))
    replies = simulate(only: [], () => tasks.map_index(3, i => match i {
      0 => cy.post_call(Server.people.invite("Fay", address_of("Fay"), :admin))
      1 => anonymous().post_call(Server.reset.set_password(eve, "a-password"))
      else => admin.post_call(removal)
    }))

    // Eve has either joined first, or been withdrawn, and then the admin is told so.
    has_joined = replies[1].status() == 200
    expect replies[2].status() == 200 and replies[2].contains("eve@example.com") == not has_joined
    others = admin.send(Server.people.list()).filter(it => it.name is not "Admin" | "Cy")
    expect others.map(it => (it.name, it.is_invited))
      == (if has_joined { [("Eve", false)] } else { [] })
  })
}

// Cy and Di are admins who have joined, and Hal a host. The others begin as invited.
type Name = cy | di | hal | eve | fay | gus
type Act = invite(Role) | give(Role) | disable | enable | accept

// Returns the code in a new link. It's no matter if this is refused.
fn attempt(staff: TestClient, act: Act, name: Str, id: Str, code: Str) -> Text? {
  _ = match act {
    :invite(role) => return send_invitation(staff, name, role) catch _ { none }
    :give(role) => staff.post_call(Server.people.set_role(id, role))
    :disable => staff.post_call(Server.people.set_disabled(id, true))
    :enable => staff.post_call(Server.people.set_disabled(id, false))
    :accept => anonymous().post_call(Server.reset.set_password(code, "a-password"))
  }

  none
}

fn has_lost_an_admin(before: [Person], after: [Person]) -> Bool {
  before.filter(was => was.role is :admin and not was.is_invited).any(was => {
    now = after.first_where(it => it.id == was.id) else return true
    now.role != :admin or (now.is_disabled and not was.is_disabled)
  })
}

// This goes by what People lists, and so by what each step did, whichever call it was. A step's
// Bool says whether Cy takes it, or the first admin.
fn check_invitations(steps: [(Bool, Act, Name)]) {
  play_without_page(() => {
    (admin, (cy, _)) = (signed_in("admin"), invited("cy", :admin))
    _ = (invited("di", :admin), invited("hal", :host))
    var codes = Map<Text, Text>()
    for (name, role) in [("eve", Role.admin), ("fay", Role.host), ("gus", Role.player)] {
      codes[name] = send_invitation(cy, name, role)
    }

    for (is_by_cy, act, who) in steps {
      (name, before) = (who.name, admin.send(Server.people.list()))
      id = before.first_where(it => it.name == name)?.id else ""
      staff = if is_by_cy { cy } else { admin }
      if attempt(staff, act, name, id, codes.get(name) else "") is some(code) { codes[name] = code }

      after = admin.send(Server.people.list())
      is_removal = has_lost_an_admin(before, after)
      for person in before.filter(it => it.name != name) {
        if is_removal and person.is_invited and person.role != :player {
          expect not after.any(it => it.email == person.email)
          expect not link_works(codes[person.name])
        } else {
          expect after.has(person)
        }
      }
    }
  })
}

test "no invitation to be a host or an admin outlasts an admin, and nothing else goes with it" {
  set_time_limit(2m)
  role = each(Role.player, Role.host, Role.admin)
  who = each(Name.cy, Name.hal, Name.eve)
  check_invitations([
    (false, each(Act.give(role), Act.invite(role), Act.disable), who),
    (true, :invite(:admin), :fay),
    (false, :disable, :fay),
    (false, :give(role), :di),
  ])
}

test "no such invitation outlasts an admin, whatever two admins do in turn" (
  steps: [(Bool, Act, Name); 24],
) {
  set_time_limit(2m)
  check_invitations(steps)
}
