import test_tabs { open_tab }
import server/scenarios { TestClient, anonymous, checkpoint }
import ./account { address_of, mailed_code, signed_in }
import ./main { play }
import ./people
import ./reset
import ./roles { Role }

// Returns the code in the link that they're mailed.
pub fn send_invitation(staff: TestClient, name: Str, role: Role) -> Text {
  since = checkpoint()
  staff.send(Server.people.invite(name, address_of(name), role))
  mailed_code(name, since)
}

// Returns someone whom the admin has invited, and their account's id.
pub fn invited(name: Str, role: Role = :player) -> (TestClient, Text) {
  admin = signed_in("admin")
  anonymous().send(Server.reset.set_password(send_invitation(admin, name, role), "a-password"))
  (signed_in(name), id_of(admin, name))
}

pub fn id_of(staff: TestClient, name: Str) -> Text {
  everyone = staff.send(Server.people.list())
  copy (everyone.first_where(it => it.email == address_of(name)) else panic("not listed")).id
}

test "an admin invites someone as a host, demotes them, and disables them"
    with scenarios, test_tabs {
  play(() => {
    (office, since) = (signed_in("admin").open_tab("/"), checkpoint())
    office.click("People")
    office.type("Their name", "ann")
    office.type("Their email", "ann@example.com")
    office.type("Their role", "host")
    office.click("Invite")
    anonymous().send(Server.reset.set_password(mailed_code("ann", since), "a-password"))

    ann = signed_in("ann")
    expect ann.send(Server.people.list()).size == 2
    office.click("Change ann@example.com")
    office.click("Make player")
    expect ann.send(Server.people.list()) fails e and e.kind is :forbidden
    office.click("Change ann@example.com")
    office.click("Disable")
    expect ann.send(Server.people.list()) fails e and e.kind is :signed_out
  })
}

test "a host can invite a player, withdraw that, and disable and enable one" with scenarios {
  play(() => {
    ((hal, _), (_, ann_id)) = (invited("hal", :host), invited("ann"))
    hal.send(Server.people.invite("cy", "cy@example.com", :player))
    hal.send(Server.people.withdraw(id_of(hal, "cy")))
    expect hal.send(Server.people.list()).map(it => it.name).sorted() == ["Admin", "ann", "hal"]

    signing_in = Server.account.sign_in(address_of("ann"), "a-password")
    _ = hal.send(Server.people.set_disabled(ann_id, true))
    expect anonymous().send(signing_in) fails _
    _ = hal.send(Server.people.set_disabled(ann_id, false))
    expect anonymous().send(signing_in) succeeds
  })
}

test "a host can't take over an account by inviting it, or withdraw one that's in use"
    with scenarios {
  play(() => {
    ((hal, _), (_, ann_id), admin) = (invited("hal", :host), invited("ann"), signed_in("admin"))
    admin.send(Server.people.invite("di", "di@example.com", :admin))
    everyone = admin.send(Server.people.list())
    expect hal.send(
      Server.people.invite("Eve", address_of(each("ann", "admin", "di")), :player)
    ) fails _
    expect hal.send(Server.people.withdraw(ann_id)) fails _
    expect hal.send(Server.people.withdraw(id_of(hal, "di"))) fails _
    expect admin.send(Server.people.list()) == everyone
  })
}

test "a host can't give a role, or change their equals or an admin" with scenarios {
  play(() => {
    ((ann, _), _) = (invited("ann", :host), invited("bo", :host))
    inviting = Server.people.invite("cy", "cy@example.com", :host)
    expect ann.send(inviting) fails e and e.kind is :forbidden
    for person in ann.send(Server.people.list()) {
      expect ann.send(Server.people.set_disabled(person.id, true)) fails e and e.kind is :forbidden
    }
  })
}

test "an admin can disable another, even the first, but not themselves" with scenarios {
  play(() => {
    ((ann, ann_id), first) = (invited("ann", :admin), signed_in("admin"))
    _ = ann.send(Server.people.set_disabled(id_of(ann, "admin"), true))
    expect first.send(Server.people.list()) fails e and e.kind is :signed_out
    expect ann.send(Server.people.set_disabled(ann_id, true)) fails e and e.kind is :forbidden
  })
}

test "someone who is disabled and enabled before they accept has to be invited again"
    with scenarios {
  play(() => {
    admin = signed_in("admin")
    code = send_invitation(admin, "ann", :player)
    for is_disabled in [true, false] {
      _ = admin.send(Server.people.set_disabled(id_of(admin, "ann"), is_disabled))
    }

    expect anonymous().send(Server.reset.set_password(code, "a-password")) fails e
      and e.code == "bad-link"
    expect invited("ann") succeeds
  })
}
