// What becomes of the waiting invitations when an admin is demoted or disabled.
import test_tabs { css }
import server/scenarios { TestClient, anonymous, checkpoint }
import ../account { address_of, mailed_code, signed_in }
import ../main { play }
import ../people { id_of, invited }
import ../reset
import ../roles { Role }

with scenarios, test_tabs

// Returns the code in their link.
fn invite(staff: TestClient, name: Str, role: Role) -> Text {
  since = checkpoint()
  staff.send(Server.people.invite(name, address_of(name), role))
  mailed_code(name, since)
}

fn link_works(code: Str) -> Bool {
  anonymous().send(Server.reset.set_password(code, "a-password")) catch e {
    expect e.kind is :forbidden
    return false
  }

  true
}

test "removing an admin withdraws the invitations to be a host or an admin, and says which" {
  play(() => {
    (admin, (cy, _)) = (signed_in("admin"), invited("Cy", :admin))
    (eve, fay, gus) =
      (invite(cy, "Eve", :admin), invite(cy, "Fay", :player), invite(cy, "Gus", :player))
    cy.send(Server.people.set_role(id_of(cy, "Fay"), :host))
    expect link_works(invite(cy, "Hal", :host))
    ivy = invite(admin, "Ivy", :host)

    tab = admin.open_tab("/people")
    tab.click("Change cy@example.com")
    tab.click(each("Make player", "Make host", "Disable"))
    expect not link_works(eve) and not link_works(fay) and not link_works(ivy)
    expect tab.is_visible(
      "Withdrew 3 waiting invitations to be a host or an admin: Eve (eve@example.com), Fay (fay@example.com), Ivy (ivy@example.com)."
    )

    listed = tab.texts(css(".list small")).filter(it => not it.starts_with("cy@"))
    expect listed.sorted() == [
      "admin@example.com · admin",
      "gus@example.com · player, invited",
      "hal@example.com · host",
    ]
    expect link_works(gus) and link_works(invite(admin, "Ivy", :host))
    expect signed_in("Ivy").send(Server.account.me())?.is_host == true
  })
}
