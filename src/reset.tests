import test_tabs { open_tab }
import server/scenarios { TestClient, anonymous, checkpoint }
import ./account { address_of, joined, mailed_code, sign_in_by_form }
import ./main { play }

// two_worlds can't make up a mailed code, so this has each of its outsiders send a real one.
pub fn use_reset_links(outsiders: [TestClient]) {
  for number, outsider in outsiders {
    name = "forgetful{number}"
    (_, since) = (joined(name), checkpoint())
    outsider.send(Server.reset.send_link(address_of(name)))
    outsider.send(Server.reset.set_password(mailed_code(name, since), "another-password"))
  }
}

test "a mailed link replaces a forgotten password, and works once" with scenarios, test_tabs {
  play(() => {
    (old_session, tab, since) = (joined("ann"), open_tab("/"), checkpoint())
    tab.click("Forgot your password?")
    tab.type("Email", "ann@example.com")
    tab.click("Send a link")
    code = mailed_code("ann", since)

    tab.visit("/reset#{code}")
    tab.type("Password", "another-password")
    tab.click("Set password")
    tab.click("Sign in with it")
    sign_in_by_form(tab, "ann", "another-password")
    expect tab.is_visible("Your games")
    expect old_session.send(Server.account.is_admin()) fails e and e.kind is :signed_out
    expect anonymous().send(Server.reset.set_password(code, "a-third-password")) fails _
  })
}
