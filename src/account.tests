import test_tabs { css, open_tab }
import server/scenarios { anonymous, checkpoint, wait }
import ./helpers/accounts { mailed_code, member, sign_in_by_form, signed_in }
import ./main { play }
import ./people
import ./reset

test "signing in takes the right password, which its owner can change" with scenarios, test_tabs {
  play(() => {
    (_, tab) = (member("ann"), open_tab("/account"))
    sign_in_by_form(tab, "ann", "a-wrong-one")
    expect tab.is_visible("Those details don't match an account.")
    sign_in_by_form(tab, "ann", "a-password")
    tab.visit("/account")
    tab.type("Current password", "a-password")
    tab.type("New password", "another-password")
    tab.click("Change password")
    expect tab.is_visible("Your password has been changed.")
  })
}

test "a call to join is refused, sends no mail and adds no account" with scenarios {
  play(() => {
    (admin, since) = (signed_in("admin"), checkpoint())
    joining = Server.account.join("bo", "bo@example.com", "a-password", each(none, some("a-code")))
    expect anonymous().send(joining) fails e
      and e.kind is :forbidden
      and e.message == "You need an invitation to join."

    // Nor is resetting a password a way in.
    anonymous().send(Server.reset.send_link("bo@example.com"))
    wait(1m)
    expect since.outgoing_calls("MAIL").is_empty()
    expect admin.send(Server.people.list()).map(it => it.email) == ["admin@example.com"]
    expect anonymous().send(Server.account.sign_in("bo@example.com", "a-password")) fails _
  })
}

test "a visitor is told to ask an admin, and signs in once they're invited"
    with scenarios, test_tabs {
  play(() => {
    (tab, since) = (open_tab("/proposals"), checkpoint())
    expect tab.is_visible("The register is by invitation only. To get an account, ask an admin.")
    expect tab.texts(css("main :is(a, button)")) == ["Sign in", "Forgot your password?"]

    signed_in("admin").send(Server.people.invite("Bo", "bo@example.com", :member))
    tab.visit("/reset#{mailed_code("bo", since)}")
    tab.type("Password", "a-password")
    tab.click("Set password")
    tab.click("Sign in with it")
    sign_in_by_form(tab, "bo", "a-password")
    expect tab.texts(css("h1")) == ["Proposals"] and tab.is_visible("Sign out")
  })
}
