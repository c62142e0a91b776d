import test_tabs { css, open_tab }
import server/scenarios { anonymous, checkpoint, wait }
import ./main { play }
import ./people
import ./helpers/accounts { invited, sign_in_by_form, signed_in }

test "signing in takes the right password, which its owner can change" with scenarios, test_tabs {
  play(() => {
    (_, tab) = (invited("ann"), open_tab("/"))
    sign_in_by_form(tab, "ann", "a-wrong-one")
    expect tab.is_visible("Those details don't match an account.")
    sign_in_by_form(tab, "ann", "a-password")
    tab.visit("/account")
    tab.type("Current password", "a-password")
    tab.type("New password", "another-password")
    tab.click("Change password")
    expect tab.is_visible("Your password has been changed.")
  })
}

test "a person changes their own name" with scenarios, test_tabs {
  play(() => {
    tab = signed_in("owner").open_tab("/account")
    tab.type("Name", "Olga Berg")
    tab.click("Save name")
    expect tab.has_text(css(".shell > header"), "Olga Berg")
  })
}

test "a visitor is told to ask for an invitation, and can't join by calling the server"
    with scenarios, test_tabs {
  play(() => {
    tab = open_tab("/")
    expect tab.is_visible("New here? Ask the shop's owner to invite you.")
    expect tab.texts(css("button, a")) == ["Sign in", "Forgot your password?"]

    since = checkpoint()
    for code in [none, some(Text("123456"))] {
      expect anonymous()
          .send(Server.account.join("ann", "ann@example.com", "a-password", code)) fails e
        and e.kind is :forbidden
        and e.message == "You need an invitation to join."
    }

    // `Server` would follow a change to the names of the call's fields, and another caller
    // wouldn't.
    fields = `{"name": "ann", "email": "ann@example.com", "password": "a-password", "code": "1"}`
    expect anonymous()
      .post("/_calls/account/join", fields)
      .contains("You need an invitation to join.")

    wait(1m)
    expect since.outgoing_calls("MAIL").is_empty()
    expect signed_in("owner").send(Server.people.list()).map(it => it.name) == ["Owner"]
    expect anonymous().send(Server.account.sign_in("ann@example.com", "a-password")) fails _
  })
}
