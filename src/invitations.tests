// What becomes of an owner's invitations when they stop being one.
import test_tabs { css }
import server/scenarios { TestClient, anonymous, checkpoint, kill, start, wait }
import ./account { mailed_code, signed_in }
import ./main { play }
import ./people { id_of, invited }
import ./reset
import ./roles { Role }

// Returns the code in the link that they're mailed.
fn invite(sender: TestClient, name: Str, role: Role = :owner) -> Text {
  since = checkpoint()
  sender.send(Server.people.invite(name, "{name}@example.com", role))
  mailed_code(name, since)
}

// Returns whether the link let them choose a password.
fn accept(code: Str) -> Bool {
  anonymous().send(Server.reset.set_password(code, "a-password")) catch e {
    expect e.code == "bad-link"
    return false
  }

  true
}

fn names(owner: TestClient) -> List<Text> { owner.send(Server.people.list()).map(it => it.name) }

test "a disabled owner's invitations end, and enabling them revives none"
    with scenarios, test_tabs {
  play(() => {
    (a, (b, b_id)) = (signed_in("owner"), invited("b", :owner))
    (to_x, to_y, to_z) = (invite(b, "x"), invite(b, "y", :estimator), invite(a, "z"))
    expect accept(to_y)
    office = a.open_tab("/people")
    office.click("Change b@example.com")
    office.click("Disable")
    expect not accept(to_x)
    expect office.texts(css("tbody tr > :first-child")) == ["b", "Owner", "y", "z"]

    wait(15m)  // No address is mailed twice in ten minutes.
    since = checkpoint()
    anonymous().send(Server.reset.send_link("x@example.com"))
    wait(1m)
    expect since.outgoing_calls("MAIL").is_empty()
    expect signed_in("y").send(Server.account.me()).name == "y" and accept(to_z)

    a.send(Server.people.set_disabled(b_id, false))
    expect not accept(to_x)
    expect accept(invite(a, "x")) and signed_in("x").send(Server.account.me()).is_owner
  })
}

test "an invitation belongs to whoever sent it last, even after a restart" with scenarios {
  play(() => {
    (a, (b, b_id)) = (signed_in("owner"), invited("b", :owner))
    (to_x, _) = (invite(b, "x"), invite(b, "y"))
    to_y = invite(a, "y")
    kill()
    start([])
    a.send(Server.people.set_role(b_id, :estimator))
    expect not accept(to_x) and accept(to_y)
    expect names(a) == ["Owner", "b", "y"]
  })
}
