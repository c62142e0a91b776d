// What becomes of an owner's invitations when they stop being one.
import test_tabs { css }
import server/scenarios { TestClient, anonymous, checkpoint, kill, start, wait }
import ./account
import ./main { play, restart_with }
import ./people
import ./reset
import ./roles { Role }
import ./helpers/accounts { id_of, invite, invited_with_id, signed_in }
import ./helpers/racing { race }

// Returns whether the link let them choose a password.
fn accept(code: Str) -> Bool {
  anonymous().send(Server.reset.set_password(code, "a-password")) catch e {
    expect e.code == "bad-link"
    return false
  }

  true
}

fn names(owner: TestClient) -> List<Text> { owner.send(Server.people.list()).map(it => it.name) }

test "a disabled owner's invitations end, and enabling them revives none"
    with scenarios, test_tabs {
  play(() => {
    (a, (b, b_id)) = (signed_in("owner"), invited_with_id("b", :owner))
    (to_x, to_y, to_z) = (invite(b, "x"), invite(b, "y", :estimator), invite(a, "z"))
    expect accept(to_y)
    office = a.open_tab("/people")
    office.click("Change b@example.com")
    office.click("Disable")
    expect not accept(to_x)
    expect office.texts(css("tbody tr > :first-child")) == ["b", "Owner", "y", "z"]

    wait(15m)  // No address is mailed twice in ten minutes.
    since = checkpoint()
    anonymous().send(Server.reset.send_link("x@example.com"))
    wait(1m)
    expect since.outgoing_calls("MAIL").is_empty()
    expect signed_in("y").send(Server.account.me()).name == "y" and accept(to_z)

    a.send(Server.people.set_disabled(b_id, false))
    expect not accept(to_x)
    expect accept(invite(a, "x")) and signed_in("x").send(Server.account.me()).is_owner
  })
}

test "an invitation belongs to whoever sent it last, even after a restart" with scenarios {
  play(() => {
    (a, (b, b_id)) = (signed_in("owner"), invited_with_id("b", :owner))
    (to_x, _) = (invite(b, "x"), invite(b, "y"))
    to_y = invite(a, "y")
    kill()
    start([])
    a.send(Server.people.set_role(b_id, :estimator))
    expect not accept(to_x) and accept(to_y)
    expect names(a) == ["Owner", "b", "y"]
  })
}

test "an invitation that's sent as its sender is stopped doesn't outlast them" with scenarios {
  play(() => {
    (a, (b, b_id)) = (signed_in("owner"), invited_with_id("b", :owner))
    stopping =
      each(Server.people.set_disabled(b_id, true), Server.people.set_role(b_id, :estimator))
    (is_stopped, _) = race(a, stopping, b, Server.people.invite("x", "x@example.com", :owner))
    expect is_stopped and names(a) == ["Owner", "b"]
  })
}

test "someone who accepts as their sender is disabled is either in or gone" with scenarios {
  play(() => {
    (a, (b, b_id)) = (signed_in("owner"), invited_with_id("b", :owner))
    accepting = Server.reset.set_password(invite(b, "x"), "a-password")
    (is_disabled, is_in) = race(a, Server.people.set_disabled(b_id, true), anonymous(), accepting)
    expect is_disabled and names(a).has("x") == is_in
    expect anonymous().post_call(Server.account.sign_in("x@example.com", "a-password")).status()
      == (if is_in { 200 } else { 400 })
  })
}

test "an invitation with no recorded sender ends when any owner is next stopped" with scenarios {
  play(() => {
    (a, (_, b_id), (_, c_id)) =
      (signed_in("owner"), invited_with_id("b", :owner), invited_with_id("c"))
    (to_x, to_y, _) = (invite(a, "x"), invite(a, "y"), invite(a, "z"))
    restart_with(:no_senders, b_id)
    to_z = invite(a, "z")
    a.send(Server.people.set_role(c_id, :estimator))
    a.send(Server.people.set_disabled(c_id, true))
    a.send(Server.people.set_role(b_id, :owner))
    a.send(Server.people.set_disabled(b_id, false))
    expect accept(to_y) and names(a) == ["Owner", "b", "c", "x", "y", "z"]

    a.send(each(Server.people.set_disabled(b_id, true), Server.people.set_role(b_id, :estimator)))
    expect not accept(to_x) and accept(to_z)
    expect names(a) == ["Owner", "b", "c", "y", "z"]
  })
}

// A plain model of who gets in, written from the rules in NOTES.md. The shop starts with two
// owners.
type Who = owner | b | x | y

type Step =
  | invite(by: Who, Who, Role)
  | accept(Who)
  | set_role(by: Who, Who, Role)
  | set_disabled(by: Who, Who, Bool)
  | restart

type Steps = List<Step> where it.size <= 16

// `link` is the one that should work, if any.
data Account { role: Role, is_disabled: Bool = false, invited_by: Who? = none, link: Text? = none }

data Model { accounts: Map<Who, Account>, links_sent: List<(Who, Text)> = [] }

fn Model.is_in_charge(self, who: Who) -> Bool {
  @accounts.get(who) == some(Account { role: :owner })
}

// If the one who was drawn can't do this, another owner does, so that few steps are wasted.
fn Model.acting_on(self, who: Who, drawn: Who) -> Who? {
  Who.all.filter(it => it != who and @is_in_charge(it)).min_by(it => it != drawn)
}

fn Model.take_step(edit self, step: Step) {
  match step {
    :invite(drawn, who, role) => {
      by = @acting_on(who, drawn) else return
      if @accounts.get(who) is some(it) and (it.invited_by is none or it.is_disabled) { return }
      link = invite(signed_in(by.name), who.name, role)
      @accounts[who] = Account { role, invited_by: by, link }
      @links_sent.push((who, link))
    }
    :accept(who) => for (_, link) in @links_sent.filter(sent => sent.0 == who) {
      expect accept(link) == (@accounts.get(who)?.link == link)
      if @accounts.get(who)?.link == link { @accounts[who] = Account { role: @accounts[who].role } }
    }
    :set_role(drawn, who, role) => {
      (some(by), true) = (@acting_on(who, drawn), @accounts.has(who)) else return
      client = signed_in(by.name)
      client.send(Server.people.set_role(id_of(client, who.name), role))
      @accounts[who].role = role
    }
    :set_disabled(drawn, who, is_disabled) => {
      (some(by), true) = (@acting_on(who, drawn), @accounts.has(who)) else return
      client = signed_in(by.name)
      client.send(Server.people.set_disabled(id_of(client, who.name), is_disabled))
      @accounts[who].is_disabled = is_disabled
      if is_disabled { @accounts[who].link = none }
    }
    :restart => {
      kill()
      start([])
    }
  }
}

test "an invitation works just as long as its sender stays an owner" (steps: Steps) with scenarios {
  set_time_limit(2m)
  play(() => {
    _ = invited_with_id("b", :owner)
    var model = Model { accounts: Map.of([Who.owner, :b], it => (it, Account { role: :owner })) }
    opening: List<Step> = [:invite(:b, :x, :owner), :invite(:owner, :y, :estimator)]
    for step in opening + steps + Who.all.map(who => Step.accept(who)) {
      model.take_step(step)
      in_charge = Who.all.filter(who => model.is_in_charge(who))
      model.accounts.retain((_, it) => it.invited_by is not some(by) or in_charge.has(by))

      listed = signed_in(in_charge[0].name).send(Server.people.list())
      expect listed.map(it => (it.email, it.role.name, it.is_invited, it.is_disabled)).sorted()
        == model.accounts
          .map((who, it) => {
            ("{who.name}@example.com", it.role.name, it.invited_by is not none, it.is_disabled)
          })
          .sorted()
    }
  })
}
