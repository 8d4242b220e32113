// What becomes of someone's invitations when they're disabled or demoted.
import calls
import tasks
import test_tabs { css }
import server/scenarios { TestClient, anonymous, checkpoint, kill, start, wait }
import ./account { mailed_code, signed_in }
import ./main { play }
import ./people { id_of, invited }
import ./reset
import ./roles { Role }

with scenarios

// Returns the code in their link.
fn invite(staff: TestClient, name: Str, role: Role = :salesperson) -> Text {
  since = checkpoint()
  staff.send(Server.people.invite(name, "{name}@example.com", role))
  mailed_code(name, since)
}

fn accept(code: Str) {
  anonymous().send(Server.reset.set_password(code, "a-password"))
}

fn still_invited(staff: TestClient) -> List<Text> {
  staff.send(Server.people.list()).filter(it => it.is_invited).map(it => it.name).sorted()
}

test "disabling someone withdraws their invitations, and enabling them brings none back"
    with test_tabs {
  play(() => {
    ((pat, pat_id), (mo, _)) = (invited("pat", :admin), invited("mo", :manager))
    (kits, lees, sams) = (invite(pat, "kit", :admin), invite(pat, "lee"), invite(mo, "sam"))
    accept(lees)
    kill()
    start([])

    admin = signed_in("admin")
    tab = admin.open_tab("/people")
    tab.click("Change pat@example.com")
    tab.click("Disable")
    expect tab.texts(css("td strong")) == ["Admin", "lee", "mo", "pat", "sam"]
    expect accept(kits) fails e and e.kind is :invalid

    wait(15m)  // An address gets at most one mail in ten minutes.
    since = checkpoint()
    anonymous().send(Server.reset.send_link("kit@example.com"))
    wait(1m)
    expect since.outgoing_calls("MAIL kit@example.com").is_empty()
    expect signed_in("lee").send(Server.account.my_name()) == "lee"
    accept(sams)

    admin.send(Server.people.set_disabled(pat_id, false))
    expect accept(kits) fails e and e.kind is :invalid
    accept(invite(admin, "kit"))
    expect not signed_in("kit").send(Server.account.is_manager())
  })
}

test "a demotion withdraws the invitations that they last sent or gave a role" {
  play(() => {
    ((pat, pat_id), (mo, mo_id)) = (invited("pat", :admin), invited("mo", :manager))
    admin = signed_in("admin")
    for name in ["kit", "lee", "sam"] { _ = invite(mo, name) }
    pat.send(Server.people.set_role(id_of(pat, "kit"), :manager))
    _ = invite(pat, "lee")
    if each(false, true) {
      admin.send(Server.people.set_role(mo_id, :admin))
      expect still_invited(admin) == ["kit", "lee", "sam"]
      return
    }

    admin.send(Server.people.set_role(mo_id, :salesperson))
    expect still_invited(admin) == ["kit", "lee"]
    admin.send(Server.people.set_role(pat_id, :manager))
    expect still_invited(admin).is_empty()
  })
}

test "an invitation doesn't change hands unless its role really changes" {
  play(() => {
    ((mo, mo_id), admin) = (invited("mo", :manager), signed_in("admin"))
    _ = invite(mo, "kit")
    kit_id = id_of(admin, "kit")
    admin.send(Server.people.set_role(kit_id, :salesperson))
    admin.send(Server.people.set_disabled(kit_id, each(false, true)))
    admin.send(Server.people.set_disabled(mo_id, true))
    expect admin.send(Server.people.list()).map(it => it.name) == ["Admin", "mo"]
  })
}

// ## Against a plain model

type Colleague = admin | pat | mo
type Guest = kit | lee

type Step =
  | invite(by: Colleague, guest: Guest, role: Role)
  | give_role(by: Colleague, guest: Guest, role: Role)
  | withdraw(by: Colleague, guest: Guest)
  | accept(Guest)
  | set_role(colleague: Colleague, role: Role)
  | disable_and_enable(Colleague)
  | restart

data Sent { owner: Colleague, role: Role, code: Text }

// `links` has every code that was ever mailed.
data Model {
  roles: Map<Colleague, Role>,
  open: Map<Guest, Sent> = Map(),
  joined: List<Text> = [],
  links: List<Text> = [],
}

// Fails if the server refuses the step, and then leaves the model alone.
fn Model.perform(edit self, step: Step) {
  admin = signed_in("admin")
  match step {
    :invite(by, guest, role) => {
      code = invite(signed_in(by.name), guest.name, role)
      @open[guest] = Sent { owner: by, role, code }
      @links.push(code)
    }
    :give_role(by, guest, role) => if edit @open.get(guest) is some(sent) {
      signed_in(by.name).send(Server.people.set_role(id_of(admin, guest.name), role))
      if role != sent.role { (sent.owner, sent.role) = (by, role) }
    }
    :withdraw(by, guest) => if @open.has(guest) {
      signed_in(by.name).send(Server.people.withdraw(id_of(admin, guest.name)))
      _ = @open.swap_remove(guest)
    }
    :accept(guest) => if @open.swap_remove(guest) is some(sent) {
      expect not is_refused(() => accept(sent.code))
      @joined.push(guest.name)
    }
    :set_role(colleague, role) => if colleague is not :admin {
      setting = Server.people.set_role(id_of(admin, colleague.name), role)
      expect not is_refused(() => admin.send(setting))
      if Int(role) < Int(@roles[colleague]) { @open.retain((_, it) => it.owner != colleague) }
      @roles[colleague] = role
    }
    :disable_and_enable(colleague) => if colleague is not :admin {
      id = id_of(admin, colleague.name)
      for is_disabled in [true, false] {
        expect not is_refused(() => admin.send(Server.people.set_disabled(id, is_disabled)))
      }

      @open.retain((_, it) => it.owner != colleague)
    }
    :restart => {
      kill()
      start([])
    }
  }
}

fn is_refused(call: fn() fails calls.CallError) -> Bool {
  call() catch _ { return true }
  false
}

test "an invitation stands until whoever it belongs to is disabled or demoted" (steps: [Step; 16]) {
  set_time_limit(5m)
  play(() => {
    _ = (invited("pat", :admin), invited("mo", :manager))
    var model = Model {
      roles: Map.of(Colleague.all, it => (it, if it is :mo { Role.manager } else { :admin })),
    }

    for step in [Step.invite(:pat, :kit, :admin), :invite(:mo, :lee, :salesperson)][..] + steps {
      _ = model.perform(step) catch refusal { expect refusal.kind is :forbidden | :invalid }
      admin = signed_in("admin")
      expect still_invited(admin) == model.open.keys().map(it => Text(it.name)).sorted()
      expect admin.send(Server.people.list()).size == 3 + model.open.size + model.joined.size
    }

    for code in model.links {
      expect is_refused(() => accept(code)) != model.open.any((_, it) => it.code == code)
    }
  })
}

test "no invitation gets past its sender being disabled or demoted at the same moment" {
  set_time_limit(5m)
  play(() => {
    ((pat, pat_id), admin) = (invited("pat", :admin), signed_in("admin"))
    is_disabled = each(false, true)
    simulate(only: [], () => {
      replies = tasks.map_index(3, i => match (i, is_disabled) {
        (1, true) => admin.post_call(Server.people.set_disabled(pat_id, true))
        (1, false) => admin.post_call(Server.people.set_role(pat_id, :manager))
        else => pat.post_call(Server.people.invite("kit", "kit{i}@example.com", :admin))
      })

      expect replies[1].status() == 200 and still_invited(admin).is_empty()
    })
  })
}
