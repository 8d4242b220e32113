// What becomes of someone's invitations when they're disabled or demoted.
import test_tabs { css }
import server/scenarios { TestClient, anonymous, checkpoint, kill, start, wait }
import ./account { mailed_code, signed_in }
import ./main { play }
import ./people { id_of, invited }
import ./reset
import ./roles { Role }

with scenarios

// Returns the code in their link.
fn invite(staff: TestClient, name: Str, role: Role = :salesperson) -> Text {
  since = checkpoint()
  staff.send(Server.people.invite(name, "{name}@example.com", role))
  mailed_code(name, since)
}

fn accept(code: Str) {
  anonymous().send(Server.reset.set_password(code, "a-password"))
}

fn still_invited(staff: TestClient) -> List<Text> {
  staff.send(Server.people.list()).filter(it => it.is_invited).map(it => it.name).sorted()
}

test "disabling someone withdraws their invitations, and enabling them brings none back"
    with test_tabs {
  play(() => {
    ((pat, pat_id), (mo, _)) = (invited("pat", :admin), invited("mo", :manager))
    (kits, lees, sams) = (invite(pat, "kit", :admin), invite(pat, "lee"), invite(mo, "sam"))
    accept(lees)
    kill()
    start([])

    admin = signed_in("admin")
    tab = admin.open_tab("/people")
    tab.click("Change pat@example.com")
    tab.click("Disable")
    expect tab.texts(css("td strong")) == ["Admin", "lee", "mo", "pat", "sam"]
    expect accept(kits) fails e and e.kind is :invalid

    wait(15m)  // An address gets at most one mail in ten minutes.
    since = checkpoint()
    anonymous().send(Server.reset.send_link("kit@example.com"))
    wait(1m)
    expect since.outgoing_calls("MAIL kit@example.com").is_empty()
    expect signed_in("lee").send(Server.account.my_name()) == "lee"
    accept(sams)

    admin.send(Server.people.set_disabled(pat_id, false))
    expect accept(kits) fails e and e.kind is :invalid
    accept(invite(admin, "kit"))
    expect not signed_in("kit").send(Server.account.is_manager())
  })
}

test "a demotion withdraws the invitations that they last sent or gave a role" {
  play(() => {
    ((pat, pat_id), (mo, mo_id)) = (invited("pat", :admin), invited("mo", :manager))
    admin = signed_in("admin")
    for name in ["kit", "lee", "sam"] { _ = invite(mo, name) }
    pat.send(Server.people.set_role(id_of(pat, "kit"), :manager))
    _ = invite(pat, "lee")
    if each(false, true) {
      admin.send(Server.people.set_role(mo_id, :admin))
      expect still_invited(admin) == ["kit", "lee", "sam"]
      return
    }

    admin.send(Server.people.set_role(mo_id, :salesperson))
    expect still_invited(admin) == ["kit", "lee"]
    admin.send(Server.people.set_role(pat_id, :manager))
    expect still_invited(admin).is_empty()
  })
}
