import tasks
import server/scenarios
import ../share/limits { Verdict, judge }
import ../share/pricing { figures_of }
import ./account { joined, signed_in }
import ./desk { Desk, open_desk, room }
import ./drafting
import ./main { play }

with scenarios

fn verdict(desk: Desk, id: Str) -> Verdict {
  details = desk.read(id)
  judge(figures_of(details.offer), details.limits, not details.behind.is_empty())
}

test "limits last through revisions, even ones that cross them" {
  play(() => {
    desk = open_desk()
    id = desk.begin(desk.deal(discount: 10))
    desk.grant(id, room)
    signature = desk.read(id).signature
    desk.revise(id, desk.deal(discount: 21))
    expect verdict(desk, id) is :over_ceiling
    desk.revise(id, desk.deal(quantity: 14))
    expect verdict(desk, id) is :under_minimum
    desk.revise(id, desk.deal(discount: 20))
    expect verdict(desk, id) is :ready and desk.read(id).signature == signature
  })
}

test "asking allows nothing, and declining takes nothing away" {
  play(() => {
    desk = open_desk()
    id = desk.begin(desk.deal(discount: 22))
    desk.grant(id, room)
    desk.ask(id, Limits { ceiling: 50, minimum: 0 }, note: "Please?")
    expect verdict(desk, id) is :over_ceiling
    desk.decline(id, note: "No.")
    expect desk.read(id).signature?.limits == room and desk.read(id).request is none
  })
}

test "a request stays open while its quote is revised" {
  play(() => {
    desk = open_desk()
    id = desk.begin(desk.deal(discount: 10))
    desk.ask(id, room)
    desk.revise(id, desk.deal(discount: 12))
    expect desk.read(id).request?.limits == room
  })
}

test "a salesperson can't set the limits of any quote" {
  play(() => {
    (desk, bo) = (open_desk(), joined("bo"))
    id = desk.begin(desk.deal(discount: 10))
    desk.ask(id, room)
    seen = Seen.of(desk.read(id).review)
    for deciding in [
      Server.approvals.grant(seen, room, none, ""),
      Server.approvals.decline(seen, ""),
    ] {
      expect desk.ann.send(deciding) fails e and e.message == "Only a manager can set limits."
      expect bo.send(deciding) fails e and e.message == "Only a manager can set limits."
    }
  })
}

test "a manager's own quote needs another manager" {
  play(() => {
    (desk, admin) = (open_desk(), signed_in("admin"))
    id = admin.send(Server.drafting.create(desk.deal(discount: 10)))
    granting = Server.approvals.grant(Seen.of(desk.read(id).review), room, none, "")
    expect admin.send(granting) fails e
      and e.message.contains("Nobody sets the limits of their own")
    desk.mo.send(granting)
  })
}

test "limits can't be carried to another customer" {
  play(() => {
    desk = open_desk()
    id = desk.begin(desk.deal(customer: "Acne"))
    before_renaming = Seen.of(desk.read(id).review)
    desk.revise(id, desk.deal(customer: "Acme"))
    expect desk.mo.send(Server.approvals.grant(before_renaming, room, none, "")) fails e
      and e.code == "changed_elsewhere"
    desk.grant(id, room)
    expect desk.revise(id, desk.deal(customer: "Globex")) fails e
      and e.message.contains("granted for Acme")
  })
}

test "of two managers who answer at once, one is told that the other has" {
  play(() => {
    desk = open_desk()
    managers = [copy desk.mo, signed_in("admin")]
    id = desk.begin(desk.deal(discount: 10))
    seen = Seen.of(desk.read(id).review)
    answers = [room, Limits { ceiling: 5, minimum: 0 }]
    simulate(only: [], () => {
      replies = tasks.map_index(
        2,
        i => managers[i].post_call(Server.approvals.grant(seen, answers[i], none, "")),
      )
      expect replies.count(reply => reply.status() == 200) == 1
      winner = replies.find_where(reply => reply.status() == 200) else never
      expect desk.read(id).signature?.limits == answers[winner]
    })
  })
}

test "a grant that arrives late doesn't undo a newer tightening" {
  play(() => {
    (desk, wide) = (open_desk(), Limits { ceiling: 90, minimum: 0 })
    id = desk.begin(desk.deal())
    desk.grant(id, room)
    late = Server.approvals.grant(Seen.of(desk.read(id).review), wide, none, "")
    desk.grant(id, wide)
    desk.grant(id, room)
    expect desk.mo.send(late) fails e and e.code == "changed_elsewhere"
  })
}
