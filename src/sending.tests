// Sending a revision, which has to be ready. deadlines.tests has the days that it may be sent with.
import tasks
import test_tabs
import server/scenarios { kill, start, wait }
import ../share/limits { Limits }
import ./account { signed_in }
import ./desk { Desk, day, open_desk, room }
import ./main { play }
import ./outcomes

with scenarios

test "one signature covers every revision within it, and a refusal names the limit" {
  play(() => {
    desk = open_desk()
    id = desk.begin(desk.deal(discount: 10))
    expect desk.send(id) fails e and e.message.contains("until a manager grants limits")
    desk.grant(id, room)
    desk.send(id)
    desk.revise(id, desk.deal(discount: 21))
    expect desk.send(id) fails e and e.message.contains("over the 20% ceiling by $120.00")
    desk.revise(id, desk.deal(quantity: 14))
    expect desk.send(id) fails e and e.message.contains("under the $9,000.00 minimum by $600.00")
    desk.revise(id, desk.deal(discount: 20))
    desk.send(id)
    expect desk.read(id).stage is :sent
  })
}

test "limits outlast a restart, and a year" {
  play(() => {
    desk = open_desk()
    id = desk.begin(desk.deal(discount: 10))
    desk.grant(id, room)
    kill()
    wait(24h * 366)
    start([])
    Desk { ..desk, ann: signed_in("ann"), mo: signed_in("mo") }.send(id)
  })
}

test "a revision that races with Send never goes out over its ceiling" {
  play(() => {
    desk = open_desk()
    id = desk.begin(desk.deal(discount: 10))
    desk.grant(id, room)
    seen = desk.progress(id)
    simulate(only: [], () => {
      _ = tasks.map_index(2, i => {
        if i == 0 {
          _ = desk.ann.post_call(Server.outcomes.send(seen, day(3, 31)))
        } else {
          desk.revise(id, desk.deal(discount: 50))
        }
      })

      expect desk.read(id).revision == 2 and desk.read(id).stage is :draft
    })
  })
}

test "a Send that's overtaken by tighter limits is refused, and names the limit" with test_tabs {
  play(() => {
    desk = open_desk()
    id = desk.begin(desk.deal(discount: 10))
    desk.grant(id, room)
    tab = desk.ann.open_tab("/quotes/{id}")
    tab.click("Mark sent and get copy")
    tab.set_network(:late_request(2s))
    tab.click("Mark sent")
    desk.grant(id, Limits { ceiling: 5, minimum: 0 })
    wait(5s)
    expect tab.is_visible(
      "This revision can't be sent. The 10% discount is over the 5% ceiling by $600.00."
    )
    expect desk.read(id).stage is :draft
  })
}
