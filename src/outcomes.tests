import tasks
import test_tabs { css }
import server/scenarios { kill, start, wait }
import ../share/limits { Limits }
import ../share/listing { Listing }
import ../share/proposal { Proposal, ProposedLine }
import ./account { joined, signed_in }
import ./desk { Desk, day, open_desk, room }
import ./main { play }
import ./prices

with scenarios

test "one signature covers every revision within it, and a refusal names the limit" {
  play(() => {
    desk = open_desk()
    id = desk.begin(desk.deal(discount: 10))
    expect desk.send(id) fails e and e.message.contains("until a manager grants limits")
    desk.grant(id, room)
    desk.send(id)
    desk.revise(id, desk.deal(discount: 21))
    expect desk.send(id) fails e and e.message.contains("over the 20% ceiling by $120.00")
    desk.revise(id, desk.deal(quantity: 14))
    expect desk.send(id) fails e and e.message.contains("under the $9,000.00 minimum by $600.00")
    desk.revise(id, desk.deal(discount: 20))
    desk.send(id)
    expect desk.read(id).stage is :sent
  })
}

test "limits outlast a restart, and a year" {
  play(() => {
    desk = open_desk()
    id = desk.begin(desk.deal(discount: 10))
    desk.grant(id, room)
    kill()
    wait(24h * 366)
    start([])
    Desk { ..desk, ann: signed_in("ann"), mo: signed_in("mo") }.send(id)
  })
}

test "only a revision that was sent can be won" {
  play(() => {
    desk = open_desk()
    id = desk.begin(desk.deal())
    desk.send(id)
    as_sent = desk.progress(id)
    desk.revise(id, desk.deal(discount: 60))
    expect desk.ann.send(Server.outcomes.win(as_sent, 1)) fails e and e.code == "changed_elsewhere"
    expect desk.win(id) fails e and e.message == "Send this revision before you mark it as won."
  })
}

test "tighter limits don't take back what the customer was sent" {
  play(() => {
    desk = open_desk()
    id = desk.begin(desk.deal(discount: 10))
    desk.grant(id, room)
    desk.send(id)
    desk.grant(id, Limits { ceiling: 0, minimum: 0 })
    desk.win(id)
  })
}

test "reopening undoes a mistaken Mark lost, even after the limits were tightened" {
  play(() => {
    desk = open_desk()
    id = desk.begin(desk.deal(discount: 10))
    desk.grant(id, room)
    desk.send(id)
    desk.grant(id, Limits { ceiling: 0, minimum: 0 })
    desk.lose(id)
    desk.reopen(id)
    expect desk.read(id).stage == :sent
    desk.win(id)
  })
}

test "closing a quote drops its request, and nothing changes until it's reopened" {
  play(() => {
    desk = open_desk()
    id = desk.begin(desk.deal())
    desk.ask(id, room)
    desk.lose(id)
    expect desk.read(id).request is none
    expect desk.revise(id, desk.deal(discount: 5)) fails e and e.message.contains("closed as lost")
    expect desk.send(id) fails e and e.message.contains("closed as lost")
    expect desk.grant(id, room) fails e and e.message.contains("closed as lost")
    expect desk.ask(id, room) fails e and e.message.contains("closed as lost")
    desk.reopen(id)
    desk.revise(id, desk.deal(discount: 5))
  })
}

test "only its salesperson sends, closes or reopens a quote" {
  play(() => {
    (desk, bo) = (open_desk(), joined("bo"))
    seen = desk.progress(desk.begin(desk.deal()))
    for call in [
      Server.outcomes.send(seen, day(3, 31)),
      Server.outcomes.win(seen, 1),
      Server.outcomes.lose(seen),
      Server.outcomes.reopen(seen),
    ] {
      expect bo.send(call) fails e and e.kind is :not_found
      expect desk.mo.send(call) fails e and e.kind is :forbidden
    }
  })
}

test "a revision that races with Send never goes out over its ceiling" {
  play(() => {
    desk = open_desk()
    id = desk.begin(desk.deal(discount: 10))
    desk.grant(id, room)
    seen = desk.progress(id)
    simulate(only: [], () => {
      _ = tasks.map_index(2, i => {
        if i == 0 {
          _ = desk.ann.post_call(Server.outcomes.send(seen, day(3, 31)))
        } else {
          desk.revise(id, desk.deal(discount: 50))
        }
      })

      expect desk.read(id).revision == 2 and desk.read(id).stage is :draft
    })
  })
}

// ## Through the page

test "the buttons follow a quote from draft to won, and back" with test_tabs {
  play(() => {
    desk = open_desk()
    id = desk.begin(desk.deal(discount: 10))
    tab = desk.ann.open_tab("/quotes/{id}")
    expect tab.texts(css(".actions > *")) == ["Mark lost", "Revise"]
    desk.grant(id, room)
    wait(15s)
    expect desk.mo.open_tab("/quotes/{id}").count(css(".actions > *")) == 0
    tab.click("Mark sent and get copy")
    tab.click("Mark sent")
    tab.click("Back to the quote")
    tab.click("Mark won")
    expect tab.texts(css(".actions > *, .standing .badge")) == ["Customer's copy", "Reopen", "Won"]
    tab.click("Reopen")
    expect tab.texts(css(".standing .badge")) == ["Sent"]
    tab.click("Mark lost")
    expect tab.texts(css(".actions > *, .standing .badge")) == ["Reopen", "Lost"]
  })
}

test "the customer's copy has what was sent, and nothing of the limits" with test_tabs {
  play(() => {
    desk = open_desk()
    id = desk.begin(desk.deal(discount: 10))
    desk.grant(id, room, note: "Hold firm")
    desk.send(id)
    desk.revise(id, desk.deal(discount: 50))
    tab = desk.ann.open_tab("/quotes/{id}/copies/1")
    expect tab.texts(css(".total")) == ["Total for 12 months $10,800.00"]
    for secret in ["20%", "9,000", "Hold firm"] { expect not tab.screen().contains(secret) }
    tab.visit("/quotes/{id}/copies/2")
    expect tab.is_visible("That revision hasn't been sent, so it has no customer's copy.")
  })
}

test "a Send that's overtaken by tighter limits is refused, and names the limit" with test_tabs {
  play(() => {
    desk = open_desk()
    id = desk.begin(desk.deal(discount: 10))
    desk.grant(id, room)
    tab = desk.ann.open_tab("/quotes/{id}")
    tab.click("Mark sent and get copy")
    tab.set_network(:late_request(2s))
    tab.click("Mark sent")
    desk.grant(id, Limits { ceiling: 5, minimum: 0 })
    wait(5s)
    expect tab.is_visible(
      "This revision can't be sent. The 10% discount is over the 5% ceiling by $600.00."
    )
    expect desk.read(id).stage is :draft
  })
}

test "a Mark lost that arrives late doesn't undo a newer Reopen" with test_tabs {
  play(() => {
    desk = open_desk()
    id = desk.begin(desk.deal())
    tab = desk.ann.open_tab("/quotes/{id}")
    tab.set_network(:late_request(10s))
    tab.click("Mark lost")
    desk.lose(id)
    desk.reopen(id)
    wait(20s)
    expect desk.read(id).stage == :draft
  })
}

// ## On paper, which takes Chromium

test "a printed copy has all of the copy, and nothing from around it" with test_tabs {
  set_time_limit(2m)
  play(() => {
    desk = open_desk()
    id = desk.begin(desk.deal())
    desk.send(id)
    tab = desk.ann.open_tab("/quotes/{id}/copies/1")
    paper = tab.texts(css(".paper")).join(" ")
    tab.set_printing(true)
    expect tab.texts(css("body")) == [paper]
  })
}

test "a printed copy fits the sheet, even with the longest names and amounts" with test_tabs {
  set_time_limit(2m)
  play(() => {
    desk = open_desk()
    widest = Listing { name: "W".repeat(80), unit: "W".repeat(20), price: 1_000_000 }
    product_id = desk.mo.send(Server.prices.add(widest))
    line = ProposedLine { id: 1, product_id, quantity: 100_000, discount: 12.25, free_months: 1 }
    id = desk.begin(Proposal { customer: "W".repeat(100), term: 60, lines: [line] })
    desk.grant(id, room)
    desk.send(id)
    tab = desk.ann.open_tab("/quotes/{id}/copies/1")
    tab.resize(718, 1_000)  // A4, less its margins
    tab.set_printing(true)
    expect not tab.overflows_horizontally(css("html, .offer-lines"))
  })
}
