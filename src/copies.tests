// The customer's copy of a revision that was sent.
import test_tabs { css }
import server/scenarios
import ../share/listing { Listing }
import ../share/proposal { Proposal, ProposedLine }
import ./desk { open_desk, room }
import ./main { play }
import ./prices

with scenarios

test "the customer's copy has what was sent, and nothing of the limits" with test_tabs {
  play(() => {
    desk = open_desk()
    id = desk.begin(desk.deal(discount: 10))
    desk.grant(id, room, note: "Hold firm")
    desk.send(id)
    desk.revise(id, desk.deal(discount: 50))
    tab = desk.ann.open_tab("/quotes/{id}/copies/1")
    expect tab.texts(css(".total")) == ["Total for 12 months $10,800.00"]
    for secret in ["20%", "9,000", "Hold firm"] { expect not tab.screen().contains(secret) }
    tab.visit("/quotes/{id}/copies/2")
    expect tab.is_visible("That revision hasn't been sent, so it has no customer's copy.")
  })
}

// ## On paper, which takes Chromium

test "a printed copy has all of the copy, and nothing from around it" with test_tabs {
  set_time_limit(2m)
  play(() => {
    desk = open_desk()
    id = desk.begin(desk.deal())
    desk.send(id)
    tab = desk.ann.open_tab("/quotes/{id}/copies/1")
    paper = tab.texts(css(".paper")).join(" ")
    tab.set_printing(true)
    expect tab.texts(css("body")) == [paper]
  })
}

test "a printed copy fits the sheet, even with the longest names and amounts" with test_tabs {
  set_time_limit(2m)
  play(() => {
    desk = open_desk()
    widest = Listing { name: "W".repeat(80), unit: "W".repeat(20), price: 1_000_000 }
    product_id = desk.mo.send(Server.prices.add(widest))
    line = ProposedLine { id: 1, product_id, quantity: 100_000, discount: 12.25, free_months: 1 }
    id = desk.begin(Proposal { customer: "W".repeat(100), term: 60, lines: [line] })
    desk.grant(id, room)
    desk.send(id)
    tab = desk.ann.open_tab("/quotes/{id}/copies/1")
    tab.resize(718, 1_000)  // A4, less its margins
    tab.set_printing(true)
    expect not tab.overflows_horizontally(css("html, .offer-lines"))
  })
}
