import test_tabs { css }
import server/scenarios { becomes_true }
import ../share/listing { Listing }
import ../share/proposal { Proposal, ProposedLine }
import ./account { joined }
import ./desk { open_desk, room }
import ./main { play }
import ./prices

with scenarios

test "a quote shows each line, each concession and one discount" with test_tabs {
  play(() => {
    desk = open_desk()
    _ = desk.begin(desk.mixed_deal())
    tab = desk.ann.open_tab("/")
    tab.click("Acme")
    expect tab.texts(css(".offer-lines td")) == [
      "Platform $50.00 per seat a month", "20", "$12,000.00", "2 months free, 10% off", "$9,000.00",
      "Onboarding $2,000.00 per project, once", "1", "$2,000.00", "25% off", "$1,500.00",
    ]
    expect tab.texts(css(".sums div")) == [
      "Full price $14,000.00", "Free months −$2,000.00", "Line discounts −$1,500.00",
      "Overall discount of 5% −$525.00", "Credit −$875.00", "Total for 12 months $9,100.00",
    ]
    expect tab.texts(css(".headline, .paying")) == ["35%", "$9,100.00 of $14,000.00"]
    expect tab.texts(css(".standing .badge")) == ["Needs limits"]
  })
}

test "a grant shows up on an open screen, which names and draws each crossed limit" with test_tabs {
  play(() => {
    desk = open_desk()
    id = desk.begin(desk.deal(discount: 40))
    tab = desk.ann.open_tab("/quotes/{id}")
    desk.grant(id, room)
    expect becomes_true(15s, () => tab.count(css(".gauge .crossed")) == 2)
    expect tab.texts(css(".reasons p")) == [
      "The 40% discount is over the 20% ceiling by $2,400.00.",
      "The total is under the $9,000.00 minimum by $1,800.00.",
    ]
    expect tab.texts(css(".gauge")) == ["Discount ceiling 20%", "Minimum total $9,000.00"]
    expect tab.attribute(css(".gauge:nth-child(2) .fill"), "width") == "80.0%"
    expect tab.attribute(css(".gauge:nth-child(2) .tick"), "x") == "40.0%"
    expect tab.attribute(css(".gauge:nth-child(3) .fill"), "width") == "64.0%"
    expect tab.attribute(css(".gauge:nth-child(3) .tick"), "x") == "80.0%"

    desk.grant(id, Limits { ceiling: 40, minimum: 7_200 })
    expect becomes_true(15s, () => tab.count(css(".gauge .crossed")) == 0)
    expect tab.texts(css(".standing .badge")) == ["Ready to send"]
  })
}

test "a link to someone else's quote leads nowhere" with test_tabs {
  play(() => {
    desk = open_desk()
    tab = joined("bo").open_tab("/quotes/{desk.begin(desk.deal())}")
    expect tab.is_visible("You have no quote at this address.")
  })
}

test "the page shows every line of the largest quote, and its total to the cent" with test_tabs {
  play(() => {
    desk = open_desk()
    product_id =
      desk.mo.send(Server.prices.add(Listing { name: "Moon", unit: "orbit", price: 1_000_000 }))
    lines = List.filled_by(50, id => ProposedLine { id, product_id, quantity: 100_000 })
    tab = desk.ann.open_tab(
      "/quotes/{desk.begin(Proposal { customer: "Acme", term: 60, lines, credit: 0.01 })}"
    )
    expect tab.count(css(".offer-lines tbody tr")) == 50
    expect tab.texts(css(".headline, .paying"))
      == ["0.01%", "$299,999,999,999,999.99 of $300,000,000,000,000.00"]
  })
}
