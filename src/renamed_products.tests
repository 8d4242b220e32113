// A product that has had its name changed since it was quoted.
import test_tabs { css }
import server/scenarios
import ../share/listing { Listing }
import ../share/pricing { platform }
import ./desk { Desk, open_desk }
import ./main { play }

with scenarios

const premium = Listing { ..platform, name: "Premium" }

// Returns a draft of 10 Gold for "Acm". Gold has since become Premium.
fn quoted_as_gold(desk: Desk) -> Text {
  desk.relist(desk.seats, Listing { ..platform, name: "Gold" })
  id = desk.begin(desk.deal(quantity: 10, customer: "Acm"))
  desk.relist(desk.seats, premium)
  id
}

test "a customer's name can be corrected, and the line keeps the name that was quoted"
    with test_tabs {
  play(() => {
    desk = open_desk()
    id = quoted_as_gold(desk)
    tab = desk.ann.open_tab("/quotes/{id}/revise")
    tab.type("Customer", "Acme")
    tab.click("Save revision")
    expect tab.texts(css("h1, .standing .badge, .paying, .offer-lines strong"))
      == ["Acme", "Ready to send", "$6,000.00 of $6,000.00", "Gold"]
    desk.send(id)
    tab.visit("/quotes/{id}/copies/2")
    expect tab.texts(css(".offer-lines strong")) == ["Gold"]
  })
}

test "a new price, unit or billing, or retirement, still stops the correction" {
  play(() => {
    desk = open_desk()
    id = quoted_as_gold(desk)
    listing = each(
      Listing { ..premium, price: 40 },
      Listing { ..premium, price: 60 },
      Listing { ..premium, unit: "user" },
      Listing { ..premium, billing: :once },
      premium,
    )

    desk.relist(desk.seats, listing)
    desk.retire(desk.seats, is_retired: listing == premium)
    expect desk.revise(id, desk.deal(quantity: 10)) fails e
      and e.message.starts_with("This quote has old prices, which were kept for Acm.")
  })
}

test "the editor finds it by either name, and shows both" with test_tabs {
  play(() => {
    desk = open_desk()
    id = quoted_as_gold(desk)
    desk.retire(desk.seats, is_retired: each(false, true))
    tab = desk.ann.open_tab("/quotes/{id}/revise")
    for typed in ["prem", "gold"] {
      tab.type("Add a product", typed)
      expect tab.texts(css(".choice")) == ["Gold (now Premium) $50.00 per seat a month"]
    }

    tab.press_in("Add a product", "enter")
    tab.click("Save revision")
    expect tab.texts(css(".offer-lines strong")) == ["Gold", "Gold"]
  })
}

test "a new quote only has the new name, and a stray space isn't one" with test_tabs {
  play(() => {
    desk = open_desk()
    _ = quoted_as_gold(desk)
    id = desk.begin(desk.deal())
    desk.relist(desk.seats, Listing { ..premium, name: "Premium " })
    tab = desk.ann.open_tab(each<Text>("/quotes/new", "/quotes/{id}/revise"))
    tab.type("Add a product", "prem")
    expect tab.texts(css(".choice")) == ["Premium $50.00 per seat a month"]
    tab.type("Add a product", "gold")
    expect tab.count(css(".choice")) == 0
  })
}
