// "What changed", on a revision's page.
import test_tabs { BrowserTab, css }
import server/scenarios
import ../share/listing { Listing }
import ../share/proposal { Proposal, ProposedLine }
import ./desk { Desk, open_desk }
import ./history { haggled }
import ./main { play }
import ./prices

with scenarios

test "a revision shows what it changed" with test_tabs {
  play(() => {
    desk = open_desk()
    tab = desk.mo.open_tab("/quotes/{haggled(desk)}")
    tab.click("Revision 2")
    expect tab.texts(css(".headline, .paying")) == ["40%", "$10,800.00 of $18,000.00"]
    expect tab.texts(css(".changes del")) == ["20", "10"]
    expect tab.texts(css(".changes ins")) == ["30", "40"]
    expect not tab.is_visible("Restore as the latest")
    tab.back()
    tab.click("Revision 3")
    expect tab.texts(css(".changes del")) == ["30", "40"]
  })
}

const support = Listing { name: "Support", unit: "site", billing: :once, price: 500 }

fn one_of(product_id: Str) -> Proposal {
  Proposal { customer: "Acme", lines: [ProposedLine { id: 1, product_id }] }
}

// Has Mo rename the old product, so that a new one can have its name. Returns the new one's id.
fn supersede(desk: Desk, old_id: Str, listing: Listing) -> Text {
  desk.relist(old_id, Listing { ..desk.product(old_id).listing, name: "Support (old)" })
  desk.mo.send(Server.prices.add(listing))
}

// Returns revision 2's page, once Ann has replaced her one Support with one of these.
fn after_replacing_support(listing: Listing) -> BrowserTab {
  desk = open_desk()
  old_id = desk.mo.send(Server.prices.add(support))
  id = desk.begin(one_of(old_id))
  desk.revise(id, one_of(supersede(desk, old_id, listing)))
  desk.mo.open_tab("/quotes/{id}/revisions/2")
}

test "it shows that a one-time charge has become a monthly one" with test_tabs {
  play(() => {
    tab = after_replacing_support(Listing { ..support, billing: :monthly })
    expect tab.texts(css(".paying")) == ["$6,000.00 of $6,000.00"]
    expect tab.texts(css(".changes del, .changes ins")) == [", once", "a month"]
  })
}

test "it shows a change of unit" with test_tabs {
  play(() => {
    tab = after_replacing_support(Listing { ..support, unit: "user" })
    expect tab.texts(css(".changes del, .changes ins")) == ["site", "user"]
  })
}

test "it says if another product reads the same, but only as that's put on" with test_tabs {
  play(() => {
    desk = open_desk()
    var typed = one_of(desk.mo.send(Server.prices.add(support)))
    id = desk.begin(typed)
    product_id = supersede(desk, typed.lines[0].product_id, support)
    typed.lines.push(ProposedLine { id: 2, product_id })
    desk.revise(id, typed)
    desk.revise(id, Proposal { ..typed, term: 24 })

    tab = desk.mo.open_tab("/quotes/{id}/revisions/2")
    expect tab.texts(css(".changes del, .changes ins"))
      == ["Support: 1 at $500.00 per site, once; full price (another product)"]
    tab.visit("/quotes/{id}/revisions/3")
    expect tab.texts(css(".changes del, .changes ins")) == ["12", "24"]
  })
}

// ## Every saved revision shows a change

// Each thing that an offer says. Those from `name` on take another product, and `product` takes
// one that's listed just like the first.
type Part =
  | customers_capitals
  | customers_inner_space
  | term
  | overall_discount
  | credit
  | quantity
  | discount
  | free_months
  | split
  | name
  | price
  | unit
  | units_inner_space
  | billing
  | product

const rack_support = Listing { ..support, unit: "full rack" }

table listing_with_other(part: Part) -> Listing? {
  :name              => Listing { ..rack_support, name: "SUPPORT" }
  :price             => Listing { ..rack_support, price: 500.01 }
  :unit              => Listing { ..rack_support, unit: "Full rack" }
  :units_inner_space => Listing { ..rack_support, unit: "full  rack" }
  :billing           => Listing { ..rack_support, billing: :monthly }
  :product           => rack_support
  else               => none
}

// The first line is for seats, and the last for support.
fn change(desk: Desk, edit typed: Proposal, part: Part) {
  edit support_line = typed.lines[typed.lines.size - 1]
  if listing_with_other(part) is some(listing) {
    support_line.product_id = supersede(desk, support_line.product_id, listing)
    return
  }

  match part {
    :customers_capitals => typed.customer = "ACME Inc"
    :customers_inner_space => typed.customer = "Acme  Inc"
    :term => typed.term += 1
    :overall_discount => typed.discount = (typed.discount else 0) + 0.01
    :credit => typed.credit = (typed.credit else 0) + 0.01
    :quantity => typed.lines[0].quantity += 1
    :discount => typed.lines[0].discount = (typed.lines[0].discount else 0) + 0.01
    :free_months => typed.lines[0].free_months = (typed.lines[0].free_months else 0) + 1
    else => {
      typed.lines[0].quantity /= 2
      typed.lines.push(ProposedLine { ..typed.lines[0], id: 9 })
    }
  }
}

test "whichever one thing a revision changes, its page marks a change" with test_tabs {
  set_time_limit(5m)
  play(() => {
    desk = open_desk()
    var typed = if each(false, true) { desk.mixed_deal() } else { desk.deal() }
    typed.customer = "Acme Inc"
    product_id = desk.mo.send(Server.prices.add(rack_support))
    typed.lines.push(ProposedLine { id: 3, product_id })
    id = desk.begin(typed)
    change(desk, edit typed, each(Part.all))
    desk.revise(id, typed)

    tab = desk.mo.open_tab("/quotes/{id}/revisions/2")
    expect not tab.screen().contains("No changes")
    expect tab.count(css(".changes del, .changes ins")) > 0
  })
}
