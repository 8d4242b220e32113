// "What changed", on a revision's page.
import test_tabs { BrowserTab, css }
import server/scenarios
import ../share/listing { Listing }
import ../share/proposal { Proposal, ProposedLine }
import ./desk { Desk, open_desk }
import ./main { play }
import ./prices

with scenarios

const support = Listing { name: "Support", unit: "site", billing: :once, price: 500 }

fn one_of(product_id: Str) -> Proposal {
  Proposal { customer: "Acme", lines: [ProposedLine { id: 1, product_id }] }
}

// Has Mo rename the old product, so that a new one can have its name. Returns the new one's id.
fn supersede(desk: Desk, old_id: Str, listing: Listing) -> Text {
  desk.relist(old_id, Listing { ..desk.product(old_id).listing, name: "Support (old)" })
  desk.mo.send(Server.prices.add(listing))
}

// Returns revision 2's page, once Ann has replaced her one Support with one of these.
fn after_replacing_support(listing: Listing) -> BrowserTab {
  desk = open_desk()
  old_id = desk.mo.send(Server.prices.add(support))
  id = desk.begin(one_of(old_id))
  desk.revise(id, one_of(supersede(desk, old_id, listing)))
  desk.mo.open_tab("/quotes/{id}/revisions/2")
}

test "it shows that a one-time charge has become a monthly one" with test_tabs {
  play(() => {
    tab = after_replacing_support(Listing { ..support, billing: :monthly })
    expect tab.texts(css(".paying")) == ["$6,000.00 of $6,000.00"]
    expect tab.texts(css(".changes del, .changes ins")) == [", once", "a month"]
  })
}

test "it shows a change of unit" with test_tabs {
  play(() => {
    tab = after_replacing_support(Listing { ..support, unit: "user" })
    expect tab.texts(css(".changes del, .changes ins")) == ["site", "user"]
  })
}
