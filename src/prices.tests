import test_tabs { BrowserTab, css, open_tab }
import server/scenarios { anonymous }
import ./account { joined, sign_in_by_form, signed_in }
import ./main { play }

with scenarios

const platform = Listing { name: "Platform", unit: "seat", price: 50 }

pub fn add_by_form(tab: BrowserTab, name: Str, price: Str, unit: Str, billing: Str) {
  tab.click("New product")
  tab.type("Name", name)
  tab.type("Price ($)", price)
  tab.type("For each", unit)
  tab.type("Billing", billing)
  tab.click("Add")
}

test "the price list starts empty, and a visitor can't read it" with test_tabs {
  play(() => {
    expect anonymous().send(Server.prices.list()) fails e and e.kind is :signed_out
    (_, tab) = (joined("ann"), open_tab("/prices"))
    sign_in_by_form(tab, "ann", "a-password")
    expect tab.is_visible("There are no products yet.")
  })
}

test "a manager adds, reprices and retires products" with test_tabs {
  play(() => {
    tab = signed_in("admin").open_tab("/prices")
    add_by_form(tab, "Platform", "50", "seat", "Monthly")
    add_by_form(tab, "Onboarding", "2000.5", "project", "One time")
    tab.click("Change Platform")
    tab.click("Edit")
    tab.type("Price ($)", "55")
    tab.click("Save")
    tab.click("Change Onboarding")
    tab.click("Retire")
    expect tab.texts(css("tbody td:not(:last-child)")) == [
      "Onboarding Retired", "per project, once", "$2,000.50",
      "Platform", "per seat a month", "$55.00",
    ]
  })
}

test "a price of nothing, or a name that's taken, is explained" with test_tabs {
  play(() => {
    admin = signed_in("admin")
    _ = admin.send(Server.prices.add(platform))
    tab = admin.open_tab("/prices")
    add_by_form(tab, " PLATFORM", "0", "seat", "Monthly")
    expect tab.is_visible("Enter a price from $0.01 to $1,000,000.")
    tab.type("Price ($)", "9")
    tab.click("Add")
    expect tab.is_visible("The price list already has a product with that name.")
  })
}

test "a salesperson reads the price list, and can't change it" with test_tabs {
  play(() => {
    ann = joined("ann")
    id = signed_in("admin").send(Server.prices.add(platform))
    tab = ann.open_tab("/prices")
    expect tab.is_visible("$50.00")
    expect not tab.is_visible("New product") and not tab.is_visible("Change Platform")

    cheap = Listing { ..platform, name: "Cheap", price: 1 }
    seen = Seen.of(ann.send(Server.prices.list())[0])
    expect ann.send(Server.prices.add(cheap)) fails e and e.kind is :forbidden
    expect ann.send(Server.prices.update(id, Edit.of(platform, cheap))) fails e
      and e.kind is :forbidden
    expect ann.send(Server.prices.set_retired(seen, true)) fails e and e.kind is :forbidden
  })
}

test "a manager's late edit doesn't undo another's" {
  play(() => {
    admin = signed_in("admin")
    id = admin.send(Server.prices.add(platform))
    _ = admin.send(Server.prices.update(id, Edit.of(platform, Listing { ..platform, price: 60 })))
    late = Edit.of(platform, Listing { ..platform, price: 45 })
    expect admin.send(Server.prices.update(id, late)) fails e and e.code == "changed_elsewhere"
    expect admin.send(Server.prices.list())[0].listing.price == 60
  })
}
