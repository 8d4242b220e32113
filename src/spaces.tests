// Spaces at either end of a name or a unit, which nobody can see.
import calls { Seen }
import test_tabs { css }
import server/scenarios
import ../share/limits { Limits }
import ../share/listing { Listing }
import ../share/pricing { onboarding, platform }
import ./approvals
import ./desk { day, open_desk }
import ./drafting
import ./main { play }

with scenarios

const tenth = Limits { ceiling: 10, minimum: 0 }

test "a customer is the same with or without a space at the end" with test_tabs {
  play(() => {
    desk = open_desk()
    id = desk.begin(desk.deal(quantity: 10, customer: "Acme "))
    desk.send(id, until: day(3, 31))
    desk.grant(id, tenth)
    expect desk.revise(id, desk.deal(quantity: 10)) fails e
      and e.message == "That's the same as revision 1."
    for customer in ["ACME", "Acme Inc", "Ac me"] {
      expect desk.revise(id, desk.deal(quantity: 10, customer: customer)) fails e
        and e.message.starts_with("The limits were granted for Acme")
    }

    desk.revise(id, desk.deal(quantity: 20))
    tab = desk.ann.open_tab("/quotes/{id}/revisions/2")
    expect tab.texts(css(".paying, .changes del, .changes ins"))
      == ["$12,000.00 of $12,000.00", "10", "20"]
    tab.visit("/quotes/{id}")
    tab.click("Mark won")
    expect tab.texts(css("dialog .offer")) == ["Revision 1, $6,000.00 Valid until Mar 31, 2027"]
    tab.click(css("dialog .offer input"))
    tab.click("Mark this one won")
    expect desk.won_total() == 6_000
  })
}

test "a unit's capitals and inner spaces count, and those at its ends don't" {
  play(() => {
    desk = open_desk()
    desk.relist(desk.seats, Listing { ..platform, unit: "named seat " })
    id = desk.begin(desk.deal())
    (unit, is_same) =
      each(("\u{a0}named seat", true), ("Named seat", false), ("named  seat", false))
    desk.relist(desk.seats, Listing { ..platform, unit })
    expect desk.read(id).price_changes.is_empty() == is_same
    if is_same { desk.send(id) } else { expect desk.send(id) fails e and e.kind is :invalid }
  })
}

test "tidying the list doesn't put a manager's form or Restore's warning out of date" {
  play(() => {
    desk = open_desk()
    id = desk.begin(desk.mixed_deal())
    desk.revise(id, desk.deal())
    desk.relist(desk.seats, Listing { ..platform, name: " Platform", unit: "seat ", price: 60 })
    desk.relist(desk.setup, Listing { ..onboarding, unit: "project ", price: 3_000 })
    desk.grant(id, tenth)
    (review, told) = (desk.read(id).review, desk.ann.send(Server.drafting.restore_warning(id, 1)))

    desk.relist(desk.seats, Listing { ..platform, price: 60 })
    desk.relist(desk.setup, Listing { ..onboarding, price: 3_000 })
    desk.mo.send(Server.approvals.grant(Seen.of(review), tenth, none, ""))
    desk.ann.send(Server.drafting.restore(desk.progress(id), 1, told))
  })
}
