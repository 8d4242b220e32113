// Restoring an earlier revision.
import test_tabs { BrowserTab, css }
import server/scenarios { wait }
import ../share/limits { Limits }
import ../share/listing { Listing }
import ../share/money { Percent }
import ../share/pricing { onboarding, platform }
import ../share/proposal { Proposal, ProposedLine }
import ./account { joined }
import ./desk { Desk, day, open_desk, room }
import ./drafting
import ./history { haggled }
import ./main { play }

with scenarios

test "restoring a revision adds a new one, which is held to the limits" with test_tabs {
  play(() => {
    desk = open_desk()
    id = haggled(desk)
    expect desk.mo.send(Server.drafting.restore(desk.progress(id), 2, none)) fails e
      and e.kind is :forbidden
    expect desk.ann.send(Server.drafting.restore(desk.progress(id), 9, none)) fails e
      and e.kind is :not_found
    tab = desk.ann.open_tab("/quotes/{id}/revisions/2")
    tab.click("Restore as the latest")
    expect tab.texts(css(".revision"))[0]
      == "Revision 5 Restored from revision 2. 40% $10,800.00 Over the ceiling"
  })
}

test "a product that had left the quote comes back under its new name" with test_tabs {
  play(() => {
    desk = open_desk()
    id = desk.begin(desk.deal(quantity: 10))
    lines: List<ProposedLine> = [ProposedLine { id: 2, product_id: desk.setup }]
    desk.revise(id, Proposal { customer: "Acme", lines })
    desk.relist(desk.seats, Listing { ..platform, name: "Premium" })
    tab = press_restore(desk, id)
    expect tab.texts(css(".revision"))[0]
      == "Revision 3 Restored from revision 1. 0% $6,000.00 Ready to send"
    expect tab.texts(css(".offer-lines strong")) == ["Premium"]
  })
}

// ## The warning that prices would change

const at_3000 = Listing { ..onboarding, price: 3_000 }

const setup_would_rise =
  "Onboarding would be $3,000.00 per project, once, and not $2,000.00 per project, once."

const out_of_date =
  "Prices or limits have just changed, so nothing was restored. Try again to see how."

fn with_setup(desk: Desk, discount: Percent? = none, quantity: Int = 20) -> Proposal {
  var typed = desk.deal(quantity: quantity)
  typed.lines.push(ProposedLine { id: 2, product_id: desk.setup, discount })
  typed
}

// Returns a quote with limits. Revision 1 has free onboarding, for 14.29% off, and 2 has none.
fn setup_dropped(desk: Desk) -> Text {
  id = desk.begin(with_setup(desk, discount: 100))
  desk.grant(id, Limits { ceiling: 15, minimum: 10_000 })
  desk.revise(id, desk.deal())
  id
}

fn press_restore(desk: Desk, id: Str) -> BrowserTab {
  tab = desk.ann.open_tab("/quotes/{id}/revisions/1")
  tab.click("Restore as the latest")
  tab
}

fn warning_in(tab: BrowserTab) -> List<Text> {
  tab.texts(css("dialog .prices p, dialog .badge, dialog .headline, dialog .paying"))
}

test "Restore tells of a new price first, and then saves just that" with test_tabs {
  play(() => {
    desk = open_desk()
    id = setup_dropped(desk)
    desk.relist(desk.setup, at_3000)
    tab = press_restore(desk, id)
    expect warning_in(tab)
      == [setup_would_rise, "Over the ceiling", "20%", "$12,000.00 of $15,000.00"]
    tab.press("enter")
    tab.click("Cancel")
    expect desk.read(id).revision == 2

    tab.click("Restore as the latest")
    tab.set_network(each(:ok, :lost_request(1), :lost_reply(1)))
    tab.click("Restore at these prices")
    wait(45s)
    expect tab.texts(css(".revision"))[0]
      == "Revision 3 Restored from revision 1. 20% $12,000.00 Over the ceiling"
  })
}

test "it also tells of a lower price, another unit or other billing" with test_tabs {
  play(() => {
    desk = open_desk()
    id = setup_dropped(desk)
    (listing, rate, verdict, discount, full_price) = each(
      (
        Listing { ..onboarding, price: 500 },
        "$500.00 per project, once",
        "Ready to send",
        "4%",
        "$12,500.00",
      ),
      (
        Listing { ..onboarding, unit: "day" },
        "$2,000.00 per day, once",
        "Ready to send",
        "14.29%",
        "$14,000.00",
      ),
      (
        Listing { ..onboarding, billing: :monthly },
        "$2,000.00 per project a month",
        "Over the ceiling",
        "66.67%",
        "$36,000.00",
      ),
    )

    desk.relist(desk.setup, listing)
    expect warning_in(press_restore(desk, id)) == [
      "Onboarding would be {rate}, and not $2,000.00 per project, once.",
      verdict,
      discount,
      "$12,000.00 of {full_price}",
    ]
  })
}

test "Restore is one click if each line keeps its price" with test_tabs {
  play(() => {
    desk = open_desk()
    id = setup_dropped(desk)
    desk.relist(desk.setup, each(onboarding, Listing { ..onboarding, name: "Setup" }))
    desk.relist(desk.seats, each(platform, Listing { ..platform, price: 80 }))
    expect press_restore(desk, id).texts(css(".revision"))[0]
      == "Revision 3 Restored from revision 1. 14.29% $12,000.00 Ready to send"
  })
}

test "the new price may be one that the quote has kept, and that's behind the list" with test_tabs {
  play(() => {
    desk = open_desk()
    id = desk.begin(with_setup(desk))
    desk.revise(id, desk.deal())
    desk.relist(desk.setup, at_3000)
    desk.revise(id, with_setup(desk, quantity: 5))
    desk.relist(desk.setup, Listing { ..onboarding, price: 4_000 })
    expect warning_in(press_restore(desk, id))
      == [setup_would_rise, "Needs limits", "0%", "$15,000.00 of $15,000.00"]
  })
}

test "a warning that's out of date saves nothing, and the next press gives a new one"
    with test_tabs {
  play(() => {
    desk = open_desk()
    id = setup_dropped(desk)
    is_repriced = each(true, false)
    desk.relist(desk.setup, Listing {
      ..onboarding,
      price: if is_repriced { 2_001 } else { 3_000 },
    })

    tab = press_restore(desk, id)
    if is_repriced {
      desk.relist(desk.setup, at_3000)
    } else {
      desk.grant(id, Limits { ceiling: 20, minimum: 0 })
    }

    wait(each(0s, 15s))
    tab.click("Restore at these prices")
    expect tab.is_visible(out_of_date) and desk.read(id).revision == 2

    tab.click("Restore as the latest")
    verdict = if is_repriced { "Over the ceiling" } else { "Ready to send" }
    expect warning_in(tab) == [setup_would_rise, verdict, "20%", "$12,000.00 of $15,000.00"]
    tab.click("Restore at these prices")
    expect desk.read(id).revision == 3
  })
}

test "a warning from Restore is out of date once the limits have ended" {
  play(() => {
    var desk = open_desk()
    id = desk.begin(desk.mixed_deal())
    desk.grant(id, room, until: day(3, 15))
    desk.revise(id, desk.deal())
    desk.relist(desk.setup, at_3000)
    told = desk.ann.send(Server.drafting.restore_warning(id, 1))
    expect told?.limits == room
    desk.skip_to(day(3, 16))
    expect desk.ann.send(Server.drafting.restore(desk.progress(id), 1, told)) fails e
      and e.message.contains("Prices or limits have just changed")
    expect desk.restore(id, 1) is some(plan) and plan.limits is none
  })
}

test "the server won't reprice for a screen that showed no warning" {
  play(() => {
    desk = open_desk()
    id = setup_dropped(desk)
    desk.relist(desk.setup, at_3000)
    expect desk.ann.send(Server.drafting.restore(desk.progress(id), 1, none)) fails e
      and e.message == out_of_date
  })
}

test "a revision that can't be restored says why, with no warning" with test_tabs {
  play(() => {
    desk = open_desk()
    id = setup_dropped(desk)
    desk.relist(desk.setup, at_3000)
    desk.retire(desk.setup)
    tab = press_restore(desk, id)
    expect tab.is_visible("The product on line 2 is no longer on the price list.")
    expect warning_in(tab).is_empty()
  })
}

test "only a quote's salesperson gets its warning" {
  play(() => {
    desk = open_desk()
    asking = Server.drafting.restore_warning(setup_dropped(desk), 1)
    expect joined("bo").send(asking) fails e and e.kind is :not_found
    expect desk.mo.send(asking) fails e and e.kind is :forbidden
  })
}
