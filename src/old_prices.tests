import test_tabs { css }
import server/scenarios { wait }
import ../share/limits { Limits }
import ../share/listing { Billing, Listing }
import ../share/money { Usd }
import ../share/pricing { Figures, figures_of, onboarding, platform }
import ../share/proposal { Proposal, ProposedLine }
import ./desk { Desk, open_desk }
import ./main { play }
import ./pipeline
import ./standing { Written, expect_everywhere }

with scenarios

const at_80 = Listing { ..platform, price: 80 }

// Returns a quote for one seat at $50, which grew to 1,000 for a year after the list rose to $80.
fn grown_at_an_old_price(desk: Desk) -> Text {
  id = desk.begin(Proposal { ..desk.deal(quantity: 1), term: 1 })
  desk.relist(desk.seats, at_80)
  desk.revise(id, desk.deal(quantity: 1_000))
  id
}

test "an old price is kept, but can't be sent with no signature" {
  play(() => {
    desk = open_desk()
    id = grown_at_an_old_price(desk)
    expect figures_of(desk.read(id).offer) == Figures { full_price: 600_000, total: 600_000 }
    expect desk.send(id) fails e
      and ["Platform", "$50.00", "$80.00"].all(it => e.message.contains(it))
    expect desk.ann.send(Server.pipeline.overview()).ready.count == 0
  })
}

const needs_a_manager = "An old price can't go out until a manager grants limits."

const seats_are_behind =
  "Platform is quoted at $50.00 per seat a month, but now lists at $80.00 per seat a month."

const setup_is_behind =
  "Onboarding is quoted at $2,000.00 per project, once, but now lists at $900.00 per day, once."

// Returns a quote with seats on two lines, and onboarding. Both products are behind the list.
fn behind_twice(desk: Desk) -> Text {
  id = desk.begin(Proposal {
    customer: "Acme",
    lines: [
      ProposedLine { id: 1, product_id: desk.seats, quantity: 7 },
      ProposedLine { id: 2, product_id: desk.seats, quantity: 3 },
      ProposedLine { id: 3, product_id: desk.setup },
    ],
  })

  desk.relist(desk.seats, at_80)
  desk.relist(desk.setup, Listing { ..onboarding, unit: "day", price: 900 })
  id
}

const ten_seats = Written { discount: "0%", total: "$6,000.00", full_price: "$6,000.00" }

test "a draft needs limits for just as long as the list is ahead of it" with test_tabs {
  play(() => {
    desk = open_desk()
    (id, tab) = (desk.begin(desk.deal(quantity: 10)), desk.ann.open_tab("/"))
    desk.relist(
      desk.seats,
      each(
        Listing { ..platform, price: 50.01 },
        Listing { ..platform, unit: "user" },
        Listing { ..platform, billing: :once },
      ),
    )

    expect_everywhere(tab, id, ten_seats, is_ready: false)
    desk.relist(desk.seats, platform)
    expect_everywhere(tab, id, ten_seats, is_ready: true)
  })
}

test "a lower price, a new name or retirement leaves a draft ready" with test_tabs {
  play(() => {
    desk = open_desk()
    id = desk.begin(desk.deal(quantity: 10))
    (listing, is_retired) = each(
      (Listing { ..platform, price: 49.99 }, false),
      (Listing { ..platform, name: "Seat" }, false),
      (platform, true),
    )

    desk.relist(desk.seats, listing)
    desk.retire(desk.seats, is_retired: is_retired)
    expect_everywhere(desk.ann.open_tab("/"), id, ten_seats, is_ready: true)
    desk.send(id)
  })
}

test "the quote and the editor name each product that's behind, while it's there" with test_tabs {
  play(() => {
    desk = open_desk()
    tab = desk.ann.open_tab("/quotes/{behind_twice(desk)}")
    expect tab.texts(css(".reasons p")) == [needs_a_manager, seats_are_behind, setup_is_behind]
    tab.click("Revise")
    expect tab.texts(css(".reasons p")) == [needs_a_manager, seats_are_behind, setup_is_behind]
    tab.click("Change line 3")
    tab.click("Remove")
    tab.type("Credit ($)", "1")
    expect tab.texts(css(".reasons p")) == [
      "A discount or an old price can't go out until a manager grants limits.",
      seats_are_behind,
    ]

    tab.type("Credit ($)", "")
    desk.relist(desk.seats, platform)
    wait(15s)
    expect tab.texts(css(".reasons p")) == ["At full price, it needs no signature."]
    tab.click("Save revision")
    expect tab.texts(css(".revision .badge")) == ["Ready to send", "Needs limits"]
  })
}

test "a quote says where the price list has moved on" with test_tabs {
  play(() => {
    desk = open_desk()
    id = desk.begin(desk.deal())
    desk.grant(id, Limits { ceiling: 0, minimum: 0 })
    desk.relist(desk.seats, Listing { ..platform, price: 60 })
    expect desk.mo.open_tab("/quotes/{id}").texts(css(".alert")) == [
      "Platform now lists at $60.00 per seat a month. This quote keeps its price of $50.00 per seat a month.",
    ]
  })
}

test "a quote gives both prices in full, whichever parts of them differ" with test_tabs {
  play(() => {
    desk = open_desk()
    id = desk.begin(desk.deal())
    desk.grant(id, Limits { ceiling: 0, minimum: 0 })
    (price, unit) = (each(Usd.units(5_000), Usd.units(6_000)), each("seat", "team"))
    (billing, period) = each((Billing.monthly, " a month"), (Billing.once, ", once"))
    listed = Listing { name: "Platform 2", price, unit, billing }
    desk.relist(desk.seats, listed)

    (was, now) = ("$50.00 per seat a month", "${price} per {unit}{period}")
    notices = desk.mo.open_tab("/quotes/{id}").texts(css(".alert"))
    if now == was {
      expect notices.is_empty()
    } else {
      expect notices == ["Platform now lists at {now}. This quote keeps its price of {was}."]
    }
  })
}

test "a quote names each changed price once, whether or not it needs limits" with test_tabs {
  play(() => {
    desk = open_desk()
    id = desk.begin(desk.mixed_deal())
    if each(false, true) { desk.grant(id, Limits { ceiling: 35, minimum: 0 }) }
    desk.relist(desk.seats, at_80)
    desk.relist(desk.setup, Listing { ..onboarding, price: 900 })
    screen = desk.ann.open_tab("/quotes/{id}").screen()
    for rate in ["$80.00 per seat a month", "$900.00 per project, once"] {
      expect screen.split_text("now lists at {rate}").list().size == 2
    }
  })
}

test "a quote with limits is judged by those alone" {
  play(() => {
    desk = open_desk()
    id = grown_at_an_old_price(desk)
    desk.grant(id, Limits { ceiling: 10, minimum: 500_000 })
    expect desk.ann.send(Server.pipeline.overview()).ready.sum?.total == 600_000
    desk.relist(desk.seats, Listing { ..platform, price: 90 })
    desk.revise(id, desk.deal(discount: 10, quantity: 1_000))
    expect desk.ann.send(Server.pipeline.overview()).ready.sum?.total == 540_000
    desk.send(id)
  })
}

test "what was sent before the list rose stays sent, has its copy and can be won" with test_tabs {
  play(() => {
    desk = open_desk()
    id = desk.begin(desk.deal(quantity: 10))
    desk.send(id)
    desk.relist(desk.seats, Listing { ..platform, price: 50.01 })
    tab = desk.ann.open_tab("/quotes/{id}")
    expect tab.texts(css(".standing .badge, .reasons p"))
      == ["Sent", "At full price, it needs no signature."]
    expect tab.texts(css("button.primary")) == ["Mark won"]
    for button in ["Mark lost", "Reopen", "Mark won"] { tab.click(button) }
    expect desk.won_total() == 6_000
    tab.click("Customer's copy")
    expect tab.texts(css(".total")) == ["Total for 12 months $6,000.00"]

    // That sending doesn't cover the next revision.
    desk.reopen(id)
    desk.revise(id, desk.deal(quantity: 1_000))
    expect desk.send(id) fails e and e.message.contains(needs_a_manager)
  })
}

test "a Send that's overtaken by a higher price is refused, and names it" with test_tabs {
  play(() => {
    desk = open_desk()
    id = desk.begin(desk.deal())
    tab = desk.ann.open_tab("/quotes/{id}")
    tab.click("Mark sent and get copy")
    tab.set_network(:late_request(2s))
    tab.click("Mark sent")
    desk.relist(desk.seats, at_80)
    wait(5s)
    expect tab.is_visible("This revision can't be sent. {needs_a_manager} {seats_are_behind}")
    expect desk.read(id).stage is :draft
  })
}

// ## Signing

test "the manager's form names an old price, and signing makes the quote ready" with test_tabs {
  play(() => {
    desk = open_desk()
    tab = desk.mo.open_tab("/quotes/{grown_at_an_old_price(desk)}")
    tab.click("Grant limits")
    expect tab.texts(css("dialog .prices p"))[1..] == [seats_are_behind]
    tab.type("Discount ceiling (%)", "10")
    tab.type("Minimum total ($)", "500000")
    tab.click("Sign and grant")
    expect tab.texts(css(".standing .badge")) == ["Ready to send"]
  })
}

test "so does the form for a quote that has limits or was sent, but not a lower price"
    with test_tabs {
  play(() => {
    desk = open_desk()
    id = behind_twice(desk)
    desk.grant(id, Limits { ceiling: 10, minimum: 0 })
    if each(false, true) { desk.send(id) }
    tab = desk.mo.open_tab("/quotes/{id}")
    tab.click("Change limits")
    expect tab.texts(css("dialog .prices p"))[1..] == [seats_are_behind, setup_is_behind]
    desk.relist(desk.seats, Listing { ..platform, price: 49.99 })
    wait(15s)
    expect tab.texts(css("dialog .prices p"))[1..] == [setup_is_behind]
  })
}

test "a manager is stopped once if the list rises while they're signing" with test_tabs {
  play(() => {
    desk = open_desk()
    id = desk.begin(desk.deal(discount: 10))
    desk.relist(desk.seats, each(platform, Listing { ..platform, price: 51 }))
    tab = desk.mo.open_tab("/quotes/{id}")
    tab.click("Grant limits")
    if each(false, true) {
      desk.relist(desk.seats, at_80)
      wait(15s)
      tab.click("Sign and grant")
    } else {
      tab.set_network(:late_request(2s))
      tab.click("Sign and grant")
      desk.relist(desk.seats, at_80)
      tab.set_network(:ok)
      wait(15s)
    }

    expect desk.read(id).signature is none
    expect tab.texts(css("dialog .prices p"))[1..] == [seats_are_behind]
    tab.click("Sign and grant")
    expect desk.read(id).signature is not none
  })
}
