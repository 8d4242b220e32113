// Winning whichever offer the customer picks.
import tasks
import test_tabs { css }
import server/scenarios { wait }
import ../share/limits { Limits }
import ../share/listing { Listing }
import ../share/pricing { Figures, onboarding }
import ../share/proposal { ProposedLine }
import ./desk { Desk, day, open_desk, room, wait_until }
import ./history
import ./main { play }
import ./outcomes
import ./pipeline

with scenarios

// Revision 1 is $12,000 of $14,000, sent until March 31. Revision 2 is $16,200, sent until March
// 10, and 3 is a draft at $10,800. Onboarding has since risen, and the ceiling has been cut to 5%.
fn three_offers(desk: Desk) -> Text {
  var first = desk.deal()
  first.lines.push(ProposedLine { id: 2, product_id: desk.setup, discount: 100 })
  id = desk.begin(first)
  desk.grant(id, Limits { ceiling: 15, minimum: 10_000 })
  desk.send(id, until: day(3, 31))
  desk.revise(id, desk.deal(discount: 10, quantity: 30))
  desk.send(id, until: day(3, 10))
  desk.revise(id, desk.deal(discount: 40, quantity: 30))
  desk.relist(desk.setup, Listing { ..onboarding, price: 3_000 })
  desk.grant(id, Limits { ceiling: 5, minimum: 10_000 })
  id
}

test "only a revision that was sent can be won" {
  play(() => {
    desk = open_desk()
    id = desk.begin(desk.deal())
    desk.send(id)
    as_sent = desk.progress(id)
    desk.revise(id, desk.deal(discount: 60))
    expect desk.ann.send(Server.outcomes.win(as_sent, 1)) fails e and e.code == "changed_elsewhere"
    expect desk.win(id) fails e and e.message == "Send this revision before you mark it as won."
  })
}

test "tighter limits don't take back what the customer was sent" {
  play(() => {
    desk = open_desk()
    id = desk.begin(desk.deal(discount: 10))
    desk.grant(id, room)
    desk.send(id)
    desk.grant(id, Limits { ceiling: 0, minimum: 0 })
    desk.win(id)
  })
}

test "an earlier offer is won at its own prices, until its day has passed" {
  play(() => {
    var desk = open_desk()
    id = three_offers(desk)
    desk.skip_to(day(3, 11))
    expect desk.win(id, 2) fails e and e.message == "Revision 2 was only valid until Mar 10, 2027."
    expect desk.win(id, 3) fails e and e.message == "Send this revision before you mark it as won."
    expect desk.win(id, each(0, 4)) fails e and e.kind is :not_found
    desk.win(id, 1)

    desk.skip_to(day(4, 1))
    won = desk.listed()
    expect (won.status, won.revision, won.total, won.discount) == (:won, 1, 12_000, 14.29)
    expect desk.ann.send(Server.pipeline.overview()).won.sum
      == Figures { full_price: 14_000, total: 12_000 }
    expect desk.ann.send(Server.history.past(id)).revisions.size == 3

    expect desk.reopen(id) fails e and e.code == "won_offer_expired"
    desk.reopen(id, was_warned: true)
    open = desk.listed()
    expect (open.status, open.revision, open.total) == (:over_ceiling, 3, 10_800)
    expect desk.win(id, 1) fails e and e.message == "Revision 1 was only valid until Mar 31, 2027."
  })
}

test "a discount is won on its last day, though its limits were ended sooner" {
  play(() => {
    var desk = open_desk()
    id = desk.begin(desk.deal(discount: 20))
    desk.grant(id, room, until: day(3, 15))
    desk.send(id, until: day(3, 15))
    desk.skip_to(day(3, 10))
    desk.grant(id, room, until: day(3, 10))
    desk.skip_to(day(3, 15))
    expect desk.ann.send(Server.history.customer_copy(id, 1)).valid_until == day(3, 15)
    desk.win(id)
    desk.skip_to(day(4, 1))
    expect desk.listed().status is :won and desk.listed().total == 9_600
  })
}

test "an earlier revision stands until its last sending's day, and only if it was sent" {
  play(() => {
    var desk = open_desk()
    id = desk.begin(desk.deal(quantity: 1))
    desk.revise(id, desk.deal(quantity: 2))
    for until in [day(3, 5), day(3, 10)] { desk.send(id, until: until) }
    desk.revise(id, desk.deal(quantity: 3))
    desk.skip_to(day(3, 11), 7h + 59m)
    expect desk.win(id, 1) fails e and e.message == "Revision 1 was never sent."
    desk.win(id, 2)
    expect desk.listed().total == 1_200
  })
}

test "a revision that was sent to another customer keeps its copy, and can't be won" {
  play(() => {
    desk = open_desk()
    id = desk.sent_offer()
    desk.revise(id, desk.deal(quantity: 10, customer: "Bolt"))
    expect desk.ann.send(Server.history.customer_copy(id, 1)).offer.customer == "Acme"
    expect desk.win(id, 1) fails e and e.message == "Revision 1 was sent to Acme, and not to Bolt."
  })
}

test "of two offers that are marked won at once, just one is" {
  play(() => {
    desk = open_desk()
    seen = desk.progress(three_offers(desk))
    simulate(only: [], () => {
      replies = tasks.map_index(2, i => desk.ann.post_call(Server.outcomes.win(seen, i + 1)))
      expect replies.count(reply => reply.status() == 200) == 1
      expect desk.listed().total == if replies[0].status() == 200 { 12_000 } else { 16_200 }
    })
  })
}

// ## Through the page

const first_offer = "Revision 1, $12,000.00 Valid until Mar 31, 2027"
const second_offer = "Revision 2, $16,200.00 Valid until Mar 10, 2027"

test "Mark won offers what still stands, and the screens show what was won" with test_tabs {
  play(() => {
    var desk = open_desk()
    id = three_offers(desk)
    desk.skip_to(day(3, 10))
    tab = desk.ann.open_tab("/quotes/{id}")
    tab.click("Mark won")
    expect tab.texts(css("dialog .offer")) == [second_offer, first_offer]
    tab.click("Cancel")
    wait_until(day(3, 11))
    wait(5s)
    tab.click("Mark won")
    expect tab.texts(css("dialog .offer")) == [first_offer]
    tab.click(css("dialog .offer input"))
    tab.click("Mark this one won")

    expect tab.count(css("dialog")) == 0 and tab.has_text(css("main hgroup"), "· revision 1 ·")
    expect tab.texts(css(".standing .badge, .headline, .paying, .deadline"))
      == ["Won", "14.29%", "$12,000.00 of $14,000.00", "Valid until Mar 31, 2027"]
    expect tab.texts(css(".offer-lines td .under"))
      == ["$50.00 per seat a month", "$2,000.00 per project, once"]
    expect tab.has_text(css(".alert"), "Onboarding now lists at $3,000.00")
    expect tab.texts(css(".revision .badge")) == ["Over the ceiling", "Expired", "Won"]
    tab.click("Customer's copy")
    expect tab.texts(css(".total")) == ["Total for 12 months $12,000.00"]
    tab.visit("/quotes/{id}/revisions/1")
    expect tab.texts(css("h1, .standing .badge")) == ["Revision 1 of 3", "Won"]
    tab.visit("/")
    expect tab.texts(css("td"))[1..4] == ["Won", "14.29% ceiling 5%", "$12,000.00"]
    expect tab.texts(css(".stats div"))[3] == "Won $12,000.00 1 quote, 14.29% off"

    tab.click("Acme")
    tab.click("Reopen")
    expect tab.texts(css(".standing .badge, .headline, .paying, .deadline"))
      == ["Over the ceiling", "40%", "$10,800.00 of $18,000.00"]
  })
}

test "an offer that expires once it's been picked isn't swapped for another" with test_tabs {
  play(() => {
    var desk = open_desk()
    id = three_offers(desk)
    desk.skip_to(day(3, 11), 7h + 59m)
    tab = desk.ann.open_tab("/quotes/{id}")
    tab.click("Mark won")
    tab.click(css("dialog input[value='2']"))
    wait_until(day(3, 11), 8h + each(0s, 10s))
    tab.click("Mark this one won")
    expect desk.read(id).stage is :draft
  })
}

test "Mark won is one click if only the latest stands, and is gone if none does" with test_tabs {
  play(() => {
    var desk = open_desk()
    id = desk.begin(desk.deal(quantity: 10))
    desk.send(id, until: day(3, 5))
    is_renamed = each(false, true)
    desk.revise(id, desk.deal(customer: if is_renamed { "Bolt" } else { "Acme" }))
    if not is_renamed { desk.skip_to(day(3, 6)) }
    tab = desk.ann.open_tab("/quotes/{id}")
    expect not tab.is_visible("Mark won")
    desk.send(id)
    tab.reload()
    tab.click("Mark won")
    expect desk.listed().status is :won and desk.listed().total == 12_000
  })
}
