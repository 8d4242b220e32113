// How long an offer stands.
import tasks
import test_tabs { BrowserTab, css, open_blank_tab }
import server/scenarios { becomes_true }
import ../share/limits { Limits }
import ../share/listing { Listing }
import ../share/pricing { platform }
import ./account { sign_in_by_form }
import ./desk { Desk, day, open_desk, room, wait_until }
import ./history
import ./main { play }
import ./outcomes

with scenarios

const a_cent_more = Listing { ..platform, price: 50.01 }

fn open_send_form(desk: Desk, id: Str) -> BrowserTab {
  tab = desk.ann.open_tab("/quotes/{id}")
  tab.click("Mark sent and get copy")
  tab
}

test "sending asks for a day, which the copy, the quote and its revisions show" with test_tabs {
  play(() => {
    desk = open_desk()
    id = desk.begin(desk.deal(quantity: 10))
    tab = open_send_form(desk, id)
    expect tab.value("Valid until") == "2027-03-31"
    for refused in ["2027-02-28", "2027-05-31"] {
      tab.type("Valid until", refused)
      tab.click("Mark sent")
      expect tab.is_visible("Choose a day from Mar 1, 2027 to May 30, 2027.")
      expect desk.read(id).stage is :draft
    }

    (typed, shown) =
      each(("2027-03-01", "Mar 1"), ("2027-03-31", "Mar 31"), ("2027-05-30", "May 30"))
    tab.type("Valid until", typed)
    tab.click("Mark sent")
    expect tab.address().ends_with("/copies/1")
    for path in ["/copies/1", "/revisions/1", ""] {
      tab.visit("/quotes/{id}{path}")
      expect tab.texts(css(".deadline")) == ["Valid until {shown}, 2027"]
    }

    expect tab.texts(css(".verdict")) == ["Sent Valid until {shown}, 2027"]
  })
}

test "the days are the desk's, wherever the reader is" with test_tabs {
  play(() => {
    var desk = open_desk()
    id = desk.begin(desk.deal())
    desk.skip_to(day(7, 2), 7h + 30m)
    tab = open_blank_tab()
    tab.set_time_zone(each("Asia/Tokyo", "America/Los_Angeles"))
    tab.visit("/quotes/{id}")
    sign_in_by_form(tab, "ann", "a-password")
    tab.click("Mark sent and get copy")
    expect tab.value("Valid until") == "2027-07-31"
    tab.type("Valid until", "2027-07-01")
    tab.click("Mark sent")
    expect tab.texts(css(".facts p"))[1..3] == ["Jul 1, 2027", "Valid until Jul 1, 2027"]
  })
}

test "a discount or an old price can't stand for longer than its limits" with test_tabs {
  play(() => {
    desk = open_desk()
    is_discounted = each(true, false)
    id = desk.begin(desk.deal(discount: if is_discounted { 20 } else { none }))
    if not is_discounted { desk.relist(desk.seats, a_cent_more) }
    desk.grant(id, room, until: day(3, 15))
    expect desk.send(id, until: day(3, 16)) fails e
      and e.message == "Choose a day from Mar 1, 2027 to Mar 15, 2027, the last day of its limits."
    tab = open_send_form(desk, id)
    expect tab.value("Valid until") == "2027-03-15"
    expect tab.is_visible("It can be valid until Mar 15, 2027 at the latest, when its limits end.")
    tab.click("Mark sent")
    expect tab.texts(css(".deadline")) == ["Valid until Mar 15, 2027"]
  })
}

test "limits that last longer still allow only 90 days" {
  play(() => {
    desk = open_desk()
    id = desk.begin(desk.deal(discount: 20))
    desk.grant(id, room, until: each(none, day(5, 30), day(12, 31)))
    expect desk.send(id, until: day(5, 31)) fails e and e.kind is :invalid
    desk.send(id, until: day(5, 30))
  })
}

test "an offer at full price may outlast the quote's limits" {
  play(() => {
    var desk = open_desk()
    id = desk.begin(desk.deal(discount: 20))
    desk.grant(id, room, until: day(3, 15))
    (today, furthest, too_far) =
      each((day(3, 15), day(6, 13), day(6, 14)), (day(3, 16), day(6, 14), day(6, 15)))
    desk.skip_to(today)
    desk.revise(id, desk.deal())
    expect desk.send(id, until: too_far) fails e and e.kind is :invalid
    desk.send(id, until: furthest)
  })
}

test "later limits, prices and revisions don't move a deadline" {
  play(() => {
    var desk = open_desk()
    id = desk.begin(desk.deal(discount: 20))
    desk.grant(id, room, until: day(3, 15))
    desk.send(id)
    desk.skip_to(day(3, 10))
    desk.grant(id, room, until: each(day(3, 10), day(4, 30)))
    desk.relist(desk.seats, a_cent_more)
    desk.skip_to(day(3, 15))
    expect desk.read(id).valid_until == day(3, 15)
    desk.revise(id, desk.deal())
    expect desk.read(id).valid_until is none
    expect desk.ann.send(Server.history.customer_copy(id, 1)).valid_until == day(3, 15)
  })
}

// ## Expiring, and sending again

test "an offer can be won in the last minute of its day, and then never expires" with test_tabs {
  play(() => {
    var desk = open_desk()
    id = desk.sent_offer()
    desk.skip_to(day(4, 1), 7h + 59m)
    tab = desk.ann.open_tab("/quotes/{id}")
    tab.click("Mark won")
    wait_until(day(4, 1), 8h + 1m)
    expect tab.texts(css(".standing .badge")) == ["Won"]
    tab.visit("/")
    expect tab.texts(css("td .badge")) == ["Won"]
    expect tab.texts(css(".stats div"))[3] == "Won $6,000.00 1 quote, 0% off"
  })
}

test "after that it's expired, but open, and reopening gives it no more time" with test_tabs {
  play(() => {
    var desk = open_desk()
    id = desk.sent_offer()
    desk.send(desk.begin(desk.deal(quantity: 1, customer: "Bolt")), until: day(4, 1))
    desk.skip_to(day(4, 1), 7h + 59m)
    tab = desk.ann.open_tab("/quotes/{id}")
    expect tab.texts(css(".standing .badge")) == ["Sent"]
    wait_until(day(4, 1), 8h)
    expect desk.win(id) fails e and e.message.contains("was only valid until Mar 31, 2027.")
    expect becomes_true(5s, () => tab.texts(css("main .badge")) == ["Expired", "Expired"])

    for button in ["Mark lost", "Reopen"] { tab.click(button) }
    expect tab.texts(css(".actions > *"))
      == ["Customer's copy", "Mark lost", "Revise", "Send again"]
    for path in ["", "/revisions/1"] {
      tab.visit("/quotes/{id}{path}")
      expect tab.texts(css(".standing .badge, .deadline"))
        == ["Expired", "Was valid until Mar 31, 2027"]
    }

    tab.click("Customer's copy")
    expect tab.texts(css(".deadline")) == ["Valid until Mar 31, 2027"]
    tab.visit("/?filter=status:expired")
    expect tab.texts(css("td strong, td .badge")) == ["Acme", "Expired"]
    expect tab.texts(css(".stats div"))[..2]
      == ["Open $6,600.00 2 quotes, 0% off", "Ready to send — 0 quotes"]
    tab.visit("/?filter=status:sent")
    expect tab.texts(css("td strong")) == ["Bolt"]
  })
}

test "an expired revision is sent again under its own number" with test_tabs {
  play(() => {
    var desk = open_desk()
    id = desk.sent_offer()
    desk.skip_to(day(4, 5))
    tab = desk.ann.open_tab("/quotes/{id}")
    tab.click("Send again")
    expect tab.value("Valid until") == "2027-05-05"
    tab.click("Mark sent")
    expect tab.texts(css(".facts p"))[1..3] == ["Apr 5, 2027", "Valid until May 5, 2027"]
    tab.click("Back to the quote")
    expect tab.texts(css(".revision")) == ["Revision 1 0% $6,000.00 Sent Valid until May 5, 2027"]
    tab.click("Activity")
    expect tab.texts(css(".activity p")) == [
      "ann sent revision 1, valid until May 5, 2027.",
      "ann sent revision 1, valid until Mar 31, 2027.",
      "ann saved revision 1.",
    ]

    for no_later in [day(5, 5), day(5, 4)] {
      expect desk.send(id, until: no_later) fails e
        and e.message == "Choose a day from May 6, 2027 to Jul 4, 2027."
    }

    tab.click("Send again")
    expect tab.value("Valid until") == "2027-05-06"
  })
}

const needs_a_manager = "It can't be sent again with a later day until a manager signs for that."

test "an old price can't be sent again without limits" with test_tabs {
  play(() => {
    var desk = open_desk()
    id = desk.sent_offer()
    (today, badge) = each((day(4, 5), "Expired"), (day(3, 20), "Sent"))
    desk.skip_to(today)
    desk.relist(desk.seats, a_cent_more)
    expect desk.send(id, until: day(5, 5)) fails e and e.message.contains("An old price can't")
    tab = desk.ann.open_tab("/quotes/{id}")
    expect tab.texts(css(".standing .badge")) == [badge]
    expect tab.is_visible(needs_a_manager) and not tab.is_visible("Send again")
    expect tab.screen().split_text("$50.01").list().size == 2

    desk.grant(id, Limits { ceiling: 0, minimum: 0 }, until: day(4, 30))
    expect desk.send(id, until: day(5, 1)) fails e and e.kind is :invalid
    desk.send(id, until: day(4, 30))
  })
}

test "a discount isn't sent again beyond its limits, or under tighter ones" with test_tabs {
  play(() => {
    desk = open_desk()
    id = desk.begin(desk.deal(discount: 20))
    desk.grant(id, room, until: day(3, 15))
    desk.send(id)
    is_tightened = each(false, true)
    if is_tightened { desk.grant(id, Limits { ceiling: 5, minimum: 0 }) }
    why = if is_tightened { "over the 5% ceiling" } else { "the latest day that it can have" }
    expect desk.send(id, until: day(3, 16)) fails e and e.message.contains(why)
    tab = desk.ann.open_tab("/quotes/{id}")
    expect tab.is_visible(needs_a_manager) and not tab.is_visible("Send again")
  })
}

test "of two sendings at once, one is told of the other, and the copy has the day that was saved" {
  play(() => {
    desk = open_desk()
    id = desk.sent_offer()
    (seen, days) = (desk.progress(id), [day(4, 10), day(4, 20)])
    simulate(only: [], () => {
      replies = tasks.map_index(2, i => desk.ann.post_call(Server.outcomes.send(seen, days[i])))
      expect replies.count(reply => reply.status() == 200) == 1
      winner = replies.find_where(reply => reply.status() == 200) else never
      expect desk.ann.send(Server.history.customer_copy(id, 1)).valid_until == days[winner]
    })
  })
}
