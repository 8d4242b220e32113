// How long an offer stands.
import test_tabs { BrowserTab, css, open_blank_tab }
import server/scenarios
import ../share/limits { Limits }
import ../share/listing { Listing }
import ../share/pricing { platform }
import ./account { sign_in_by_form }
import ./desk { Desk, day, open_desk }
import ./history
import ./main { play }

with scenarios

const room = Limits { ceiling: 20, minimum: 9_000 }
const a_cent_more = Listing { ..platform, price: 50.01 }

fn open_send_form(desk: Desk, id: Str) -> BrowserTab {
  tab = desk.ann.open_tab("/quotes/{id}")
  tab.click("Mark sent and get copy")
  tab
}

test "sending asks for a day, which the copy, the quote and its revisions show" with test_tabs {
  play(() => {
    desk = open_desk()
    id = desk.begin(desk.deal(quantity: 10))
    tab = open_send_form(desk, id)
    expect tab.value("Valid until") == "2027-03-31"
    for refused in ["2027-02-28", "2027-05-31"] {
      tab.type("Valid until", refused)
      tab.click("Mark sent")
      expect tab.is_visible("Choose a day from Mar 1, 2027 to May 30, 2027.")
      expect desk.read(id).stage is :draft
    }

    (typed, shown) =
      each(("2027-03-01", "Mar 1"), ("2027-03-31", "Mar 31"), ("2027-05-30", "May 30"))
    tab.type("Valid until", typed)
    tab.click("Mark sent")
    expect tab.address().ends_with("/copies/1")
    for path in ["/copies/1", "/revisions/1", ""] {
      tab.visit("/quotes/{id}{path}")
      expect tab.texts(css(".deadline")) == ["Valid until {shown}, 2027"]
    }

    expect tab.texts(css(".verdict")) == ["Sent Valid until {shown}, 2027"]
  })
}

test "the days are the desk's, wherever the reader is" with test_tabs {
  play(() => {
    var desk = open_desk()
    id = desk.begin(desk.deal())
    desk.skip_to(day(7, 2), 7h + 30m)
    tab = open_blank_tab()
    tab.set_time_zone(each("Asia/Tokyo", "America/Los_Angeles"))
    tab.visit("/quotes/{id}")
    sign_in_by_form(tab, "ann", "a-password")
    tab.click("Mark sent and get copy")
    expect tab.value("Valid until") == "2027-07-31"
    tab.type("Valid until", "2027-07-01")
    tab.click("Mark sent")
    expect tab.texts(css(".facts p"))[1..3] == ["Jul 1, 2027", "Valid until Jul 1, 2027"]
  })
}

test "a discount or an old price can't stand for longer than its limits" with test_tabs {
  play(() => {
    desk = open_desk()
    is_discounted = each(true, false)
    id = desk.begin(desk.deal(discount: if is_discounted { 20 } else { none }))
    if not is_discounted { desk.relist(desk.seats, a_cent_more) }
    desk.grant(id, room, until: day(3, 15))
    expect desk.send(id, until: day(3, 16)) fails e
      and e.message == "Choose a day from Mar 1, 2027 to Mar 15, 2027, the last day of its limits."
    tab = open_send_form(desk, id)
    expect tab.value("Valid until") == "2027-03-15"
    expect tab.is_visible("It can be valid until Mar 15, 2027 at the latest, when its limits end.")
    tab.click("Mark sent")
    expect tab.texts(css(".deadline")) == ["Valid until Mar 15, 2027"]
  })
}

test "limits that last longer still allow only 90 days" {
  play(() => {
    desk = open_desk()
    id = desk.begin(desk.deal(discount: 20))
    desk.grant(id, room, until: each(none, day(5, 30), day(12, 31)))
    expect desk.send(id, until: day(5, 31)) fails e and e.kind is :invalid
    desk.send(id, until: day(5, 30))
  })
}

test "an offer at full price may outlast the quote's limits" {
  play(() => {
    var desk = open_desk()
    id = desk.begin(desk.deal(discount: 20))
    desk.grant(id, room, until: day(3, 15))
    (today, furthest, too_far) =
      each((day(3, 15), day(6, 13), day(6, 14)), (day(3, 16), day(6, 14), day(6, 15)))
    desk.skip_to(today)
    desk.revise(id, desk.deal())
    expect desk.send(id, until: too_far) fails e and e.kind is :invalid
    desk.send(id, until: furthest)
  })
}

test "later limits, prices and revisions don't move a deadline" {
  play(() => {
    var desk = open_desk()
    id = desk.begin(desk.deal(discount: 20))
    desk.grant(id, room, until: day(3, 15))
    desk.send(id)
    desk.skip_to(day(3, 10))
    desk.grant(id, room, until: each(day(3, 10), day(4, 30)))
    desk.relist(desk.seats, a_cent_more)
    desk.skip_to(day(3, 15))
    expect desk.read(id).valid_until == day(3, 15)
    desk.revise(id, desk.deal())
    expect desk.read(id).valid_until is none
    expect desk.ann.send(Server.history.customer_copy(id, 1)).valid_until == day(3, 15)
  })
}
