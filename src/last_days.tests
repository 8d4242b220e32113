// Limits that end.
import calls { Seen }
import test_tabs { css }
import server/scenarios { becomes_true, wait }
import ./account { signed_in }
import ./approvals
import ./desk { Desk, day, open_desk, room, wait_until }
import ./drafting
import ./main { play }
import ./standing { Written, expect_everywhere }

with scenarios

const last_day = "Last day (optional)"

// Returns a draft at 20% off, $9,600, whose limits last until March 15.
fn signed_until_the_15th(desk: Desk) -> Text {
  id = desk.begin(desk.deal(discount: 20))
  desk.grant(id, room, until: day(3, 15))
  id
}

test "limits count all through their last day, and then nowhere" with test_tabs {
  play(() => {
    var desk = open_desk()
    id = signed_until_the_15th(desk)
    desk.skip_to(day(3, 16), 7h + 58m)
    tab = desk.ann.open_tab("/quotes/{id}")
    expect tab.texts(css(".signature"))
      == ["Limits signed by mo on Mar 1, 2027. Their last day is Mar 15, 2027."]
    figures = Written { discount: "20%", total: "$9,600.00", full_price: "$12,000.00" }
    expect_everywhere(tab, id, figures, is_ready: true, ceiling: "20%")

    // An open screen follows, though nobody has saved anything.
    wait_until(day(3, 16), 8h)
    expect becomes_true(5s, () => tab.texts(css("td .badge")) == ["Needs limits"])
    expect_everywhere(tab, id, figures, is_ready: false)
    tab.click("Acme")
    expect tab.texts(css(".signature"))
      == ["Limits signed by mo on Mar 1, 2027. They ended on Mar 15, 2027."]
    expect desk.send(id) fails e and e.message.contains("until a manager grants limits")
  })
}

test "limits that have ended keep their customer, and don't hold back the full price" {
  play(() => {
    var desk = open_desk()
    id = signed_until_the_15th(desk)
    desk.skip_to(day(3, 16))
    expect desk.revise(id, desk.deal(customer: "Bolt")) fails e
      and e.message.contains("granted for Acme")
    desk.revise(id, desk.deal(quantity: each(20, 1)))
    desk.send(id)
  })
}

test "the same limits can be asked for again, and are only extended on purpose" with test_tabs {
  play(() => {
    var desk = open_desk()
    id = signed_until_the_15th(desk)
    desk.skip_to(day(3, 16))
    ann = desk.ann.open_tab("/quotes/{id}")
    ann.click("Ask a manager")
    expect not ann.is_visible(last_day)
    ann.click("Ask")
    ann.close()

    mo = desk.mo.open_tab("/requests")
    expect mo.texts(css("article .badge")) == ["Needs limits"]
    mo.click("Review Acme")
    mo.click("Grant limits")
    expect ["Discount ceiling (%)", "Minimum total ($)", last_day].map(it => mo.value(it))
      == ["20.00", "9000.00", "2027-03-15"]
    expect mo.count(css(".outlook")) == 0
    mo.click("Sign and grant")
    expect mo.is_visible("Choose Mar 16, 2027 or later, or leave the last day blank.")
    expect desk.read(id).limits is none

    (typed, until) = each(("2027-04-30", ", valid until Apr 30, 2027"), ("", ""))
    mo.type(last_day, typed)
    mo.click("Sign and grant")
    expect mo.texts(css(".revision")) == ["Revision 1 20% $9,600.00 Ready to send"]
    mo.click("Activity")
    limits_text = "a ceiling of 20% and a minimum of $9,000.00"
    expect mo.texts(css(".activity p"))[..3] == [
      "mo granted {limits_text}{until}.",
      "ann asked for {limits_text}.",
      "mo granted {limits_text}, valid until Mar 15, 2027.",
    ]

    mo.close()
    desk.skip_to(day(3, 16).plus_months(12) else never)
    expect (desk.read(id).limits == room) == typed.is_empty()
  })
}

test "a manager who only edits the ceiling keeps the last day" with test_tabs {
  play(() => {
    desk = open_desk()
    id = signed_until_the_15th(desk)
    tab = desk.mo.open_tab("/quotes/{id}")
    tab.click("Change limits")
    tab.type(last_day, each("", "2027-12-31"))
    tab.press("escape")
    tab.click("Change limits")
    tab.type("Discount ceiling (%)", "25")
    tab.click("Sign and grant")
    expect desk.read(id).limits?.ceiling == 25
    expect desk.read(id).signature?.last_day == day(3, 15)
  })
}

test "a last day that's half rubbed out isn't taken for a blank one" with test_tabs {
  set_time_limit(2m)
  play(() => {
    desk = open_desk()
    id = signed_until_the_15th(desk)
    tab = desk.mo.open_tab("/quotes/{id}")
    tab.click("Change limits")

    // Asking about the layout has this run in Chromium, whose date fields have parts.
    expect not tab.overflows_horizontally(css("dialog"))
    tab.press_in(last_day, "backspace")
    expect tab.value(last_day).is_empty()
    tab.click("Sign and grant")
    expect tab.count(css("dialog")) == 1 and desk.read(id).signature?.last_day == day(3, 15)
  })
}

test "a manager is stopped once if another moves the last day meanwhile" with test_tabs {
  play(() => {
    desk = open_desk()
    id = signed_until_the_15th(desk)
    tab = desk.mo.open_tab("/quotes/{id}")
    tab.click("Change limits")
    Desk { ..desk, mo: signed_in("admin") }.grant(id, room, until: day(3, 2))
    wait(each(0s, 15s))
    tab.click("Sign and grant")
    expect tab.has_text(css("body"), "has changed since")
    expect desk.read(id).signature?.last_day == day(3, 2)
  })
}

test "a last day is today or later, and only another manager sets it" {
  play(() => {
    desk = open_desk()
    id = desk.begin(desk.deal(discount: 20))
    expect desk.grant(id, room, until: day(2, 28)) fails e and e.kind is :invalid
    desk.grant(id, room, until: day(3, 1))
    extending = Server.approvals.grant(Seen.of(desk.read(id).review), room, none, "")
    expect desk.ann.send(extending) fails e and e.kind is :forbidden

    own = desk.mo.send(Server.drafting.create(desk.deal(discount: 20)))
    Desk { ..desk, mo: signed_in("admin") }.grant(own, room, until: day(3, 15))
    expect desk.grant(own, room, until: day(3, 31)) fails e and e.kind is :forbidden
  })
}

test "the limits that a quote has can only be asked for if they have a last day" {
  play(() => {
    desk = open_desk()
    id = signed_until_the_15th(desk)
    desk.ask(id, room)
    desk.grant(id, room)
    expect desk.ask(id, room) fails e and e.message == "This quote already has those limits."
  })
}
