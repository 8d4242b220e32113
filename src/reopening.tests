// Reopening a quote that was won or lost.
import test_tabs { BrowserTab, css }
import server/scenarios { wait }
import ../share/limits { Limits }
import ./desk { day, open_desk, room, wait_until }
import ./history
import ./main { play }
import ./standing { shown_standing }

with scenarios

fn badge(tab: BrowserTab) -> List<Text> { tab.texts(css(".standing .badge")) }

test "closing a quote drops its request, and nothing changes until it's reopened" {
  play(() => {
    desk = open_desk()
    id = desk.begin(desk.deal())
    desk.ask(id, room)
    desk.lose(id)
    expect desk.read(id).request is none
    expect desk.revise(id, desk.deal(discount: 5)) fails e and e.message.contains("closed as lost")
    expect desk.send(id) fails e and e.message.contains("closed as lost")
    expect desk.grant(id, room) fails e and e.message.contains("closed as lost")
    expect desk.ask(id, room) fails e and e.message.contains("closed as lost")
    desk.reopen(id)
    desk.revise(id, desk.deal(discount: 5))
  })
}

test "reopening undoes a mistaken Mark lost, even after the limits were tightened" {
  play(() => {
    desk = open_desk()
    id = desk.begin(desk.deal(discount: 10))
    desk.grant(id, room)
    desk.send(id)
    desk.grant(id, Limits { ceiling: 0, minimum: 0 })
    desk.lose(id)
    desk.reopen(id)
    expect desk.read(id).stage == :sent
    desk.win(id)
  })
}

test "reopening goes back to the latest revision, as sent or expired if it was sent" {
  play(() => {
    var desk = open_desk()
    id = desk.begin(desk.deal())
    desk.send(id, until: day(3, 31))
    desk.revise(id, desk.deal(quantity: 5))
    desk.send(id, until: day(3, 10))
    desk.win(id, 1)
    is_late = each(false, true)
    desk.skip_to(day(3, if is_late { 11 } else { 10 }))
    desk.reopen(id)
    expect desk.listed().status == if is_late { :expired } else { :sent }
    expect desk.listed().total == 3_000
  })
}

test "a lost quote reopens with one click after its day" with test_tabs {
  play(() => {
    var desk = open_desk()
    id = desk.sent_offer()
    desk.lose(id)
    desk.skip_to(day(4, 1))
    tab = desk.ann.open_tab("/quotes/{id}")
    tab.click("Reopen")
    expect tab.count(css("dialog")) == 0 and badge(tab) == ["Expired"]
  })
}

test "a quote that's lost after a win was undone shows its latest revision" with test_tabs {
  play(() => {
    var desk = open_desk()
    id = desk.sent_offer()
    desk.revise(id, desk.deal(quantity: 30))
    desk.win(id, 1)
    desk.reopen(id)
    desk.lose(id)
    desk.skip_to(day(4, 1))
    tab = desk.ann.open_tab("/")
    expect tab.has_text(css("td:first-child"), "· revision 2")
    expect tab.texts(css("td"))[1..4] == ["Lost", "0%", "$18,000.00"]
    tab.click("Acme")
    expect tab.has_text(css("main hgroup"), "· revision 2 ·")
    expect shown_standing(tab) == ["Lost", "0%", "$18,000.00 of $18,000.00"]
    expect tab.texts(css(".revision .badge")) == ["Ready to send", "Expired"]

    tab.click("Reopen")
    expect tab.count(css("dialog")) == 0 and badge(tab) == ["Ready to send"]
    expect not tab.is_visible("Mark won")
  })
}

test "a Mark lost that arrives late doesn't undo a newer Reopen" with test_tabs {
  play(() => {
    desk = open_desk()
    id = desk.begin(desk.deal())
    tab = desk.ann.open_tab("/quotes/{id}")
    tab.set_network(:late_request(10s))
    tab.click("Mark lost")
    desk.lose(id)
    desk.reopen(id)
    wait(20s)
    expect desk.read(id).stage == :draft
  })
}

// ## The warning that a deal can't be won again

fn warns_of(tab: BrowserTab, number: Int, deadline: Str) -> Bool {
  tab.has_text(
    css("dialog"),
    "Revision {number} was only valid until {deadline}. This offer has expired, and can't be marked won again as it stands.",
  )
}

test "Reopen is one click on the won offer's last day, and warns on the next" with test_tabs {
  play(() => {
    var desk = open_desk()
    id = desk.sent_offer()
    desk.win(id)
    desk.skip_to(day(3, 31))
    tab = desk.ann.open_tab("/quotes/{id}")
    tab.click("Reopen")
    expect tab.count(css("dialog")) == 0 and badge(tab) == ["Sent"]
    tab.click("Mark won")

    wait_until(day(4, 1))
    past = desk.ann.send(Server.history.past(id))
    tab.click("Reopen")
    expect warns_of(tab, 1, "Mar 31, 2027")
    if each(false, true) { tab.click("Cancel") } else { tab.press("escape") }
    expect tab.count(css("dialog")) == 0 and badge(tab) == ["Won"] and desk.won_total() == 6_000
    expect desk.ann.send(Server.history.past(id)) == past

    tab.click("Reopen")
    tab.click("Reopen anyway")
    expect badge(tab) == ["Expired"] and desk.won_total() is none
    expect not tab.is_visible("Mark won")
  })
}

test "the warning goes by the last day of the offer that was won" with test_tabs {
  play(() => {
    var desk = open_desk()
    id = desk.begin(desk.deal(quantity: 10))
    for until in [day(3, 5), day(3, 20)] { desk.send(id, until: until) }
    desk.revise(id, desk.deal())
    desk.send(id, until: day(3, each(10, 31)))
    desk.win(id, 1)
    is_late = each(false, true)
    desk.skip_to(day(3, if is_late { 21 } else { 20 }))
    tab = desk.ann.open_tab("/quotes/{id}")
    tab.click("Reopen")
    expect if is_late { warns_of(tab, 1, "Mar 20, 2027") } else { tab.count(css("dialog")) == 0 }
    expect (desk.read(id).stage is :won) == is_late
  })
}

test "a Reopen that's pressed in time but arrives too late still warns" with test_tabs {
  play(() => {
    var desk = open_desk()
    id = desk.sent_offer()
    desk.win(id)
    desk.skip_to(day(4, 1), 7h + 59m)
    tab = desk.ann.open_tab("/quotes/{id}")
    wait_until(day(4, 1), 8h - 2s)
    tab.set_network(:late_request(5s))
    tab.click("Reopen")
    tab.set_network(:ok)
    wait(30s)
    expect warns_of(tab, 1, "Mar 31, 2027") and desk.won_total() == 6_000
  })
}

test "going ahead doesn't undo a win that came after the warning" with test_tabs {
  play(() => {
    var desk = open_desk()
    id = desk.sent_offer()
    desk.win(id)
    desk.skip_to(day(4, 1))
    tab = desk.ann.open_tab("/quotes/{id}")
    tab.click("Reopen")
    desk.reopen(id, was_warned: true)
    desk.send(id)
    desk.win(id)
    wait(each(0s, 10s))
    if tab.is_visible("Reopen anyway") { tab.click("Reopen anyway") }
    expect desk.won_total() == 6_000
  })
}
