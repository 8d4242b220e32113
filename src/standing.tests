// Where a revision stands, which every screen has to agree on.
import test_tabs { BrowserTab, css }
import server/scenarios { wait }
import ../share/listing { Listing }
import ../share/pricing { platform }
import ./desk { day, open_desk, room, wait_until }
import ./main { play }
import ./requests

with scenarios

// The badge, the effective discount, and the total of the full price.
pub fn shown_standing(tab: BrowserTab) -> List<Text> {
  tab.texts(css(".standing .badge, .headline, .paying"))
}

// A draft's figures, as the screens write them.
pub data Written { discount: Text, total: Text, full_price: Text }

// Reads every screen that judges Ann's only quote, which is a first revision that hasn't been sent.
// `ceiling` is that of the limits that are in force, if any are.
pub fn expect_everywhere(
  tab: BrowserTab,
  id: Str,
  figures: Written,
  is_ready: Bool,
  ceiling: Text? = none,
) {
  Written { discount, total, full_price } = figures
  badge = if is_ready { "Ready to send" } else { "Needs limits" }
  for path in ["/revise", "/revisions/1", ""] {
    tab.visit("/quotes/{id}{path}")
    expect shown_standing(tab) == [badge, discount, "{total} of {full_price}"]
    expect tab.count(css(".gauge")) == if ceiling is none { 0 } else { 2 }
  }

  expect tab.texts(css(".revision")) == ["Revision 1 {discount} {total} {badge}"]
  expect tab.is_visible("Mark sent and get copy") == is_ready
  tab.visit("/")
  expect tab.texts(css("td .badge")) == [badge]
  under_discount = ceiling.map(it => " ceiling {it}") else ""
  expect tab.texts(css("td:nth-child(3)")) == ["{discount}{under_discount}"]
  tally = if is_ready { "{total} 1 quote, {discount} off" } else { "— 0 quotes" }
  expect tab.texts(css(".stats div"))[1] == "Ready to send {tally}"
}

// ## When an old price counts

const at_60 = Listing { ..platform, price: 60 }

const price_notice = "Platform now lists at $60.00 per seat a month. This quote keeps its price of $50.00 per seat a month."

const behind_the_list =
  "Platform is quoted at $50.00 per seat a month, but now lists at $60.00 per seat a month."

test "an old price doesn't count against a sent offer until that has expired" with test_tabs {
  play(() => {
    var desk = open_desk()
    id = desk.begin(desk.deal(quantity: 10))
    desk.send(id, until: day(3, 10))
    desk.relist(desk.seats, at_60)
    desk.skip_to(day(3, 10))
    tab = desk.ann.open_tab("/quotes/{id}")
    expect tab.texts(css(".standing .badge, .reasons p, .alert"))
      == ["Sent", "At full price, it needs no signature.", price_notice]
    expect tab.texts(css(".primary:not(.badge)")) == ["Mark won"]

    wait_until(day(3, 11))
    wait(5s)
    expect tab.texts(css(".primary:not(.badge)")) == ["Ask a manager"]
    for path in ["", "/revisions/1"] {
      tab.visit("/quotes/{id}{path}")
      expect tab.texts(css(".standing .badge, .reasons p, .alert"))
        == ["Expired", "An old price can't go out until a manager grants limits.", behind_the_list]
    }
  })
}

test "it's a notice on the offer that was won, and a reason on the draft that's reopened"
    with test_tabs {
  play(() => {
    desk = open_desk()
    id = desk.sent_offer()
    desk.revise(id, desk.deal(discount: 10, quantity: 30))
    desk.relist(desk.seats, at_60)
    desk.ask(id, room)
    desk.win(id, 1)
    tab = desk.ann.open_tab("/quotes/{id}")
    expect shown_standing(tab) == ["Won", "0%", "$6,000.00 of $6,000.00"]
    expect tab.texts(css(".reasons p, .alert")) == [price_notice]
    expect tab.texts(css(".revision .badge")) == ["Needs limits", "Won"]
    expect desk.mo.send(Server.requests.list()).is_empty()

    tab.click("Reopen")
    expect shown_standing(tab) == ["Needs limits", "10%", "$16,200.00 of $18,000.00"]
    expect tab.texts(css(".reasons p, .alert"))
      == ["A discount or an old price can't go out until a manager grants limits.", behind_the_list]
    expect tab.count(css(".request")) == 0
  })
}
