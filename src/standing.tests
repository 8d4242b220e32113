// Where a revision stands, which every screen has to agree on.
import test_tabs { BrowserTab, css }

// A draft's figures, as the screens write them.
pub data Written { discount: Text, total: Text, full_price: Text }

// Reads every screen that judges Ann's only quote, which is a first revision that hasn't been sent.
// `ceiling` is that of the limits that are in force, if any are.
pub fn expect_everywhere(
  tab: BrowserTab,
  id: Str,
  figures: Written,
  is_ready: Bool,
  ceiling: Text? = none,
) {
  Written { discount, total, full_price } = figures
  badge = if is_ready { "Ready to send" } else { "Needs limits" }
  for path in ["/revise", "/revisions/1", ""] {
    tab.visit("/quotes/{id}{path}")
    expect tab.texts(css(".standing .badge, .headline, .paying"))
      == [badge, discount, "{total} of {full_price}"]
    expect tab.count(css(".gauge")) == if ceiling is none { 0 } else { 2 }
  }

  expect tab.texts(css(".revision")) == ["Revision 1 {discount} {total} {badge}"]
  expect tab.is_visible("Mark sent and get copy") == is_ready
  tab.visit("/")
  expect tab.texts(css("td .badge")) == [badge]
  under_discount = ceiling.map(it => " ceiling {it}") else ""
  expect tab.texts(css("td:nth-child(3)")) == ["{discount}{under_discount}"]
  tally = if is_ready { "{total} 1 quote, {discount} off" } else { "— 0 quotes" }
  expect tab.texts(css(".stats div"))[1] == "Ready to send {tally}"
}
