// Asking for limits and answering, through the page.
import test_tabs { BrowserTab, css }
import server/scenarios { becomes_true, wait }
import ../share/limits { Limits }
import ../share/money { Amount, Percent }
import ../share/offer { Quantity }
import ./approvals
import ./desk { open_desk, room }
import ./drafting
import ./main { play }

with scenarios

fn typed_limits(tab: BrowserTab) -> (Text, Text) {
  (tab.value("Discount ceiling (%)"), tab.value("Minimum total ($)"))
}

test "a salesperson asks, and a manager grants a little less" with test_tabs {
  play(() => {
    desk = open_desk()
    ann = desk.ann.open_tab("/quotes/{desk.begin(desk.deal(discount: 10))}")
    expect not ann.is_visible("Grant limits")
    ann.click("Ask a manager")
    expect ann.value("Discount ceiling (%)") == "10.00"
      and ann.value("Minimum total ($)") == "10800.00"
    ann.type("Discount ceiling (%)", "20")
    ann.type("Minimum total ($)", "9000")
    ann.type("Note", "They have a rival bid.")
    ann.click("Ask")
    expect ann.is_visible("ann asked for a ceiling of 20% and a minimum of $9,000.00.")

    mo = desk.mo.open_tab("/requests")
    expect mo.texts(css("nav .badge")) == ["1"] and mo.is_visible("They have a rival bid.")
    expect mo.texts(css("dd")) == ["10%", "20%", "$10,800.00", "$9,000.00"]
    mo.click("Review Acme")
    mo.click("Grant limits")
    mo.type("Discount ceiling (%)", "15")
    expect mo.has_text(css(".outlook"), "Up to $600.00 more can come off")
    mo.click("Sign and grant")
    expect mo.count(css("nav .badge")) == 0 and mo.count(css("dialog")) == 0

    expect becomes_true(15s, () => ann.is_visible("Limits signed by mo on Mar 1, 2027."))
    expect ann.texts(css(".gauge")) == ["Discount ceiling 15%", "Minimum total $9,000.00"]
  })
}

test "asking for more room starts from the least change that's needed" with test_tabs {
  play(() => {
    desk = open_desk()
    id = desk.begin(desk.deal(discount: 10, quantity: 10))
    desk.grant(id, room)
    tab = desk.ann.open_tab("/quotes/{id}")
    tab.click("Ask for more room")
    expect tab.value("Discount ceiling (%)") == "20.00"
      and tab.value("Minimum total ($)") == "5400.00"
  })
}

test "a first grant that nobody asked for starts from what the draft needs" with test_tabs {
  play(() => {
    desk = open_desk()
    tab = desk.mo.open_tab("/quotes/{desk.begin(desk.deal(discount: 10))}")
    tab.click("Grant limits")
    expect typed_limits(tab) == ("10.00", "10800.00")
  })
}

test "a manager declines, and the salesperson sees why" with test_tabs {
  play(() => {
    desk = open_desk()
    id = desk.begin(desk.deal(discount: 10))
    desk.ask(id, room)
    tab = desk.mo.open_tab("/quotes/{id}")
    tab.click("Decline")
    tab.type("Note", "x".repeat(501))
    tab.click("Decline request")
    expect tab.is_visible("Keep the note to 500 characters.")
    tab.type("Note", "Try a longer term.")
    tab.click("Decline request")
    expect desk.ann.open_tab("/quotes/{id}").texts(css(".request p"))
      == ["mo declined the request.", "Try a longer term."]
    tab.visit("/requests")
    expect tab.is_visible("Nobody is waiting for you.") and desk.read(id).signature is none
  })
}

test "a quote shows just the latest answer, unless that's a grant with no note" with test_tabs {
  play(() => {
    desk = open_desk()
    id = desk.begin(desk.deal(discount: 10, quantity: 10))
    desk.ask(id, Limits { ceiling: 10, minimum: 5_400 })
    desk.decline(id, note: "Too deep")
    tab = desk.ann.open_tab("/quotes/{id}")
    expect tab.texts(css(".request p")) == ["mo declined the request.", "Too deep"]

    desk.grant(id, Limits { ceiling: 10, minimum: 5_000 }, note: "Last offer")
    tab.reload()
    expect tab.texts(css(".request p"))
      == ["mo granted a ceiling of 10% and a minimum of $5,000.00.", "Last offer"]

    desk.grant(id, Limits { ceiling: 12, minimum: 5_000 })
    tab.reload()
    expect tab.texts(css(".gauge, .signature, .request"))
      == ["Discount ceiling 12%", "Minimum total $5,000.00", "Limits signed by mo on Mar 1, 2027."]
  })
}

test "a manager is stopped once if the quote changes while they're signing" with test_tabs {
  play(() => {
    desk = open_desk()
    id = desk.begin(desk.deal(discount: 10))
    tab = desk.mo.open_tab("/quotes/{id}")
    tab.click("Grant limits")
    desk.ask(id, Limits { ceiling: 90, minimum: 0 })
    wait(each(0s, 15s))
    tab.click("Sign and grant")
    expect tab.has_text(css("body"), "has changed since") and desk.read(id).signature is none
  })
}

test "the queue is oldest first, and has only what its reader may answer" {
  play(() => {
    desk = open_desk()
    for customer in ["Wren", "Acme", "Lark"] {
      desk.ask(desk.begin(desk.deal(customer: customer)), room)
    }

    own = desk.mo.send(Server.drafting.create(desk.deal(customer: "Mole")))
    desk.mo.send(Server.approvals.ask(own, room, ""))
    expect desk.mo.send(Server.requests.list()).map(it => it.summary.customer)
      == ["Wren", "Acme", "Lark"]
    expect desk.ann.send(Server.requests.list()).is_empty()
  })
}

test "a manager who only edits the minimum doesn't sign a higher ceiling" with test_tabs {
  play(() => {
    desk = open_desk()
    id = desk.begin(desk.deal(discount: 40, quantity: 10))
    desk.grant(id, Limits { ceiling: 10, minimum: 5_000 })
    mo = desk.mo.open_tab("/quotes/{id}")
    mo.click("Change limits")
    expect typed_limits(mo) == ("10.00", "5000.00")
    mo.type("Minimum total ($)", "3000")
    mo.click("Sign and grant")
    expect mo.texts(css(".reasons p")) == ["The 40% discount is over the 10% ceiling by $1,800.00."]

    ann = desk.ann.open_tab("/quotes/{id}")
    ann.click("Ask for more room")
    expect typed_limits(ann) == ("40.00", "3000.00")
    ann.type("Minimum total ($)", "3600")
    ann.click("Ask")
    wait(15s)
    mo.click("Grant limits")
    expect typed_limits(mo) == ("40.00", "3600.00")
  })
}

// A limit that's none is a field that the manager leaves alone.
data Retyped { ceiling: Percent?, minimum: Amount? }

type Asking = unasked | waiting | declined

test "each limit that's signed was typed, asked for or already there" (
  discount: Percent,
  quantity: Quantity,
  had: Limits,
  asked: Limits,
  typed: Retyped,
) with test_tabs {
  set_time_limit(2m)
  play(() => {
    desk = open_desk()
    id = desk.begin(desk.deal(discount: discount, quantity: quantity))
    desk.grant(id, had)
    asking = if asked == had { Asking.unasked } else { each(Asking.all) }
    if asking is not :unasked { desk.ask(id, asked) }
    if asking is :declined { desk.decline(id) }

    // What was typed in a form that was then closed mustn't come back.
    tab = desk.mo.open_tab("/quotes/{id}")
    button = if asking is :waiting { "Grant limits" } else { "Change limits" }
    tab.click(button)
    tab.type("Discount ceiling (%)", "99")
    tab.press("escape")

    tab.click(button)
    if typed.ceiling is some(ceiling) { tab.type("Discount ceiling (%)", "{ceiling}") }
    if typed.minimum is some(minimum) { tab.type("Minimum total ($)", "{minimum}") }
    tab.click("Sign and grant")
    untouched = if asking is :waiting { asked } else { had }
    expect tab.count(css("dialog")) == 0
    expect desk.read(id).signature?.limits == Limits {
      ceiling: typed.ceiling else untouched.ceiling,
      minimum: typed.minimum else untouched.minimum,
    }
  })
}
