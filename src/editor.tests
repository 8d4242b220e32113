// Writing and revising quotes through the page.
import test_tabs { BrowserTab, css }
import server/scenarios { wait }
import ../share/limits { Limits }
import ../share/listing { Listing }
import ../share/pricing { platform }
import ../share/proposal { Proposal, ProposedLine, proposal_for }
import ./account { joined }
import ./desk { open_desk, room }
import ./main { play }
import ./standing { shown_standing }

with scenarios

pub fn add_product(tab: BrowserTab, name: Str) {
  tab.type("Add a product", name)
  tab.press_in("Add a product", "enter")
}

test "a salesperson builds a quote, and the saved figures match the typed ones" with test_tabs {
  play(() => {
    tab = open_desk().ann.open_tab("/")
    tab.click("New quote")
    add_product(tab, "plat")
    add_product(tab, "onb")
    tab.type("Quantity, line 1", "20")
    tab.type("Discount (%), line 1", "10")
    tab.type("Free months, line 1", "2")
    tab.type("Discount (%), line 2", "25")
    tab.type("Overall discount (%)", "5")
    tab.type("Credit ($)", "875")
    expect tab.is_disabled("Free months, line 2")
    expect tab.texts(css(".amount")) == ["$9,000.00", "$1,500.00"]
    expect shown_standing(tab) == ["Needs limits", "35%", "$9,100.00 of $14,000.00"]

    tab.type("Customer", "Acme")
    tab.click("Save quote")
    expect tab.texts(css("h1")) == ["Acme"]
    expect shown_standing(tab) == ["Needs limits", "35%", "$9,100.00 of $14,000.00"]
  })
}

test "the editor shows the room that's left, and each limit as it's crossed" with test_tabs {
  play(() => {
    desk = open_desk()
    id = desk.begin(desk.deal(discount: 10))
    desk.grant(id, room)
    tab = desk.ann.open_tab("/quotes/{id}")
    tab.click("Revise")
    expect tab.is_visible("Up to $1,200.00 more can come off with no new signature.")
    tab.type("Free months, line 1", "2")
    expect shown_standing(tab) == ["Over the ceiling", "25%", "$9,000.00 of $12,000.00"]
    tab.type("Free months, line 1", "")
    tab.type("Term (months)", "6")
    tab.click("Save revision")
    expect tab.address() == "/quotes/{id}"
    expect shown_standing(tab) == ["Under the minimum", "10%", "$5,400.00 of $6,000.00"]
  })
}

test "a quote at its ceiling is still ready after a split and a swap" with test_tabs {
  play(() => {
    desk = open_desk()
    id = desk.begin(desk.deal(discount: 25, quantity: 21))
    desk.grant(id, Limits { ceiling: 25, minimum: 9_450 })
    tab = desk.ann.open_tab("/quotes/{id}/revise")
    tab.click("Change line 1")
    tab.click("Split in two")
    tab.click("Change line 2")
    tab.click("Swap discount for free months")
    tab.click("Save revision")
    expect tab.texts(css(".offer-lines td:not(:first-child)")) == [
      "11", "$6,600.00", "25% off", "$4,950.00", "10", "$6,000.00", "3 months free", "$4,500.00",
    ]
    expect shown_standing(tab) == ["Ready to send", "25%", "$9,450.00 of $12,600.00"]
  })
}

test "a split and a swap keep the figures after the price list has changed" with test_tabs {
  play(() => {
    desk = open_desk()
    id = desk.begin(desk.mixed_deal())
    desk.grant(id, Limits { ceiling: 35, minimum: 9_100 })
    relisted = each(Listing { ..platform, price: 80 }, Listing { ..platform, billing: :once })
    desk.relist(desk.seats, relisted)
    desk.retire(desk.seats, is_retired: each(false, true))

    tab = desk.ann.open_tab("/quotes/{id}/revise")
    for (line, item) in [
      (1, "Split in two"),
      (1, "Swap free months for discount"),
      (2, "Swap discount for free months"),
    ] {
      tab.click("Change line {line}")
      tab.click(item)
      expect shown_standing(tab) == ["Ready to send", "35%", "$9,100.00 of $14,000.00"]
    }

    tab.click("Save revision")
    expect shown_standing(tab) == ["Ready to send", "35%", "$9,100.00 of $14,000.00"]
    expect desk.read(id).offer.lines.map(it => (it.quantity, it.discount, it.free_months))
      == [(10, 25, 0), (10, 0, 3), (1, 25, 0)]
  })
}

test "a mistake hides the figures and is explained" with test_tabs {
  play(() => {
    desk = open_desk()
    tab = desk.ann.open_tab("/quotes/{desk.begin(desk.deal())}/revise")
    tab.type("Overall discount (%)", "150")
    tab.click("Save revision")
    expect shown_standing(tab).is_empty() and tab.is_visible("Enter a percentage from 0 to 100.")
    tab.type("Overall discount (%)", "")
    tab.type("Free months, line 1", "13")
    tab.click("Save revision")
    expect tab.texts(css("li .field-error"))
      == ["There can't be more free months than the term has."]
    tab.click("Change line 1")
    tab.click("Remove")
    expect tab.is_visible("Add at least one product.")
  })
}

test "a quote is saved once, whatever the network does" with test_tabs {
  play(() => {
    tab = open_desk().ann.open_tab("/quotes/new")
    tab.type("Customer", "Acme")
    add_product(tab, "plat")
    tab.set_network(each(:lost_request(1), :lost_reply(1), :repeat(5s)))
    tab.click("Save quote")
    wait(45s)
    tab.visit("/")
    expect tab.texts(css("td strong")) == ["Acme"]
  })
}

test "a revision that isn't saved yet lasts through a reload, but not a Cancel" with test_tabs {
  play(() => {
    desk = open_desk()
    tab = desk.ann.open_tab("/quotes/{desk.begin(desk.deal())}/revise")
    add_product(tab, "onb")
    wait(5s)
    tab.reload()
    expect tab.texts(css(".amount")) == ["$12,000.00", "$2,000.00"]
    tab.click("Cancel")
    tab.click("Revise")
    expect tab.texts(css(".amount")) == ["$12,000.00"]
  })
}

test "the editor says when there's nothing to quote" with test_tabs {
  play(() => {
    tab = joined("ann").open_tab("/quotes/new")
    expect tab.is_visible("The price list is empty. A manager has to add products first.")
  })
}

test "Enter after a mistyped product doesn't save the revision" with test_tabs {
  play(() => {
    desk = open_desk()
    id = desk.begin(desk.deal())
    desk.send(id)
    tab = desk.ann.open_tab("/quotes/{id}/revise")
    tab.type("Credit ($)", "100")
    add_product(tab, "onbaording")
    expect desk.read(id).revision == 1 and desk.read(id).stage is :sent
  })
}

test "keys in the product picker add a product or do nothing, and never save" with test_tabs {
  set_time_limit(2m)
  play(() => {
    desk = open_desk()
    id = desk.begin(desk.deal())
    tab = desk.ann.open_tab("/quotes/{id}/revise")
    tab.type("Credit ($)", "100")
    for typed in ["", "onb", "zzz"] {
      for first in ["enter", "shift+enter", "escape", "down"] {
        tab.type("Add a product", typed)
        for key in [first, "enter"] { tab.press_in("Add a product", key) }
      }
    }

    expect desk.read(id).revision == 1
    tab.press_in("Credit ($)", "enter")
    expect desk.read(id).revision == 2
  })
}

test "a name that's being corrected when limits are granted can be put back" with test_tabs {
  play(() => {
    desk = open_desk()
    id = desk.begin(desk.deal(discount: 10))
    tab = desk.ann.open_tab("/quotes/{id}/revise")
    tab.type("Customer", "Acme Inc")
    tab.type("Credit ($)", "100")
    desk.grant(id, Limits { ceiling: 20, minimum: 0 })
    wait(15s)
    tab.click("Save revision")
    expect tab.is_visible("The limits were granted for Acme. Another customer needs a new quote.")
    tab.type("Customer", "Acme")
    tab.click("Save revision")
    expect desk.read(id).offer.credit == 100
  })
}

type Interruption = granted | sent | repriced | retired | closed_and_reopened

test "whatever happens meanwhile, a revision can still be corrected and saved" with test_tabs {
  play(() => {
    desk = open_desk()
    id = desk.begin(desk.deal())
    tab = desk.ann.open_tab("/quotes/{id}/revise")
    entries = [
      ("Customer", "Acme Inc", "Acme"),
      ("Quantity, line 1", "3", "30"),
      ("Discount (%), line 1", "1", "10"),
      ("Free months, line 1", "1", ""),
    ]

    for (field, first, _) in entries { tab.type(field, first) }
    tab.type("Credit ($)", "100")
    match each(Interruption.all) {
      :granted => desk.grant(id, Limits { ceiling: 20, minimum: 0 })
      :sent => desk.send(id)
      :repriced => desk.relist(desk.seats, Listing { ..platform, price: 80, billing: :once })
      :retired => desk.retire(desk.seats)
      :closed_and_reopened => {
        desk.lose(id)
        desk.reopen(id)
      }
    }

    wait(15s)
    if each(false, true) { tab.reload() }
    for (field, _, second) in entries { tab.type(field, second) }
    tab.click("Save revision")
    expect proposal_for(desk.read(id).offer)
      == Proposal { ..desk.deal(discount: 10, quantity: 30), credit: 100 }
  })
}

// ## On a phone, which takes Chromium

test "the discount and the verdict stay in sight, and clear of the field that's typed in"
    with test_tabs {
  set_time_limit(2m)
  play(() => {
    desk = open_desk()
    lines = List.filled_by(8, id => ProposedLine { id, product_id: desk.seats })
    id = desk.begin(Proposal { customer: "Acme", lines })
    desk.grant(id, Limits { ceiling: 15, minimum: 4_000 })
    tab = desk.ann.open_tab("/quotes/{id}/revise")
    tab.resize(each(320, 390, 800), 450)  // about what a keyboard leaves
    steps: List<(Text, Text, Text)> = [
      ("Discount (%), line 8", "80", "10% off Ready to send"),
      ("Discount (%), line 7", "x", "No discount to show yet"),
      ("Discount (%), line 7", "48", "16% off Over the ceiling"),
      ("Credit ($)", "432", "25% off Over ceiling, under minimum"),
      ("Quantity, line 1", "21", "7.15% off Ready to send"),
    ]

    for (field, typed, shown) in steps {
      tab.type(field, typed)
      expect tab.texts(css(".glance > *")).join(" ") == shown
      (header, glance) =
        (tab.bounding_box(css(".shell > header")), tab.bounding_box(css(".glance")))
      expect header.y + header.height <= glance.y + 1.0
      expect glance.y + glance.height <= tab.bounding_box(field).y < 450.0
    }

    tab.resize(1_280, 800)
    expect not tab.is_visible(css(".glance"))
  })
}
