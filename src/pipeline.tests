import test_tabs { css }
import server/scenarios
import ../share/limits { Limits }
import ./account { joined }
import ./desk { Desk, open_desk }
import ./drafting
import ./main { play }

with scenarios

// Ann has a quote in each of five states, and Bo has one at full price.
fn busy_desk() -> Desk {
  desk = open_desk()
  _ = joined("bo").send(Server.drafting.create(desk.deal(quantity: 2, customer: "Bolt")))
  won = desk.begin(desk.deal(discount: 10, customer: "Wren"))
  desk.grant(won, Limits { ceiling: 15, minimum: 0 })
  desk.send(won)
  desk.win(won)
  desk.lose(desk.begin(desk.deal(customer: "Lark")))
  desk.send(desk.begin(desk.deal(quantity: 9, customer: "Swift")))
  _ = desk.begin(desk.deal(quantity: 1, customer: "Robin"))
  asking = desk.begin(desk.deal(discount: 40, quantity: 30, customer: "Acme"))
  desk.ask(asking, Limits { ceiling: 40, minimum: 0 })
  desk
}

test "a salesperson's list and totals have just their own quotes, newest first" with test_tabs {
  play(() => {
    tab = busy_desk().ann.open_tab("/")
    expect tab.texts(css("td strong")) == ["Acme", "Robin", "Swift", "Lark", "Wren"]
    expect tab.texts(css("td .badge")) == ["Needs limits", "Ready to send", "Sent", "Lost", "Won"]
    expect tab.texts(css("td:nth-child(3)")) == ["40%", "0%", "0%", "0%", "10% ceiling 15%"]
    expect tab.texts(css("td:nth-child(4)"))
      == ["$10,800.00", "$600.00", "$5,400.00", "$12,000.00", "$10,800.00"]
    expect tab.texts(css(".stats div")) == [
      "Open $16,800.00 3 quotes, 30% off",
      "Ready to send $600.00 1 quote, 0% off",
      "Waiting for a manager $10,800.00 1 quote, 40% off",
      "Won $10,800.00 1 quote, 10% off",
    ]
  })
}

test "a manager sees everyone's quotes, and can search, filter, sort and page them" with test_tabs {
  play(() => {
    desk = busy_desk()
    tab = desk.mo.open_tab("/?sort=customer")
    expect tab.texts(css("td strong")) == ["Acme", "Bolt", "Lark", "Robin", "Swift", "Wren"]
    tab.visit("/?filter=status:ready&sort=-total")
    expect tab.texts(css("td strong")) == ["Bolt", "Robin"]
    tab.visit(
      "/?filter=salesperson:{desk.mo.send(Server.pipeline.overview()).salespeople[1].value}"
    )
    expect tab.texts(css("td strong")) == ["Bolt"]
    tab.visit("/?sort=-total&page_size=1")
    expect tab.texts(css("td strong")) == ["Lark"]
    tab.visit("/?search=swi")
    expect tab.texts(css("td strong")) == ["Swift"]
    tab.visit("/?sort=-discount&page_size=1&page=2")
    expect tab.texts(css("td strong")) == ["Wren"]
  })
}

test "a newcomer is told that there are no quotes" with test_tabs {
  play(() => {
    expect joined("ann").open_tab("/").is_visible("There are no quotes yet.")
  })
}

test "a search, filter or sort that no screen would send is refused" {
  play(() => {
    long = List.filled_by(6_000, i => "status:{i}").join(", ")
    query = each(Query { search: long }, Query { filter: long }, Query { sort: long })
    expect joined("ann").send(Server.pipeline.list(query)) fails e and e.kind is :invalid
  })
}

test "a manager can search for the longest name among a thousand salespeople" {
  play(() => {
    (desk, customer) = (open_desk(), "商".repeat(100))
    _ = desk.begin(desk.deal(customer: customer))
    anns_id = copy desk.mo.send(Server.pipeline.overview()).salespeople[0].value
    query = Query {
      search: "{customer} ann",
      filter: List.filled_by(1_000, _ => "salesperson:{anns_id}").join(","),
      sort: "-customer,-salesperson,-status,-discount,-total,-changed_at",
    }

    expect desk.mo.send(Server.pipeline.list(query)).total == 1
  })
}
