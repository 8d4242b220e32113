import server/scenarios { kill, start }
import ../share/listing { Listing, Price }
import ../share/offer { Quantity }
import ../share/pricing { figures_of, platform }
import ../share/proposal { ProposedLine }
import ./account { joined }
import ./desk { open_desk }
import ./main { play }
import ./quotes
import ./prices

with scenarios

test "each revision gets the next number, unless nothing has changed" {
  play(() => {
    desk = open_desk()
    id = desk.begin(desk.deal())
    desk.revise(id, desk.deal(discount: 10))
    expect desk.revise(id, desk.deal(discount: 10)) fails e
      and e.message == "That's the same as revision 2."
    kill()
    start([])
    expect desk.read(id).revision == 2 and figures_of(desk.read(id).offer).total == 10_800
  })
}

test "another salesperson can't find a quote, and a manager can only read it" {
  play(() => {
    (desk, bo) = (open_desk(), joined("bo"))
    id = desk.begin(desk.deal())
    revising = Server.drafting.revise(id, Edit.of(desk.deal(), desk.deal(discount: 90)), "")
    expect bo.send(Server.quotes.one(id)) fails e and e.kind is :not_found
    expect bo.send(Server.drafting.choices(id)) fails e and e.kind is :not_found
    expect bo.send(revising) fails e and e.kind is :not_found
    expect desk.mo.send(revising) fails e and e.kind is :forbidden
    expect not desk.read(id).may_work
  })
}

test "a quote keeps its prices when the list changes, and a new quote gets the new ones" {
  play(() => {
    desk = open_desk()
    id = desk.begin(desk.deal())
    desk.relist(desk.seats, Listing { ..platform, price: 60 })
    desk.revise(id, desk.deal(quantity: 10))
    expect figures_of(desk.read(id).offer).full_price == 6_000
    expect desk.read(id).price_changes[0].current.price == 60
    expect figures_of(desk.read(desk.begin(desk.deal(quantity: 10))).offer).full_price == 7_200
  })
}

test "an old price can't be passed on to another customer" {
  play(() => {
    desk = open_desk()
    id = desk.begin(desk.deal())
    desk.relist(desk.seats, Listing { ..platform, price: 60 })
    expect desk.revise(id, desk.deal(customer: "Globex")) fails e
      and e.message.contains("old prices, which were kept for Acme")
  })
}

test "a retired product stays on its quotes, and can't go on others" {
  play(() => {
    desk = open_desk()
    id = desk.begin(desk.deal())
    desk.retire(desk.seats)
    desk.revise(id, desk.deal(discount: 5))
    expect desk.begin(desk.deal()) fails e and e.message.contains("no longer on the price list")
  })
}

test "a revision from a screen that's behind doesn't replace a newer one" {
  play(() => {
    desk = open_desk()
    id = desk.begin(desk.deal())
    desk.revise(id, desk.deal(discount: 10))
    late = Server.drafting.revise(id, Edit.of(desk.deal(), desk.deal(discount: 30)), "")
    expect desk.ann.send(late) fails e and e.code == "changed_elsewhere"
  })
}

test "a revision is saved once and with its history, even if the server crashes" {
  set_time_limit(3m)
  play(() => {
    desk = open_desk()
    id = desk.begin(desk.deal())
    revising = Server.drafting.revise(id, Edit.of(desk.deal(), desk.deal(discount: 5)), "")
    same_call = desk.ann.with_header("idempotency-key", "second-revision")
    _ = simulate(() => same_call.post_call(revising))
    _ = same_call.send(revising)
    expect desk.read(id).revision == 2
    expect desk.ann.send(Server.history.past(id)).revisions.map(it => it.number) == [2, 1]
  })
}

test "swapping the overall discount for free months keeps the figures" (
  price: Price,
  new_price: Price,
  quantity: Quantity,
) {
  play(() => {
    (desk, listing) = (open_desk(), Listing { ..platform, name: "Support", price })
    product_id = desk.mo.send(Server.prices.add(listing))
    lines = desk.deal().lines + [ProposedLine { id: 2, product_id, quantity, discount: 7.77 }]
    id = desk.begin(Proposal { customer: "Acme", lines, discount: 25, credit: 99.99 })
    before = figures_of(desk.read(id).offer)
    desk.relist(product_id, Listing { ..listing, price: new_price })

    swapped = lines.map(it => ProposedLine { ..it, free_months: 3 })
    desk.revise(id, Proposal { customer: "Acme", lines: swapped, credit: 99.99 })
    expect figures_of(desk.read(id).offer) == before
  })
}
