import calls { Seen }
import server/access_test { Customer }
import server/request_search
import server/scenarios { anonymous }
import server/two_worlds
import ../share/limits { Limits }
import ../share/listing { Listing }
import ../share/pricing { onboarding, platform }
import ../share/proposal { Proposal }
import ./account { joined, signed_in }
import ./desk { Desk, day, open_desk }
import ./main { play }
import ./people { invited }
import ./prices
import ./approvals
import ./drafting
import ./requests
import ./quotes

// This fails if a salesperson can see or change what's another's, or use what's only for managers.
// It finds each export by itself.
//
// It calls the request queue "not tested", since that's always empty for a salesperson. It does
// fail if the queue leaks, so don't quiet the note with `:untested`.
test "each route keeps users apart" with scenarios {
  set_time_limit(5m)
  access_test.run(play_with_products, set_up_users, [
    :shared("/_calls/account/join"),
    :shared("/_calls/reset/*"),
    // There's one price list, and everyone quotes from it.
    :shared("/_calls/prices/list"),
    :shared_input("POST /_calls/drafting/create", "product_id"),
    :shared_input("POST /_calls/drafting/revise", "product_id"),
  ])
}

// The proofs say nothing of a call that panics, so this looks for one. A seed can take minutes.
// For a longer search, make the seed a parameter of the type `request_search.Seed`.
test "no request makes the server panic or break a rule" with scenarios {
  set_time_limit(20m)
  request_search.run(play_with_products, each(0, 1, 2, 3), set_up_users, except: [
    // The set-up has no invitation left to accept or withdraw, and nobody can join without one.
    "POST /_calls/account/join",
    "POST /_calls/people/withdraw",
    "POST /_calls/reset/set_password",
  ])
}

// These play a scene twice, changing only a secret, and fail if any route then sends an outsider
// something different.
test "a salesperson can't tell that another has a quote, a request or limits" with scenarios {
  set_time_limit(5m)
  two_worlds.run(play, worlds => {
    (desk, bo) = (open_desk(), joined("bo"))
    _ = worlds.secretly(owner: desk.ann, outsiders: [bo, anonymous()], () => {
      id = desk.begin(desk.deal(discount: 10))
      desk.grant(id, Limits { ceiling: 15, minimum: 0 })
      desk.send(id)
      desk.ann.post_call(Server.approvals.ask(id, Limits { ceiling: 25, minimum: 0 }, "Rival"))
    })

    // A product's id mustn't count what was saved before it.
    _ = desk.mo.send(Server.prices.add(Listing { ..platform, name: "Support" }))

    // Bo quotes the same customer, which tells him nothing either.
    bos_desk = Desk { ..desk, ann: bo }
    own = bos_desk.begin(desk.deal())
    bos_desk.revise(own, desk.deal(quantity: 5))
    bo.send(Server.drafting.restore(desk.progress(own), 1, none))
    bos_desk.lose(own)
    bos_desk.reopen(own)
    bos_desk.send(own, until: day(3, 31))
    bos_desk.win(own, 3)
  })
}

// Here both have begun one already, so the secret is only how far Ann's count has got.
test "a salesperson's references don't count another's quotes" with scenarios {
  set_time_limit(5m)
  two_worlds.run(play, worlds => {
    (desk, bo) = (open_desk(), joined("bo"))
    haggle(Desk { ..desk, ann: bo }, "Bolt")
    _ = desk.begin(desk.deal())
    creating = Server.drafting.create(desk.deal())
    _ = worlds.secretly(owner: desk.ann, outsiders: [bo], () => desk.ann.post_call(creating))
    _ = bo.send(Server.quotes.one(bo.send(creating)))
  })
}

// Here the quote is in both worlds, and the only secret is whether its request is still waiting.
test "a salesperson can't tell what's in the managers' queue" with scenarios {
  set_time_limit(5m)
  two_worlds.run(play, worlds => {
    (desk, bo, room) = (open_desk(), joined("bo"), Limits { ceiling: 25, minimum: 0 })
    haggle(Desk { ..desk, ann: bo }, "Bolt")
    id = desk.begin(desk.deal(discount: 10))
    desk.ask(id, room, note: "Rival")
    expect desk.mo.send(Server.requests.count()) == 2

    declining = Server.approvals.decline(Seen.of(desk.read(id).review), "")
    _ = worlds.secretly(owner: desk.mo, outsiders: [bo], () => desk.mo.post_call(declining))
    expect bo.send(Server.requests.count()) == 0 and bo.send(Server.requests.list()).is_empty()
  })
}

test "only a manager can tell what a member's email address is" with scenarios {
  set_time_limit(5m)
  two_worlds.run(play, worlds => {
    (admin, (bo, _)) = (signed_in("admin"), invited("bo"))
    _ = worlds.secretly_either(
      owner: admin,
      outsiders: [bo, anonymous()],
      () => admin.post_call(Server.people.invite("Ann", "ann@example.com", :salesperson)),
      () => admin.post_call(Server.people.invite("Ann", "amy@example.com", :salesperson)),
    )

    desk = Desk { ann: bo, mo: admin, seats: admin.send(Server.prices.add(platform)), setup: "" }
    haggle(desk, "Bolt")
    review = desk.read(desk.begin(desk.deal())).review
    _ = bo.post_call(Server.approvals.decline(Seen.of(review), ""))
  })
}

// List what a lower role may use after `except`, so that a route that's added later is refused too.
const only_for_admins = """
  /_calls/people/* except /_calls/people/list /_calls/people/invite /_calls/people/withdraw
  /_calls/people/set_disabled
  """

fn play_with_products(scene: fn()) {
  play(() => {
    admin = signed_in("admin")
    for listing in [platform, onboarding] { _ = admin.send(Server.prices.add(listing)) }
    scene()
  })
}

// This is called for each of two users, on one server. If the test can't make an export work, it
// prints a line to add here, and a release waits for that.
fn set_up_users(name: Str) -> Customer {
  (user, signed_out, admin) = (joined(name), joined("old-{name}"), signed_in("admin"))
  expect signed_out.post("/_calls/sign_out", "").status() == 204
  ((manager, _), (leaver, leaver_id)) =
    (invited("manager-{name}", :manager), invited("left-{name}", :manager))
  products = admin.send(Server.prices.list())
  desk = Desk { ann: user, mo: admin, seats: products[0].id, setup: products[1].id }

  // The search seldom gets these to save anything unless it has them to copy.
  admin.send(Server.people.set_role(invited("promoted-{name}").1, :manager))
  for is_retired in [true, false] { desk.retire(desk.setup, is_retired: is_retired) }

  restore_at_a_new_price(desk, "{name} and daughters")
  haggle(desk, "{name} and sons")
  Customer {
    people: [user],
    staff: [copy admin, copy manager],  // They may see every user's data.
    staff_only: [
      "/_calls/people/*",
      "/_calls/prices/* except /_calls/prices/list",
      "/_calls/approvals/* except /_calls/approvals/ask",
    ],
    refused: [(signed_out, "/_calls/account/my_name"), (manager, only_for_admins)],
    leavers: [(leaver, admin.new_call(Server.people.set_disabled(leaver_id, true)))],
  }
}

// Sends the calls that the test can't make up by itself, so that it has them to copy.
fn haggle(desk: Desk, customer: Str) {
  id = desk.begin(Proposal { ..desk.deal(customer: customer), discount: 1, credit: 5 })
  desk.revise(id, Proposal { ..desk.deal(customer: customer), discount: 2, credit: 9 })
  desk.ann.send(Server.drafting.restore(desk.progress(id), 1, none))
  desk.ask(id, Limits { ceiling: 30, minimum: 0 }, note: "For {customer}")
  desk.decline(id, note: "Not for {customer}")
  desk.ask(id, Limits { ceiling: 15, minimum: 0 }, note: "For {customer}")

  won = desk.begin(desk.deal(customer: customer))
  desk.send(won)
  desk.lose(won)
  desk.reopen(won)
  desk.win(won)
  desk.reopen(won)
  desk.revise(won, desk.deal(quantity: 5, customer: customer))
  desk.send(won)
  desk.win(won, 1)
  desk.reopen(won)
}

fn restore_at_a_new_price(desk: Desk, customer: Str) {
  id = desk.begin(Proposal { ..desk.mixed_deal(), customer })
  desk.grant(id, Limits { ceiling: 35, minimum: 0 }, until: day(12, 31))
  desk.revise(id, desk.deal(customer: customer))
  desk.relist(desk.setup, Listing { ..onboarding, price: 3_000 })
  expect desk.restore(id, 1) is not none

  // The quote keeps the new price, so it still has a warning to read once the list is put back.
  desk.revise(id, Proposal { ..desk.mixed_deal(), customer, term: 24 })
  desk.relist(desk.setup, onboarding)
}
