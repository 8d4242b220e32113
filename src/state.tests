// These tests break each rule in `State.rules` on purpose. The mutations never do, so nothing else
// would notice if a rule were weakened or removed. The same works for a rule that you add.

import ../share/limits { Limits }
import ../share/offer { Offer }
import ../share/pricing { line_of, platform, year_of }
import ../share/status { Stage }
import ./quote { Grant, Request }

const manager = Role.manager.rank()

// Returns whether the rules let `user_id` make this edit, starting from `desk_with(discounted)`.
fn is_allowed(user_id: Str, role: Int = 0, make_edit: fn(edit State)) -> Bool {
  before = desk_with(discounted)
  var after = copy before
  make_edit(edit after)
  broken_rule(before, after, user_id, role) is none
}

fn broken_rule(before: State, after: State, user_id: Str, role: Int) -> Text? {
  var tx = saved_state.fake_tx(user_id, Moment.epoch(), role)
  saved_state.run_rules(before, after, edit tx)
  tx.broken_rule.map(it => "{it.text()}")
}

const discounted = Quote {
  offer: year_of([line_of(platform, 10, discount: 20)]),
  changed_at: Moment.epoch(),
}

const mos_grant = Grant {
  limits: Limits { ceiling: 20, minimum: 0 },
  manager_id: "mo",
  at: Moment.epoch(),
}

const granted = Quote { ..discounted, grant: mos_grant }
const anns_request = Request { limits: mos_grant.limits, note: "", at: Moment.epoch() }
const asking = Quote { ..discounted, request: anns_request }
const cheaper = year_of([line_of(platform, 10, discount: 21)])

fn revised(was: Quote, offer: Offer) -> Quote { Quote { ..was, offer, revision: was.revision + 1 } }

// A desk with one product, and one quote of Ann's.
fn desk_with(anns: Quote) -> State {
  var desk = State {}
  desk.products.insert("Platform", Product { listing: platform })
  save(edit desk, "ann", anns)
  desk
}

fn save(edit desk: State, author_id: Str, saved: Quote, id: Str = "q", owner_id: Str = "ann") {
  entry = Entry { author_id, at: Moment.epoch(), event: :reopened, note: "" }
  desk.quotes.put(id, Private(owner_id, saved))
  desk.history.insert((id, "{desk.history.size()}"), Private(owner_id, entry))
}

// Returns the rule that stops `user_id` from changing Ann's quote in this way.
fn stopped_by(user_id: Str, was: Quote, now: Quote, role: Int = 0) -> Text? {
  before = desk_with(was)
  var after = copy before
  save(edit after, user_id, now)
  broken_rule(before, after, user_id, role)
}

test "only a manager can set someone else's name" {
  expect is_allowed("ann", current => current.names.put("ann", "Ann"))
  expect not is_allowed("bo", current => current.names.put("ann", "Ann"))
  expect is_allowed("bo", manager, current => current.names.put("ann", "Ann"))
}

test "only a manager changes the price list" {
  retired = Product { listing: platform, is_retired: true }
  id = each("Platform", "new")
  expect is_allowed("mo", manager, current => current.products.put(id, retired))
  expect not is_allowed("ann", current => current.products.put(id, retired))
  expect not is_allowed("ann", current => current.products.remove("Platform"))
}

test "a quote stays with whoever began it" {
  expect is_allowed("bo", desk => save(edit desk, "bo", discounted, id: "new", owner_id: "bo"))
  expect not is_allowed("bo", desk => save(edit desk, "bo", discounted, id: "new"))
  expect not is_allowed("bo", desk => save(edit desk, "bo", discounted, owner_id: "bo"))
  expect not is_allowed("ann", desk => {
    save(edit desk, "ann", discounted)
    desk.quotes.remove("q")
  })
}

test "only its salesperson works on a quote" {
  changed = each(revised(granted, cheaper), Quote { ..granted, stage: :sent })
  expect stopped_by("ann", granted, changed) is none
  expect stopped_by("mo", granted, changed, role: manager)
    == "only its salesperson works on a quote"
}

test "only a manager sets limits, in their own name, and never on their own quote" {
  rule = "only a manager sets limits, and never their own"
  expect stopped_by("mo", discounted, granted, role: manager) is none
  expect stopped_by("mo", discounted, granted) == rule
  expect stopped_by("max", discounted, granted, role: manager) == rule
  expect stopped_by("ann", granted, discounted) == rule

  self_signed = Quote { ..discounted, grant: Grant { ..mos_grant, manager_id: "ann" } }
  expect stopped_by("ann", discounted, self_signed, role: each(0, manager, Role.admin.rank()))
    == rule
}

test "only its salesperson writes a quote's request" {
  was = each(discounted, asking)
  now = Quote {
    ..was,
    request: Request { ..anns_request, limits: Limits { ceiling: 90, minimum: 0 } },
  }

  expect stopped_by("ann", was, now) is none
  expect stopped_by("bo", was, now, role: each(0, manager))
    == "its salesperson asks, and a manager answers"
}

test "a manager can take a request away, and another salesperson can't" {
  expect stopped_by("mo", asking, discounted, role: manager) is none
  expect stopped_by("ann", asking, Quote { ..discounted, stage: :lost }) is none
  expect stopped_by("bo", asking, discounted) == "its salesperson asks, and a manager answers"
}

test "only a changed offer gets a number, and it's the next" {
  rule = "only a changed offer gets a number, and it's the next"
  fifth = Quote { ..granted, revision: 5 }
  expect stopped_by("ann", fifth, Quote { ..fifth, offer: cheaper, revision: 6 }) is none
  expect stopped_by("ann", fifth, Quote { ..fifth, offer: cheaper, revision: each(4, 5, 7) })
    == rule
  expect stopped_by("ann", fifth, Quote { ..fifth, revision: 6 }) == rule
  expect not is_allowed("ann", desk => save(edit desk, "ann", fifth, id: "new"))
}

test "revising a quote never changes its limits" {
  change = Change { owner_id: "ann", was: granted, now: Quote { ..discounted, offer: cheaper } }
  expect not change.revision_keeps_limits()
}

test "limits stay with their customer" {
  var moved = copy discounted.offer
  moved.customer = "Globex"
  expect stopped_by("ann", discounted, revised(discounted, moved)) is none
  expect stopped_by("ann", granted, revised(granted, moved)) == "limits stay with their customer"
}

test "nothing goes out beyond its limits" {
  rule = "nothing goes out beyond its limits"
  sent = Quote { ..granted, stage: :sent }
  expect stopped_by("ann", sent, Quote { ..sent, stage: :won }) is none
  expect stopped_by("ann", discounted, Quote { ..discounted, stage: :sent }) == rule
  expect stopped_by("ann", sent, revised(sent, cheaper)) == rule
  expect stopped_by("ann", granted, Quote { ..granted, stage: :won }) == rule
}

test "a closed quote isn't revised" {
  closed = Quote { ..granted, stage: each(Stage.won, Stage.lost) }
  expect stopped_by("ann", closed, revised(granted, cheaper)) == "a closed quote isn't revised"
}

test "every price came from the price list" {
  underpriced = year_of([line_of(Listing { ..platform, price: 40 }, 10)])
  expect stopped_by("ann", granted, revised(granted, underpriced))
    == "every price came from the price list"
}

test "every change is in the history, which is never rewritten or forged" {
  lost = Quote { ..discounted, stage: :lost }
  expect not is_allowed("ann", desk => desk.quotes.put("q", Private("ann", lost)))
  expect not is_allowed("ann", desk => save(edit desk, "mo", lost))
  expect not is_allowed("ann", desk => desk.history.remove(("q", "0")))
}
