// These tests break each rule in `State.rules` on purpose. The mutations never do, so nothing else
// would notice if a rule were weakened or removed. The same works for a rule that you add.

import ../share/limits { Limits }
import ../share/offer { Offer }
import ../share/pricing { line_of, platform, year_of }
import ../share/status { Stage }

const manager = Role.manager.rank()

// Every change here is made at `Moment.epoch()`.
const today = day_at(Moment.epoch())

fn in_days(count: Int) -> Date { today.plus_days(count) else never }

fn is_allowed(user_id: Str, role: Int = 0, make_edit: fn(edit State)) -> Bool {
  rule_against(user_id, role, make_edit) is none
}

// Returns the rule that stops `user_id` from making this edit to `desk_with(discounted)`.
fn rule_against(user_id: Str, role: Int = 0, make_edit: fn(edit State)) -> Text? {
  before = desk_with(discounted)
  var after = copy before
  make_edit(edit after)
  broken_rule(before, after, user_id, role)
}

fn broken_rule(before: State, after: State, user_id: Str, role: Int) -> Text? {
  var tx = saved_state.fake_tx(user_id, Moment.epoch(), role)
  saved_state.run_rules(before, after, edit tx)
  tx.broken_rule.map(it => "{it.text()}")
}

const discounted = Quote {
  offer: year_of([line_of(platform, 10, discount: 20)]),
  changed_at: Moment.epoch(),
}

const mos_grant = Grant {
  limits: Limits { ceiling: 20, minimum: 0 },
  manager_id: "mo",
  at: Moment.epoch(),
}

const granted = Quote { ..discounted, grant: mos_grant }
const anns_request = Request { limits: mos_grant.limits, note: "", at: Moment.epoch() }
const asking = Quote { ..discounted, request: anns_request }
const cheaper = year_of([line_of(platform, 10, discount: 21)])
const sent = sent_until(granted, today)

fn sent_until(was: Quote, valid_until: Date?) -> Quote {
  Quote { ..was, stage: :sent, valid_until }
}

fn revised(was: Quote, offer: Offer) -> Quote {
  Quote { ..was, offer, revision: was.revision + 1, valid_until: none }
}

fn revision_of(saved: Quote) -> Event {
  :revised(Revision { number: saved.revision, offer: saved.offer })
}

// A desk with one product, and one quote of Ann's.
fn desk_with(anns: Quote) -> State {
  var desk = State {}
  desk.products.insert("Platform", Product { listing: platform })
  save(edit desk, "ann", anns)
  desk
}

// The change is recorded as a revision, unless there's an `event`.
fn save(
  edit desk: State,
  author_id: Str,
  saved: Quote,
  event: Event? = none,
  id: Str = "q",
  owner_id: Str = "ann",
) {
  desk.quotes.put(id, Private(owner_id, saved))
  told = event else revision_of(saved)
  last_day = match told {
    :granted(_) => saved.grant?.last_day
    :sent(_) => saved.valid_until
    else => none
  }

  record(edit desk, author_id, told, id: id, owner_id: owner_id, last_day: last_day)
}

// Saves a new quote with that reference, and moves the counter to it.
fn begin(edit desk: State, owner_id: Str, series: Series, number: Int) {
  new = Quote { ..discounted, reference: Reference { series, number } }
  save(edit desk, owner_id, new, id: "new {desk.quotes.size()}", owner_id: owner_id)
  desk.counters.put(series, Private(owner_id, Counter { last: number }))
}

fn record(
  edit desk: State,
  author_id: Str,
  event: Event,
  id: Str = "q",
  owner_id: Str = "ann",
  last_day: Date? = none,
) {
  entry = Entry { author_id, at: Moment.epoch(), event, note: "", last_day }
  desk.history.insert((id, "{desk.history.size()}"), Private(owner_id, entry))
}

// Returns the rule that stops `user_id` from changing Ann's quote in this way.
fn stopped_by(user_id: Str, was: Quote, now: Quote, event: Event? = none, role: Int = 0) -> Text? {
  before = desk_with(was)
  var after = copy before
  save(edit after, user_id, now, event)
  broken_rule(before, after, user_id, role)
}

test "only a manager can set someone else's name" {
  expect is_allowed("ann", current => current.names.put("ann", "Ann"))
  expect not is_allowed("bo", current => current.names.put("ann", "Ann"))
  expect is_allowed("bo", manager, current => current.names.put("ann", "Ann"))
}

test "an invitation belongs to the manager who last changed it" {
  expect is_allowed("mo", manager, current => current.inviters.put("kit", "mo"))
  expect not is_allowed("mo", manager, current => current.inviters.put("kit", "pat"))
  expect not is_allowed("ann", current => current.inviters.put("kit", "ann"))
}

test "only a manager changes the price list" {
  retired = Product { listing: platform, is_retired: true }
  id = each("Platform", "new")
  expect is_allowed("mo", manager, current => current.products.put(id, retired))
  expect not is_allowed("ann", current => current.products.put(id, retired))
  expect not is_allowed("ann", current => current.products.remove("Platform"))
}

test "a product is never deleted" {
  expect rule_against("mo", manager, desk => desk.products.remove("Platform"))
    == "a product is never deleted"
}

test "a quote stays with whoever began it" {
  expect is_allowed("bo", desk => begin(edit desk, "bo", 2_222, 1))
  expect rule_against("bo", desk => save(edit desk, "bo", discounted, id: "new"))
    == "only its salesperson works on a quote"

  rule = "a quote stays with whoever began it"
  expect rule_against("bo", desk => save(edit desk, "bo", discounted, owner_id: "bo")) == rule
  expect rule == rule_against("ann", desk => {
    save(edit desk, "ann", discounted)
    desk.quotes.remove("q")
  })
}

test "only its salesperson works on a quote" {
  rule = "only its salesperson works on a quote"
  expect stopped_by("ann", granted, revised(granted, cheaper)) is none
  expect stopped_by("mo", granted, revised(granted, cheaper), role: manager) == rule
  expect stopped_by("ann", granted, sent, :sent(1)) is none
  expect stopped_by("mo", granted, sent, :sent(1), role: manager) == rule
}

test "only a manager sets limits, in their own name, and never on their own quote" {
  rule = "only a manager sets limits, and never their own"
  granting = Event.granted(mos_grant.limits)
  expect stopped_by("mo", discounted, granted, granting, role: manager) is none
  expect stopped_by("mo", discounted, granted, granting) == rule
  expect stopped_by("max", discounted, granted, granting, role: manager) == rule
  expect stopped_by("ann", granted, discounted) == rule

  self_signed = Quote { ..discounted, grant: Grant { ..mos_grant, manager_id: "ann" } }
  role = each(0, manager, Role.admin.rank())
  expect stopped_by("ann", discounted, self_signed, granting, role: role) == rule
}

const day_in_range = "a day that's signed or sent is in range"

fn granted_until(last_day: Date?) -> Quote {
  Quote { ..discounted, grant: Grant { ..mos_grant, last_day } }
}

test "only a manager moves the last day of limits, and never into the past" {
  (was, granting) = (granted_until(today), Event.granted(mos_grant.limits))
  now = granted_until(each(none, in_days(1)))
  expect stopped_by("mo", was, now, granting, role: manager) is none
  expect stopped_by("ann", was, now, granting, role: each(0, manager))
    == "only a manager sets limits, and never their own"
  expect stopped_by("mo", was, granted_until(in_days(-1)), granting, role: manager) == day_in_range
}

test "limits that have ended let nothing out" {
  days_left = each(-1, 0)
  was = granted_until(in_days(days_left))
  now = sent_until(was, today)
  expect (stopped_by("ann", was, now, :sent(1)) is none) == (days_left == 0)
  expect desk_with(was).gives_nothing_unsigned(Change { owner_id: "ann", was, now })
    == (days_left == 0)
}

test "a discount or an old price can't be sent for longer than its limits last" {
  (offer, listing, needs_limits) = each(
    (discounted.offer, platform, true),
    (year_of([line_of(platform, 10)]), dearer, true),
    (year_of([line_of(platform, 10)]), platform, false),
  )

  was = Quote { ..granted_until(in_days(14)), offer }
  var before = desk_with(was)
  before.products.put("Platform", Product { listing })
  days = each(14, 15)
  var after = copy before
  save(edit after, "ann", sent_until(was, in_days(days)), :sent(1))
  expect broken_rule(before, after, "ann", 0)
    == if needs_limits and days == 15 {
      "nothing goes out under the list for longer than was signed"
    } else {
      none
    }
}

test "every sending has a deadline, from today to 90 days on" {
  (day, is_valid) = each<(Date?, Bool)>(
    (in_days(90), true),
    (in_days(91), false),
    (in_days(-1), false),
    (none, false),
  )
  expect (stopped_by("ann", granted, sent_until(granted, day), :sent(1)) is none) == is_valid
}

test "sending again takes a later day, and a revision that's ready" {
  was = sent_until(granted, in_days(5))
  expect stopped_by("ann", was, sent_until(was, in_days(6)), :sent(1)) is none
  expect stopped_by("ann", was, sent_until(was, in_days(each(4, 5))), :sent(1)) == day_in_range

  unsigned = Quote { ..was, grant: none }
  expect stopped_by("ann", unsigned, sent_until(unsigned, in_days(6)), :sent(1))
    == "nothing goes out beyond its limits"
  ending = sent_until(granted_until(in_days(5)), in_days(5))
  expect stopped_by("ann", ending, sent_until(ending, in_days(6)), :sent(1))
    == "nothing goes out under the list for longer than was signed"
}

test "the latest revision isn't won after its deadline" {
  (day, stands) = each<(Date?, Bool)>((today, true), (in_days(-1), false), (none, true))
  was = sent_until(granted, day)
  expect (stopped_by("ann", was, Quote { ..was, stage: :won }, :won(1)) is none) == stands
}

test "nothing but sending moves a deadline" {
  later = sent_until(granted, each(none, in_days(1)))
  expect stopped_by("mo", sent, later, :granted(mos_grant.limits), role: manager) is not none
  expect stopped_by("ann", sent, Quote { ..later, stage: :lost }, :lost) is not none
}

test "only its salesperson writes a quote's request" {
  (was, limits) = (each(discounted, asking), Limits { ceiling: 90, minimum: 0 })
  now = Quote { ..was, request: Request { ..anns_request, limits } }
  expect stopped_by("ann", was, now, :asked(limits)) is none
  expect stopped_by("bo", was, now, :asked(limits), role: each(0, manager))
    == "its salesperson asks, and a manager answers"
}

test "a manager can take a request away, and another salesperson can't" {
  expect stopped_by("mo", asking, discounted, :declined, role: manager) is none
  expect stopped_by("ann", asking, Quote { ..discounted, stage: :lost }, :lost) is none
  expect stopped_by("bo", asking, discounted, :declined)
    == "its salesperson asks, and a manager answers"
}

test "only a changed offer gets a number, and it's the next" {
  rule = "only a changed offer gets a number, and it's the next"
  fifth = Quote { ..discounted, revision: 5 }
  expect stopped_by("ann", fifth, Quote { ..fifth, offer: cheaper, revision: 6 }) is none
  expect stopped_by("ann", fifth, Quote { ..fifth, offer: cheaper, revision: each(4, 5, 7) })
    == rule
  expect stopped_by("ann", fifth, Quote { ..fifth, revision: 6 }) == rule
  expect rule_against("ann", desk => save(edit desk, "ann", fifth, id: "new")) == rule
}

test "a revision that changes nothing isn't saved" {
  (five, six) = (line_of(platform, 5), Line { ..line_of(platform, 6), id: 1 })
  was = Quote { ..discounted, offer: year_of([five, six]) }
  offer = each(
    Offer { ..was.offer, customer: "Acme " },
    year_of([six, five]),
    year_of([five, Line { ..six, id: 2 }]),
  )

  expect stopped_by("ann", was, revised(was, offer))
    == "a revision that changes nothing isn't saved"
}

test "revising a quote never changes its limits" {
  change = Change { owner_id: "ann", was: granted, now: Quote { ..discounted, offer: cheaper } }
  expect not change.revision_keeps_limits()
}

test "limits stay with their customer" {
  var moved = copy discounted.offer
  moved.customer = each("Globex", "ACME", "Ac me")
  expect stopped_by("ann", discounted, revised(discounted, moved)) is none
  expect stopped_by("ann", granted, revised(granted, moved)) == "limits stay with their customer"
  expect stopped_by("ann", granted, revised(granted, Offer { ..cheaper, customer: " Acme " }))
    is none
}

test "nothing goes out beyond its limits" {
  rule = "nothing goes out beyond its limits"
  expect stopped_by("ann", sent, Quote { ..sent, stage: :won }, :won(1)) is none
  expect stopped_by("ann", discounted, sent_until(discounted, today), :sent(1)) == rule
  expect stopped_by("ann", sent, revised(sent, cheaper)) == rule
  expect stopped_by("ann", granted, Quote { ..granted, stage: :won }, :won(1)) == rule
}

test "a lost quote reopens as sent exactly if its latest revision was sent" {
  second = revised(granted, cheaper)
  (number, stage) = (each(1, 2), each(Stage.draft, Stage.sent))
  var before = desk_with(Quote { ..second, stage: :lost })
  record(edit before, "ann", :sent(number))
  var after = copy before
  save(edit after, "ann", Quote { ..second, stage, reopenings: 1 }, :reopened)
  expect (broken_rule(before, after, "ann", 0) is none) == ((number == 2) == (stage is :sent))
}

const first = Revision { number: 1, offer: granted.offer }
const still_stands = "only an offer that still stands is won"

// A desk whose quote is now `second`, after its first revision was sent once for each day.
fn desk_after_sending(days: [Date?], second: Quote) -> State {
  var desk = desk_with(granted)
  for last_day in days { record(edit desk, "ann", :sent(1), last_day: last_day) }
  save(edit desk, "ann", second)
  desk
}

fn stopped_from_winning(before: State, second: Quote, won: Revision, told: Int = 1) -> Text? {
  var after = copy before
  save(edit after, "ann", Quote { ..second, stage: :won, won_earlier: won }, :won(told))
  broken_rule(before, after, "ann", 0)
}

test "an earlier revision is only won if it was sent with a day that hasn't passed" {
  (days, stands) = each<(List<Date?>, Bool)>(
    ([today], true),
    ([none, in_days(-1), today], true),
    ([], false),
    ([none], false),
    ([none, in_days(-1)], false),
  )

  second = revised(granted, cheaper)
  expect stopped_from_winning(desk_after_sending(days, second), second, first)
    == if stands { none } else { still_stands }
}

test "an earlier revision is only won as it was sent, and for the same customer" {
  second = revised(granted, cheaper)
  before = desk_after_sending([today], second)
  expect stopped_from_winning(before, second, Revision { ..first, offer: cheaper }) == still_stands
  expect stopped_from_winning(before, second, first, told: 2) == tells_the_change

  renamed = revised(granted, Offer { ..cheaper, customer: "Globex" })
  expect stopped_from_winning(desk_after_sending([today], renamed), renamed, first) == still_stands
}

test "winning an earlier revision doesn't make the latest count as sent" {
  second = revised(granted, cheaper)
  before = desk_after_sending([today], Quote { ..second, stage: :won, won_earlier: first })
  (stage, won_earlier) = (each(Stage.draft, Stage.sent), each(none, first))
  var after = copy before
  save(edit after, "ann", Quote { ..second, stage, won_earlier, reopenings: 1 }, :reopened)
  expect (broken_rule(before, after, "ann", 0) is none) == (stage is :draft and won_earlier is none)
}

test "a closed quote isn't revised" {
  closed = Quote { ..granted, stage: each(Stage.won, Stage.lost) }
  expect stopped_by("ann", closed, revised(granted, cheaper)) == "a closed quote isn't revised"
}

test "every price came from the price list" {
  underpriced = year_of([line_of(Listing { ..platform, price: 40 }, 10)])
  expect stopped_by("ann", granted, revised(granted, underpriced))
    == "every price came from the price list"
}

const dearer = Listing { ..platform, price: 60 }

// Returns the rule that stops Ann from saving this, once the price list has changed her product.
fn stopped_after_relisting(product: Product, now: Quote, id: Str = "q") -> Text? {
  var before = desk_with(discounted)
  before.products.put("Platform", product)
  var after = copy before
  save(edit after, "ann", now, id: id)
  broken_rule(before, after, "ann", 0)
}

test "an old price stays on its quote, and can't reach another quote or customer" {
  rule = "every price came from the price list"
  product = each(Product { listing: dearer }, Product { listing: platform, is_retired: true })
  expect stopped_after_relisting(product, revised(discounted, cheaper)) is none
  expect stopped_after_relisting(product, discounted, id: "new") == rule

  renamed = revised(discounted, Offer { ..cheaper, customer: "Globex" })
  expect stopped_after_relisting(product, renamed) == rule
}

test "an old name stays on its quote, whoever the customer is, and can't reach another quote" {
  product = Product { listing: Listing { ..platform, name: "Premium" } }
  renamed = revised(discounted, Offer { ..cheaper, customer: "Globex" })
  expect stopped_after_relisting(product, renamed) is none
  expect stopped_after_relisting(product, discounted, id: "new")
    == "every price came from the price list"
}

test "a product keeps its price while it's on the quote" {
  repriced = year_of([line_of(each(platform, dearer), 5), line_of(dearer, 5)])
  expect stopped_after_relisting(Product { listing: dearer }, revised(discounted, repriced))
    == "a product keeps its price while it's on the quote"
}

test "nothing goes out under the list unsigned" {
  (listing, is_ahead) = each(
    (dearer, true),
    (Listing { ..platform, unit: "user" }, true),
    (Listing { ..platform, billing: :once }, true),
    (Listing { ..platform, name: "Seat", price: 49.99 }, false),
  )

  was = Quote {
    ..discounted,
    offer: year_of([line_of(platform, 10)]),
    grant: each(none, mos_grant),
  }

  var before = desk_with(was)
  before.products.put("Platform", Product { listing, is_retired: each(false, true) })
  var after = copy before
  now = sent_until(was, today)
  save(edit after, "ann", now, :sent(1))
  may_go = was.grant is not none or not is_ahead
  expect (broken_rule(before, after, "ann", 0) is none) == may_go

  // The rule about limits is met first, so this one is also tried alone.
  expect before.gives_nothing_unsigned(Change { owner_id: "ann", was, now }) == may_go
}

test "a product has one price on a quote" {
  mixed = Quote { ..discounted, offer: year_of([line_of(platform, 5), line_of(dearer, 5)]) }
  expect stopped_by("ann", mixed, revised(mixed, Offer {
    ..mixed.offer,
    lines: mixed.offer.lines.reversed(),
    term: 6,
  })) == "a product has one price on a quote"
}

const anns_first = Reference { series: 1_111, number: 1 }

test "a quote's reference never changes" {
  references: List<Reference?> = [none, anns_first, Reference { ..anns_first, number: 2 }]
  (was, now) = (Quote { ..discounted, reference: each(references) }, each(references))
  var before = desk_with(was)
  before.counters.put(1_111, Private("ann", Counter { last: 2 }))
  var after = copy before
  save(edit after, "ann", Quote { ..revised(was, cheaper), reference: now })
  expect broken_rule(before, after, "ann", 0)
    == if now == was.reference { none } else { "a quote's reference never changes" }
}

// Returns the rule that stops this edit, once Ann has begun Q1111-1.
fn rule_after_anns_first(user_id: Str, make_edit: fn(edit State)) -> Text? {
  var before = desk_with(discounted)
  begin(edit before, "ann", 1_111, 1)
  var after = copy before
  make_edit(edit after)
  broken_rule(before, after, user_id, 0)
}

test "a new quote gets its salesperson's next number" {
  rule = "a new quote gets its salesperson's next number"
  expect rule_after_anns_first("ann", desk => begin(edit desk, "ann", 1_111, 2)) is none
  number = each(1, 3)
  expect rule_after_anns_first("ann", desk => begin(edit desk, "ann", 1_111, number)) == rule
  expect rule_after_anns_first("bo", desk => begin(edit desk, "bo", 2_222, 2)) == rule

  uncounted = Quote { ..discounted, reference: each(none, Reference { ..anns_first, number: 2 }) }
  expect rule_after_anns_first("ann", desk => save(edit desk, "ann", uncounted, id: "new")) == rule
}

test "a number is only used up by its owner's new quote" {
  rule = "a number is only used up by its owner's new quote"
  expect rule_after_anns_first("bo", desk => begin(edit desk, "bo", 1_111, 2)) == rule
  expect rule_after_anns_first("ann", desk => desk.counters.remove(1_111)) == rule
  skipped = Private("ann", Counter { last: 2 })
  expect rule_after_anns_first("ann", desk => desk.counters.put(1_111, skipped)) == rule
  expect rule == rule_after_anns_first("ann", desk => {
    for _ in 0..2 { begin(edit desk, "ann", 1_111, 2) }
  })
}

test "a start would notice a reference that's ahead of its counter" {
  var desk = desk_with(discounted)
  begin(edit desk, "ann", 1_111, 1)
  expect desk.all_references_counted()
  ahead = each(Reference { ..anns_first, number: 2 }, Reference { ..anns_first, series: 2_222 })
  save(edit desk, "ann", Quote { ..discounted, reference: ahead }, id: "ahead")
  expect not desk.all_references_counted()
}

test "every change is in the history once" {
  (rule, lost) =
    ("every change to a quote is in its history once", Quote { ..discounted, stage: :lost })
  expect rule_against("ann", desk => desk.quotes.put("q", Private("ann", lost))) == rule
  expect rule == rule_against("ann", desk => {
    save(edit desk, "ann", lost, :lost)
    record(edit desk, "ann", :lost)
  })
}

test "the history is never rewritten or forged" {
  (rule, lost) = ("the history is never rewritten or forged", Quote { ..discounted, stage: :lost })
  expect rule_against("ann", desk => save(edit desk, "mo", lost, :lost)) == rule
  expect rule_against("ann", desk => desk.history.remove(("q", "0"))) == rule

  entry = Entry { author_id: "ann", at: Moment.epoch(), event: :lost, note: "" }
  expect rule_against("ann", desk => desk.history.put(("q", "0"), Private("ann", entry))) == rule

  postdated = Entry { ..entry, at: Moment.epoch() + 1h }
  expect rule == rule_against("ann", desk => {
    desk.quotes.put("q", Private("ann", Quote { ..lost, changed_at: postdated.at }))
    desk.history.insert(("q", "1"), Private("ann", postdated))
  })
}

test "an entry belongs to its quote's salesperson" {
  rule = "an entry belongs to its quote's salesperson"
  expect rule_against("ann", desk => record(edit desk, "ann", :lost, id: "no such quote")) == rule
  expect rule == rule_against("mo", manager, desk => {
    desk.quotes.put("q", Private("ann", granted))
    record(edit desk, "mo", :granted(mos_grant.limits), owner_id: "mo")
  })
}

const tells_the_change = "an entry tells the change that was made"

test "each change can be recorded as itself, and as nothing else" {
  was = Quote { ..granted, request: anns_request }
  (limits, next) = (Limits { ceiling: 30, minimum: 0 }, revised(was, cheaper))
  changes: List<(Text, Quote, Quote, Event)> = [
    ("ann", was, next, revision_of(next)),
    ("ann", was, Quote { ..was, request: Request { ..anns_request, limits } }, :asked(limits)),
    ("ann", granted, was, :asked(anns_request.limits)),
    ("mo", was, Quote { ..granted, grant: Grant { ..mos_grant, limits } }, :granted(limits)),
    ("mo", asking, granted, :granted(mos_grant.limits)),
    ("mo", asking, discounted, :declined),
    ("ann", granted, sent, :sent(1)),
    ("ann", sent, Quote { ..sent, stage: :won }, :won(1)),
    ("ann", was, Quote { ..granted, stage: :lost }, :lost),
    ("ann", Quote { ..sent, stage: :won }, Quote { ..sent, reopenings: 1 }, :reopened),
  ]

  for (user_id, from, to, truth) in changes {
    for (_, _, _, told) in changes {
      rule = stopped_by(user_id, from, to, told, role: manager)
      expect if told == truth { rule is none } else { rule == tells_the_change }
    }
  }
}

test "an entry can't name another offer or another revision" {
  second = revised(granted, cheaper)
  other = each(Quote { ..second, revision: 1 }, Quote { ..second, offer: granted.offer })
  expect stopped_by("ann", granted, second, revision_of(other)) == tells_the_change
  expect stopped_by("ann", granted, sent, :sent(2)) == tells_the_change
  expect stopped_by("ann", sent, Quote { ..sent, stage: :won }, :won(2)) == tells_the_change
}

test "an entry can't be added if nothing has happened" {
  event = each(Event.sent(1), Event.declined, Event.reopened, revision_of(discounted))
  user_id = each("ann", "mo")
  expect rule_against(user_id, manager, desk => record(edit desk, user_id, event))
    == tells_the_change
  expect stopped_by("bo", asking, asking, :asked(anns_request.limits)) == tells_the_change
}

test "a start would notice a history that doesn't fit its quote" {
  var desk = desk_with(discounted)
  expect desk.all_entries_fit()
  (id, event) = each(
    ("q", Event.sent(2)),
    ("q", revision_of(revised(discounted, cheaper))),
    ("q", revision_of(Quote { ..discounted, offer: cheaper })),
    ("no such quote", Event.lost),
  )

  record(edit desk, "ann", event, id: id)
  expect not desk.all_entries_fit()
}
