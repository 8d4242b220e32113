// Writing a quote, and revising it.
import calls { Edit, Seen }
import codec
import time { Date }
import server/backend { After, Now, Tx, User }
import ../share/days { day_at }
import ../share/limits { Limits }
import ../share/listing { Listing, PriceChange }
import ../share/names { is_same_name }
import ../share/offer { Line, Offer, prices_agree }
import ../share/proposal { Choice, Proposal, is_well_formed, price_in, proposal_for }
import ../share/revision { Revision }
import ./access { Opened }
import ./changes
import ./history
import ./old_prices { changes_to, is_behind, products_behind }
import ./progress { Progress, open_as_seen }
import ./quote { Note, Quote, Series }
import ./references
import ./state { State }

// The products for a quote's next revision, or with no id, for a new quote.
export query choices(user: User, db: State, id: Text?) -> List<Choice> {
  quote_id = id else return choices_after(db, [])
  choices_after(db, access.open(db, user, quote_id, :work).quote.offer.lines)
}

// A product that's already on one of the lines keeps its price, even if it has been retired.
spec fn price_after(db: State, lines: [Line], product_id: Text) -> Listing? {
  product = db.products.row(product_id) else return none
  if lines.first_where(it => it.product_id == product_id) is some(line) { return line.listing }
  if product.is_retired { none } else { product.listing.trimmed() }
}

fn choices_after(db: State, lines: [Line]) -> List<Choice> {
  claim every choice in result {
    db.products.row(choice.id)?.listing.trimmed() == choice.listing
      or lines.any(it => it.product_id == choice.id and it.listing == choice.listing)
  }

  claim every id: Text { price_in(result, id) == price_after(db, lines, id) }

  var found = List<Choice>()
  for id in db.products.all().keys() {
    product = db.products.get(id) else never

    // This is trimmed, so that tidying the list doesn't put Restore's warning out of date.
    listed = product.listing.trimmed()
    if lines.first_where(it => it.product_id == id) is some(line) {
      new_name = if is_same_name(listed.name, line.listing.name) { none } else { some(listed.name) }
      found.push(Choice { id, listing: line.listing, new_name })
    } else if not product.is_retired {
      found.push(Choice { id, listing: listed })
    }
  }

  found
}

pub spec fn can_be_offered(db: State, lines: [Line], deal: Offer) -> Bool {
  opaque

  is_well_formed(deal) and deal.lines.all(it => price_after(db, lines, it.product_id) == it.listing)
}

// Prices what was typed, for a quote that has had these lines.
fn offer_after(db: State, lines: [Line], typed: Proposal) -> Offer {
  claim if succeeds { typed.describes(result) }
  claim if succeeds {
    every line in result.lines { price_after(db, lines, line.product_id) == line.listing }
  }

  claim if succeeds { prices_agree(result.lines, result.lines) }
  claim if succeeds and prices_agree(lines, lines) { prices_agree(lines, result.lines) }
  claim every wanted: Offer {
    if typed.describes(wanted) and can_be_offered(db, lines, wanted) {
      succeeds and result == wanted
    }
  }

  typed.priced(choices_after(db, lines))
}

// The id is random, since one from `tx.new_id` would hint at how many quotes other people have.
export mutation create(_: User, proposal: Proposal) -> After<NewQuote, Text> {
  After(NewQuote { id: codec.hex(Random.bytes(10)), drawn: references.draw_series(), proposal })
}

pub data NewQuote { id: Text, drawn: List<Series>, proposal: Proposal }

pub NewQuote is backend.Change {
  fn save(self, user: User, edit db: State, edit tx: Tx) -> Text {
    if db.quotes.has(@id) { fail calls.invalid("That wasn't saved. Please try again.") }
    deal = offer_after(db, [], @proposal)
    reference = references.take_next(edit db, user, @drawn)
    first = Quote { reference, offer: deal, changed_at: tx.now }
    opened = Opened { id: @id, owner_id: user.id, quote: first }
    changes.save(edit db, edit tx, opened, :revised(Revision { number: 1, offer: first.offer }))
    @id
  }
}

export mutation revise(
  user: User,
  edit db: State,
  edit tx: Tx,
  id: Text,
  change: Edit<Proposal>,
  note: Note,
) -> Proposal {
  var opened = access.open(db, user, id, :work)
  typed = change.over(proposal_for(opened.quote.offer))
  deal = next_offer(db, opened, typed)
  add_revision(edit db, edit tx, edit opened, deal, note)
  proposal_for(opened.quote.offer)
}

// What Restore would save. `repriced` has the products that would get another price, unit or
// billing, and the last two fields are for the new revision's verdict.
pub data RestorePlan {
  offer: Offer,
  repriced: List<PriceChange>,
  limits: Limits?,
  behind: List<PriceChange>,
}

fn warning_for(plan: RestorePlan) -> RestorePlan? {
  if plan.repriced.is_empty() { none } else { plan }
}

// This is none if the revision would come back at its own prices.
export query restore_warning(
  user: User,
  db: State,
  now: Now,
  id: Text,
  number: Int,
) -> RestorePlan? {
  warning_for(plan_restore(db, user, access.open(db, user, id, :work), number, day_at(now)))
}

// Adds a revision like an earlier one. `told` is the warning that was shown, if there was one.
export mutation restore(
  user: User,
  edit db: State,
  edit tx: Tx,
  seen: Seen<Progress>,
  number: Int,
  told: RestorePlan?,
) {
  var opened = open_as_seen(db, user, seen)
  plan = plan_restore(db, user, opened, number, day_at(tx.now))
  if warning_for(plan) != told {
    fail calls.invalid(
      "Prices or limits have just changed, so nothing was restored. Try again to see how."
    )
  }

  spec before = db
  add_revision(edit db, edit tx, edit opened, plan.offer, "Restored from revision {number}.")
  proof if before.history_fits_quotes() { state.a_revision_fits(before, db, opened.id) }
}

pub spec fn has_each_new_price(repriced: [PriceChange], earlier: Offer, saved: Offer) -> Bool {
  saved.lines.size == earlier.lines.size and every i in 0..saved.lines.size {
    (quoted, current) = (earlier.lines[i].listing, saved.lines[i].listing)
    current.trimmed() == Listing { ..quoted, name: current.name }.trimmed()
      or repriced.has(PriceChange { product_id: saved.lines[i].product_id, quoted, current })
  }
}

// This is opaque so that it stays out of the way of the proof of `State.rules`.
spec fn RestorePlan.restores(self, db: State, id: Text, number: Int) -> Bool {
  opaque

  any source: Offer {
    db.has_event(id, :revised(Revision { number, offer: source }))
      and Proposal { ..proposal_for(source), customer: @offer.customer }.describes(@offer)
      and has_each_new_price(@repriced, source, @offer)
  }
}

// The earlier revision is priced just as if it had been typed in again.
fn plan_restore(db: State, user: User, opened: Opened, number: Int, today: Date) -> RestorePlan {
  claim if succeeds { result.restores(db, opened.id, number) }
  claim if succeeds {
    result.limits == opened.quote.limits_on(today)
      and result.behind.is_empty() != is_behind(db, result.offer)
  }

  earlier = history.offer_in(access.entries_of(db, user, opened), number)
  typed = Proposal { ..proposal_for(earlier), customer: opened.quote.offer.customer }
  deal = next_offer(db, opened, typed)
  RestorePlan {
    offer: deal,
    repriced: changes_to(earlier, id => deal.lines.first_where(it => it.product_id == id)?.listing),
    limits: opened.quote.limits_on(today),
    behind: products_behind(db, deal),
  }
}

// A revision is accepted even if it crosses a limit. It just can't be sent.
fn next_offer(db: State, opened: Opened, typed: Proposal) -> Offer {
  changes.check_not_closed(opened)
  was = opened.quote
  deal = offer_after(db, was.offer.lines, typed)
  if deal.is_same_as(was.offer) {
    fail calls.invalid("That's the same as revision {was.revision}.")
  }

  if not deal.has_customer_of(was.offer) { check_can_rename(db, was, deal) }
  deal
}

fn add_revision(edit db: State, edit tx: Tx, edit opened: Opened, deal: Offer, note: Note) {
  number = opened.quote.revision + 1
  opened.quote = Quote {
    ..opened.quote,
    offer: deal,
    revision: number,
    stage: :draft,
    valid_until: none,
  }

  changes.save(edit db, edit tx, opened, :revised(Revision { number, offer: deal }), note: note)
}

// Limits and old prices are each a favor to one customer, so neither may pass to another.
fn check_can_rename(db: State, was: Quote, deal: Offer) {
  advice = "Another customer needs a new quote."
  if was.grant is not none {
    fail calls.invalid(
      "The limits were granted for {was.offer.customer}. {advice}",
      field: "customer",
    )
  }

  if not deal.lines.all(line => is_at_list_price(db, line)) {
    fail calls.invalid(
      "This quote has old prices, which were kept for {was.offer.customer}. {advice}",
      field: "customer",
    )
  }
}

fn is_at_list_price(db: State, line: Line) -> Bool {
  product = db.products.get(line.product_id) else return false
  not product.is_retired and product.listing.is_priced_like(line.listing)
}
