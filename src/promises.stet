// What people can rely on. The store's rules can't see a call, so they'd allow a server that
// saved something else, or refused everything. These functions make the real calls. They're proved,
// and never run.
import calls { Edit, Seen }
import time { Date }
import server/backend { Tx, User }
import ../share/days { day_at, has_passed }
import ../share/limits { Limits, judge }
import ../share/listing { PriceChange }
import ../share/offer { Offer, prices_agree }
import ../share/pricing { figures_of }
import ../share/proposal { Proposal, ProposedLine, proposal_for }
import ../share/rewrite_laws { replaces_line, restates_line }
import ./access { Opened }
import ./approvals { Review }
import ./drafting { NewQuote, RestorePlan }
import ./old_prices { is_behind, verdict_on }
import ./outcomes { Progress }
import ./quote { Grant, Note, Quote, Revision }
import ./roles { Role }
import ./state { State }

// The arguments of `drafting.revise`. `shown` is what the editor began with.
pub data Revising { id: Text, shown: Proposal, typed: Proposal, note: Note }

pub fn a_revision_is_saved_as_typed(user: User, edit db: State, edit tx: Tx, call: Revising) {
  claim if succeeds {
    (old db).quote_at(call.id)?.offer is some(before)
      and db.quote_at(call.id)?.offer is some(after)
      and call.shown.describes(before)
      and call.typed.describes(after)
      and if prices_agree(before.lines, before.lines) { prices_agree(before.lines, after.lines) }
  }

  _ = drafting.revise(user, edit db, edit tx, call.id, Edit.of(call.shown, call.typed), call.note)
}

// `drafting.create` draws the id, and then saves this.
pub fn a_new_quote_is_saved_as_typed(user: User, edit db: State, edit tx: Tx, new: NewQuote) {
  claim if succeeds {
    (old db).quotes.row(new.id) is none
      and db.quotes.row(new.id)?.owner == user.id
      and db.quote_at(new.id) is some(saved)
      and new.proposal.describes(saved.offer)
  }

  _ = new.save(user, edit db, edit tx)
}

pub fn a_restored_revision_has_the_earlier_terms(
  user: User,
  edit db: State,
  edit tx: Tx,
  seen: Progress,
  number: Int,
  told: RestorePlan?,
) {
  claim if succeeds {
    db.quote_at(seen.id)?.offer is some(saved) and any earlier: Offer {
      (old db).records(seen.id, :revised(Revision { number, offer: earlier }))
        and Proposal { ..proposal_for(earlier), customer: saved.customer }.describes(saved)
    }
  }

  drafting.restore(user, edit db, edit tx, Seen.of(seen), number, told)
}

pub fn a_restore_changes_no_price_untold(
  user: User,
  edit db: State,
  edit tx: Tx,
  seen: Progress,
  number: Int,
  told: RestorePlan?,
) {
  claim if succeeds {
    db.quote_at(seen.id)?.offer is some(saved) and any earlier: Offer {
      (old db).records(seen.id, :revised(Revision { number, offer: earlier }))
        and drafting.has_each_new_price(told?.repriced else [], earlier, saved)
    }
  }

  // The figures and the verdict depend on nothing else.
  claim if succeeds and told is some(plan) {
    db.quote_at(seen.id) is some(saved)
      and saved.offer == plan.offer
      and saved.limits_on(day_at(old tx.now)) == plan.limits
      and is_behind(db, saved.offer) != plan.behind.is_empty()
  }

  drafting.restore(user, edit db, edit tx, Seen.of(seen), number, told)
}

// `seen` is what the manager's screen had.
pub fn no_old_price_is_signed_unseen(
  user: User,
  edit db: State,
  edit tx: Tx,
  seen: Review,
  limits: Limits,
  last_day: Date?,
  note: Note,
) {
  claim if succeeds {
    db.quote_at(seen.id)?.offer is some(signed) and every line in signed.lines {
      if db.products.row(line.product_id)?.listing is some(current)
          and line.listing.is_behind(current) {
        seen.behind.has(PriceChange { product_id: line.product_id, quoted: line.listing, current })
      }
    }
  }

  approvals.grant(user, edit db, edit tx, Seen.of(seen), limits, last_day, note)
}

// `db` has any price list at all, so this covers a product that has since been repriced or retired.
pub fn a_split_or_a_swap_keeps_the_discount(
  user: User,
  edit db: State,
  edit tx: Tx,
  call: Revising,
  before: Offer,
  at: Size,
  parts: [ProposedLine],
) {
  proved require db.quote_at(call.id)?.offer == before
  proved require prices_agree(before.lines, before.lines)  // `State.invariants` keeps this true.
  proved require replaces_line(call.shown, call.typed, at, parts)
  proved require restates_line(before, call.shown, at, parts)
  claim if succeeds {
    db.quote_at(call.id)?.offer is some(after)
      and call.typed.describes(after)
      and figures_of(after) == figures_of(before)
      and figures_of(after).discount() == figures_of(before).discount()
  }

  a_revision_is_saved_as_typed(user, edit db, edit tx, call)
  spec saved = db.quote_at(call.id)?.offer else never
  proof rewrite_laws.restating_a_line_changes_nothing(
    before, saved, call.shown, call.typed, at, parts,
  )
}

pub fn a_manager_grants_just_what_they_typed(
  user: User,
  edit db: State,
  edit tx: Tx,
  opened: Opened,
  limits: Limits,
  last_day: Date?,
  note: Note,
) {
  proved require db.quote_at(opened.id) == opened.quote and opened.quote.stage is :draft | :sent
  proved require user.role >= Role.manager.rank() and db.quotes.row(opened.id)?.owner != user.id
  claim succeeds == not has_passed(last_day, day_at(old tx.now))
  claim if succeeds {
    db.quote_at(opened.id)?.grant is some(signed)
      and signed.limits == limits
      and signed.last_day == last_day
  }

  seen = Seen.of(approvals.review_of(db, opened))
  approvals.grant(user, edit db, edit tx, seen, limits, last_day, note)
}

// The days that a revision may be sent with, as NOTES.md gives them.
spec fn may_stand_until(db: State, deal: Offer, grant: Grant?, today: Date, day: Date) -> Bool {
  is_at_list = figures_of(deal).total == figures_of(deal).full_price and not is_behind(db, deal)
  0 <= time.days_between(today, day) <= 90 and (is_at_list or day <= (grant?.last_day else day))
}

// That covers sending it again, with a later day.
pub fn a_ready_revision_can_be_sent(
  user: User,
  edit db: State,
  edit tx: Tx,
  id: Text,
  was: Quote,
  day: Date,
) {
  proved require db.quote_at(id) == was and db.quotes.row(id)?.owner == user.id
  proved require was.stage is :draft | :sent and verdict_on(db, was, day_at(tx.now)) is :ready
  proved require may_stand_until(db, was.offer, was.grant, day_at(tx.now), day)
  proved require was.valid_until is none or has_passed(was.valid_until, day)
  claim succeeds
  claim db.quote_at(id) == Quote { ..was, stage: :sent, valid_until: day, changed_at: old tx.now }
  claim db.records(id, :sent(was.revision))

  seen = Seen.of(outcomes.progress_of(Opened { id, owner_id: user.id, quote: was }))
  outcomes.send(user, edit db, edit tx, seen, day)
}

// No manager takes part in this, and `db` has any price list at all.
pub fn a_revision_within_its_limits_goes_out(
  user: User,
  edit db: State,
  edit tx: Tx,
  call: Revising,
  was: Quote,
  deal: Offer,
  day: Date,
) {
  proved require db.quote_at(call.id) == was and db.quotes.row(call.id)?.owner == user.id
  proved require was.stage is :draft | :sent and call.shown == proposal_for(was.offer)
  proved require call.typed.describes(deal) and drafting.can_be_offered(db, was.offer.lines, deal)
  proved require deal != was.offer and deal.customer == was.offer.customer
  proved require was.limits_on(day_at(tx.now)) is some(limits)
    and figures_of(deal).discount() <= limits.ceiling
    and figures_of(deal).total >= limits.minimum
  proved require may_stand_until(db, deal, was.grant, day_at(tx.now), day)
  claim succeeds
  claim db.quote_at(call.id) is some(now)
    and now.stage is :sent
    and now.offer == deal
    and now.grant == was.grant

  next = Quote {
    ..was,
    offer: deal,
    revision: was.revision + 1,
    stage: :draft,
    valid_until: none,
    changed_at: tx.now,
  }

  _ = drafting.revise(user, edit db, edit tx, call.id, Edit.of(call.shown, call.typed), call.note)
  a_ready_revision_can_be_sent(user, edit db, edit tx, call.id, next, day)
}

// The customer has had this revision, so it makes no difference what the limits or the list now
// say.
pub fn a_sent_revision_reopens_as_sent(user: User, edit db: State, edit tx: Tx, opened: Opened) {
  proved require db.quote_at(opened.id) == opened.quote and opened.quote.is_closed()
  proved require db.quotes.row(opened.id)?.owner == user.id
  proved require db.records_for(user.id, opened.id, :sent(opened.quote.revision))
  claim succeeds and db.quote_at(opened.id)?.stage == :sent

  outcomes.reopen(user, edit db, edit tx, Seen.of(outcomes.progress_of(opened)))
}
