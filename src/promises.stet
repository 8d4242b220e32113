// What people can rely on. The store's rules can't see a call, so they'd allow a server that
// saved something else, or refused everything. These functions make the real calls. They're proved,
// and never run.
//
// This is what proves each of NOTES.md's numbered rules. A name with no file is in this one, and
// rules/ has the store's rules, each of which is proved for every change.
//
//  1  `figures_of` and `Figures.discount`, in share/pricing.stet
//  2  `a_split_or_a_swap_keeps_the_discount`, and share/pricing_laws.stet
//  3  The same, where pricing_laws.stet also has the overall discount
//  4  `figures_of` and `Figures.discount` again, and `judge` in share/limits.stet
//  5  `a_revision_within_its_limits_goes_out`, `judge`, and `Quote.verdict` in quote.stet
//  6  `revision_keeps_limits`, in rules/revisions.stet
//  7  `limits_are_signed` in rules/permissions.stet, and `a_manager_grants_just_what_they_typed`
//  8  `limits_keep_customer` in rules/revisions.stet, and
//     `a_customer_changes_just_if_no_favor_goes_along`
//  9  `goes_out_within_limits` in rules/sending.stet, rules/copies.stet, and `customer_copy` in
//     history.stet
// 10  `gives_nothing_unsigned` in rules/sending.stet, and `no_old_price_is_signed_unseen`
// 11  privacy.stet, and the claim at the top of main.stet
// 12  rules/permissions.stet, and `a_new_quote_is_saved_as_typed`
// 13  rules/prices.stet, and `a_revision_is_saved_as_typed`
// 14  `leaves_closed_offer`, in rules/revisions.stet
// 15  rules/history.stet
// 16  `numbers_its_offer` and `revises_something` in rules/revisions.stet, and `Offer.is_same_as`
//     in share/offer.stet. "No changes" is only tested, in what_changed.tests.
// 17  `a_restored_revision_has_the_earlier_terms` and `a_restore_changes_no_price_untold`
// 18  `wins_what_stands` in rules/sending.stet, and the three promises under Winning
// 19  `gives_nothing_unsigned` in rules/sending.stet, and `nothing_is_sent_for_longer_than_allowed`
// 20  `has_allowed_day` and `is_told_by` in rules/history.stet,
//     `nothing_is_sent_for_longer_than_allowed` and `a_sent_revision_reopens_as_sent`
// 21  rules/references.stet, `no_other_reference_reads_the_same` in references.stet, and
//     `a_new_quote_goes_on_from_the_last`
// 22  `keeps_its_reference`, in rules/references.stet
// 23  Nothing. It's only tested, in invitations.tests.
import calls { Edit, Seen }
import time { Date }
import server/backend { Tx, User }
import ../share/days { day_at, days_from, has_passed }
import ../share/limits { Limits, judge }
import ../share/listing { PriceChange }
import ../share/names { is_same_name }
import ../share/offer { Offer, prices_agree }
import ../share/pricing { figures_of }
import ../share/proposal { Proposal, ProposedLine, proposal_for }
import ../share/revision { Revision }
import ../share/rewrite_laws { replaces_line, restates_line }
import ./access { Opened }
import ./approvals { Review }
import ./drafting { NewQuote, RestorePlan }
import ./old_prices { is_behind, verdict_on }
import ./outcomes
import ./progress { Progress, progress_of }
import ./quote { Grant, Note, Quote, Series }
import ./roles { Role }
import ./state { State }

// ## Beginning a quote (rules 12 and 21)

// `drafting.create` draws the id, and then saves this.
pub fn a_new_quote_is_saved_as_typed(user: User, edit db: State, edit tx: Tx, new: NewQuote) {
  claim if succeeds {
    (old db).quotes.row(new.id) is none
      and db.quotes.row(new.id)?.owner == user.id
      and db.quote_at(new.id) is some(saved)
      and new.proposal.describes(saved.offer)
  }

  _ = new.save(user, edit db, edit tx)
}

// A person only gets a new series if they have none, so their numbers never start over.
pub fn a_new_quote_goes_on_from_the_last(user: User, edit db: State, edit tx: Tx, new: NewQuote) {
  claim if succeeds {
    db.quote_at(new.id)?.reference is some(given)
      and if (old db).counters.row(given.series) is some(row) {
        row.owner == user.id and given.number == (old db).last_number(given.series) + 1
      } else {
        given.number == 1
          and every series: Series { (old db).counters.row(series)?.owner != user.id }
      }
  }

  _ = new.save(user, edit db, edit tx)
}

// ## Revising (rules 2, 3, 8 and 13)

// The arguments of `drafting.revise`. `shown` is what the editor began with.
pub data Revising { id: Text, shown: Proposal, typed: Proposal, note: Note }

pub fn a_revision_is_saved_as_typed(user: User, edit db: State, edit tx: Tx, call: Revising) {
  claim if succeeds {
    (old db).quote_at(call.id)?.offer is some(before)
      and db.quote_at(call.id)?.offer is some(after)
      and call.shown.describes(before)
      and call.typed.describes(after)
      and if prices_agree(before.lines, before.lines) { prices_agree(before.lines, after.lines) }
  }

  _ = drafting.revise(user, edit db, edit tx, call.id, Edit.of(call.shown, call.typed), call.note)
}

// `db` has any price list at all, so this covers a product that has since been repriced or retired.
pub fn a_split_or_a_swap_keeps_the_discount(
  user: User,
  edit db: State,
  edit tx: Tx,
  call: Revising,
  before: Offer,
  at: Size,
  parts: [ProposedLine],
) {
  proved require db.quote_at(call.id)?.offer == before
  proved require prices_agree(before.lines, before.lines)  // `State.invariants` keeps this true.
  proved require replaces_line(call.shown, call.typed, at, parts)
  proved require restates_line(before, call.shown, at, parts)
  claim if succeeds {
    db.quote_at(call.id)?.offer is some(after)
      and call.typed.describes(after)
      and figures_of(after) == figures_of(before)
      and figures_of(after).discount() == figures_of(before).discount()
  }

  a_revision_is_saved_as_typed(user, edit db, edit tx, call)
  spec saved = db.quote_at(call.id)?.offer else never
  proof rewrite_laws.restating_a_line_changes_nothing(
    before, saved, call.shown, call.typed, at, parts,
  )
}

// Returns the quote as it's then saved.
fn a_valid_revision_is_accepted(
  user: User,
  edit db: State,
  edit tx: Tx,
  call: Revising,
  was: Quote,
  deal: Offer,
) -> Quote {
  proved require db.quote_at(call.id) == was and db.quotes.row(call.id)?.owner == user.id
  proved require was.stage is :draft | :sent and call.shown == proposal_for(was.offer)
  proved require call.typed.describes(deal) and drafting.can_be_offered(db, was.offer.lines, deal)
  proved require not deal.is_same_as(was.offer) and deal.has_customer_of(was.offer)
  claim succeeds and db.quote_at(call.id) == result and db.quotes.row(call.id)?.owner == user.id
  claim succeeds and result.offer == deal and result.grant == was.grant
  claim succeeds and result.stage is :draft and result.valid_until is none
  claim identical(db.products, old db.products) and tx.now == old tx.now

  next = Quote {
    ..was,
    offer: deal,
    revision: was.revision + 1,
    stage: :draft,
    valid_until: none,
    changed_at: tx.now,
  }

  _ = drafting.revise(user, edit db, edit tx, call.id, Edit.of(call.shown, call.typed), call.note)
  next
}

// So limits and old prices never pass to another customer, and nothing else stops a correction.
pub fn a_customer_changes_just_if_no_favor_goes_along(
  user: User,
  edit db: State,
  edit tx: Tx,
  call: Revising,
  was: Quote,
  deal: Offer,
) {
  proved require db.quote_at(call.id) == was and db.quotes.row(call.id)?.owner == user.id
  proved require was.stage is :draft | :sent and call.shown == proposal_for(was.offer)
  proved require call.typed.describes(deal) and drafting.can_be_offered(db, was.offer.lines, deal)
  proved require not deal.has_customer_of(was.offer)
  claim succeeds
    == (was.grant is none and every line in deal.lines {
      (old db).products.row(line.product_id) is some(product)
        and not product.is_retired
        and product.listing.price == line.listing.price
        and product.listing.billing == line.listing.billing
        and is_same_name(product.listing.unit, line.listing.unit)
    })

  _ = drafting.revise(user, edit db, edit tx, call.id, Edit.of(call.shown, call.typed), call.note)
}

// ## Restoring (rule 17)

pub fn a_restored_revision_has_the_earlier_terms(
  user: User,
  edit db: State,
  edit tx: Tx,
  seen: Progress,
  number: Int,
  told: RestorePlan?,
) {
  claim if succeeds {
    db.quote_at(seen.id)?.offer is some(saved) and any earlier: Offer {
      (old db).has_event(seen.id, :revised(Revision { number, offer: earlier }))
        and Proposal { ..proposal_for(earlier), customer: saved.customer }.describes(saved)
    }
  }

  drafting.restore(user, edit db, edit tx, Seen.of(seen), number, told)
}

pub fn a_restore_changes_no_price_untold(
  user: User,
  edit db: State,
  edit tx: Tx,
  seen: Progress,
  number: Int,
  told: RestorePlan?,
) {
  claim if succeeds {
    db.quote_at(seen.id)?.offer is some(saved) and any earlier: Offer {
      (old db).has_event(seen.id, :revised(Revision { number, offer: earlier }))
        and drafting.has_each_new_price(told?.repriced else [], earlier, saved)
    }
  }

  // The figures and the verdict depend on nothing else.
  claim if succeeds and told is some(plan) {
    db.quote_at(seen.id) is some(saved)
      and saved.offer == plan.offer
      and saved.limits_on(day_at(old tx.now)) == plan.limits
      and is_behind(db, saved.offer) != plan.behind.is_empty()
  }

  drafting.restore(user, edit db, edit tx, Seen.of(seen), number, told)
}

// ## Signing (rules 7 and 10)

pub fn a_manager_grants_just_what_they_typed(
  user: User,
  edit db: State,
  edit tx: Tx,
  opened: Opened,
  limits: Limits,
  last_day: Date?,
  note: Note,
) {
  proved require db.quote_at(opened.id) == opened.quote and opened.quote.stage is :draft | :sent
  proved require user.role >= Role.manager.rank() and db.quotes.row(opened.id)?.owner != user.id
  claim succeeds == not has_passed(last_day, day_at(old tx.now))
  claim if succeeds {
    db.quote_at(opened.id)?.grant is some(signed)
      and signed.limits == limits
      and signed.last_day == last_day
  }

  seen = Seen.of(approvals.review_of(db, opened))
  approvals.grant(user, edit db, edit tx, seen, limits, last_day, note)
}

// `seen` is what the manager's screen had.
pub fn no_old_price_is_signed_unseen(
  user: User,
  edit db: State,
  edit tx: Tx,
  seen: Review,
  limits: Limits,
  last_day: Date?,
  note: Note,
) {
  claim if succeeds {
    db.quote_at(seen.id)?.offer is some(signed) and every line in signed.lines {
      if db.products.row(line.product_id)?.listing.trimmed() is some(current)
          and line.listing.is_behind(current) {
        seen.behind.has(PriceChange { product_id: line.product_id, quoted: line.listing, current })
      }
    }
  }

  approvals.grant(user, edit db, edit tx, Seen.of(seen), limits, last_day, note)
}

// ## Sending (rules 5, 19 and 20)

// The days that a revision may be sent with, as NOTES.md gives them.
spec fn may_stand_until(db: State, deal: Offer, grant: Grant?, today: Date, day: Date) -> Bool {
  is_at_list = figures_of(deal).total == figures_of(deal).full_price and not is_behind(db, deal)
  0 <= days_from(today, day) <= 90 and (is_at_list or day <= (grant?.last_day else day))
}

// That covers sending it again, with a later day.
pub fn a_ready_revision_can_be_sent(
  user: User,
  edit db: State,
  edit tx: Tx,
  id: Text,
  was: Quote,
  day: Date,
) {
  proved require db.quote_at(id) == was and db.quotes.row(id)?.owner == user.id
  proved require was.stage is :draft | :sent and verdict_on(db, was, day_at(tx.now)) is :ready
  proved require may_stand_until(db, was.offer, was.grant, day_at(tx.now), day)
  proved require was.valid_until is none or has_passed(was.valid_until, day)
  claim succeeds
  claim db.quote_at(id) == Quote { ..was, stage: :sent, valid_until: day, changed_at: old tx.now }

  seen = Seen.of(progress_of(Opened { id, owner_id: user.id, quote: was }))
  outcomes.send(user, edit db, edit tx, seen, day)
}

// No manager takes part in this, and `db` has any price list at all.
pub fn a_revision_within_its_limits_goes_out(
  user: User,
  edit db: State,
  edit tx: Tx,
  call: Revising,
  was: Quote,
  deal: Offer,
  day: Date,
) {
  proved require db.quote_at(call.id) == was and db.quotes.row(call.id)?.owner == user.id
  proved require was.stage is :draft | :sent and call.shown == proposal_for(was.offer)
  proved require call.typed.describes(deal) and drafting.can_be_offered(db, was.offer.lines, deal)
  proved require not deal.is_same_as(was.offer) and deal.has_customer_of(was.offer)
  proved require was.limits_on(day_at(tx.now)) is some(limits)
    and figures_of(deal).discount() <= limits.ceiling
    and figures_of(deal).total >= limits.minimum
  proved require may_stand_until(db, deal, was.grant, day_at(tx.now), day)
  claim succeeds
  claim db.quote_at(call.id) is some(now)
    and now.stage is :sent
    and now.offer == deal
    and now.grant == was.grant

  next = a_valid_revision_is_accepted(user, edit db, edit tx, call, was, deal)
  a_ready_revision_can_be_sent(user, edit db, edit tx, call.id, next, day)
}

pub fn nothing_is_sent_for_longer_than_allowed(
  user: User,
  edit db: State,
  edit tx: Tx,
  seen: Progress,
  day: Date,
) {
  claim if succeeds {
    (old db).quote_at(seen.id) is some(was)
      and may_stand_until(old db, was.offer, was.grant, day_at(old tx.now), day)
      and (if was.valid_until is some(earlier) { earlier < day })
      and db.quote_at(seen.id)
        == Quote { ..was, stage: :sent, valid_until: day, changed_at: old tx.now }
  }

  outcomes.send(user, edit db, edit tx, Seen.of(seen), day)
}

pub fn a_sending_is_recorded(user: User, edit db: State, edit tx: Tx, seen: Progress, day: Date) {
  claim if succeeds { db.has_sending_until(seen.id, seen.revision, day) }

  outcomes.send(user, edit db, edit tx, Seen.of(seen), day)
}

// ## Winning (rules 9 and 18)

// The quote keeps its revisions and its limits, and has the one that was asked for as won.
pub fn only_a_standing_offer_is_won(
  user: User,
  edit db: State,
  edit tx: Tx,
  seen: Progress,
  number: Int,
) {
  spec today = day_at(old tx.now)
  claim if succeeds {
    (old db).quote_at(seen.id) is some(was)
      and db.quote_at(seen.id) is some(now)
      and now == Quote {
        ..was,
        stage: :won,
        won_earlier: now.won_earlier,
        request: none,
        changed_at: old tx.now,
      }
      and if now.won_earlier is some(won) {
        won.number == number
          and won.offer.has_customer_of(was.offer)
          and (old db).has_event(seen.id, :revised(won))
          and (old db).has_standing_sending(seen.id, number, today)
      } else {
        number == was.revision and was.stage is :sent and today <= (was.valid_until else today)
      }
  }

  outcomes.win(user, edit db, edit tx, Seen.of(seen), number)
}

// Here and in the next, the quote has any limits or none, and `db` has any price list at all.
pub fn the_latest_offer_can_be_won(user: User, edit db: State, edit tx: Tx, opened: Opened) {
  proved require db.quote_at(opened.id) == opened.quote and opened.quote.stage is :sent
  proved require db.quotes.row(opened.id)?.owner == user.id
  proved require if opened.quote.valid_until is some(day) { day_at(tx.now) <= day }
  claim succeeds

  seen = Seen.of(progress_of(opened))
  outcomes.win(user, edit db, edit tx, seen, opened.quote.revision)
}

// `saving` and `sending` are the keys of two entries in the quote's history.
pub fn an_earlier_offer_can_be_won(
  user: User,
  edit db: State,
  edit tx: Tx,
  opened: Opened,
  offered: Revision,
  saving: (Text, Text),
  sending: (Text, Text),
) {
  proved require db.quote_at(opened.id) == opened.quote and opened.quote.stage is :draft | :sent
  proved require db.quotes.row(opened.id)?.owner == user.id
  proved require saving.0 == opened.id and db.history.row(saving)?.owner == user.id
  proved require sending.0 == opened.id and db.history.row(sending)?.owner == user.id
  proved require db.entry_at(saving)?.event == :revised(offered)
  proved require db.entry_at(sending) is some(entry)
    and entry.event == :sent(offered.number)
    and entry.last_day is some(day)
    and day_at(tx.now) <= day
  proved require offered.number < opened.quote.revision
    and offered.offer.has_customer_of(opened.quote.offer)

  // A number stands for one offer.
  proved require every other: Offer {
    if db.has_event(opened.id, :revised(Revision { ..offered, offer: other })) {
      other == offered.offer
    }
  }

  claim succeeds and db.quote_at(opened.id)?.won_earlier == offered

  entries = access.entries_with_full_claims(db, user, opened)
  prove entries.any(it => it.event == :revised(offered))
  prove db.entry_at(sending) is some(entry) and entries.has(entry)
  prove every entry in entries {
    if entry.event is :revised(it) and it.number == offered.number { it == offered }
  }

  outcomes.win(user, edit db, edit tx, Seen.of(progress_of(opened)), offered.number)
}

// ## Reopening (rule 20)

// The customer has had this revision, so it makes no difference what the limits or the list now
// say.
pub fn a_sent_revision_reopens_as_sent(user: User, edit db: State, edit tx: Tx, opened: Opened) {
  proved require db.quote_at(opened.id) == opened.quote and opened.quote.is_closed()
  proved require db.quotes.row(opened.id)?.owner == user.id
  proved require db.has_event_owned_by(user.id, opened.id, :sent(opened.quote.revision))
  claim succeeds and db.quote_at(opened.id)?.stage == :sent
  claim db.quote_at(opened.id)?.valid_until == opened.quote.valid_until

  outcomes.reopen(user, edit db, edit tx, Seen.of(progress_of(opened)), was_warned: true)
}

// An earlier revision can only have been won if it was sent with a deadline.
pub fn no_expired_win_is_reopened_unwarned(
  user: User,
  edit db: State,
  edit tx: Tx,
  seen: Progress,
) {
  spec today = day_at(old tx.now)
  claim if succeeds and (old db).quote_at(seen.id) is some(was) and was.stage is :won {
    if was.won_earlier is some(won) {
      (old db).has_standing_sending(seen.id, won.number, today) or every key: (Text, Text) {
        if key.0 == seen.id
            and (old db).history.row(key)?.owner == user.id
            and (old db).entry_at(key) is some(entry) {
          entry.event != :sent(won.number) or entry.last_day is none
        }
      }
    } else {
      today <= (was.valid_until else today)
    }
  }

  outcomes.reopen(user, edit db, edit tx, Seen.of(seen), was_warned: false)
}

// `sending` only matters if an earlier revision was won, and is then the key of its sending.
pub fn any_other_reopen_needs_no_warning(
  user: User,
  edit db: State,
  edit tx: Tx,
  opened: Opened,
  sending: (Text, Text),
) {
  proved require db.quote_at(opened.id) == opened.quote and opened.quote.is_closed()
  proved require db.quotes.row(opened.id)?.owner == user.id
  proved require opened.quote.stage is :lost
    or if opened.quote.won_earlier is some(won) {
      sending.0 == opened.id
        and db.history.row(sending)?.owner == user.id
        and db.entry_at(sending) is some(entry)
        and entry.event == :sent(won.number)
        and entry.last_day is some(day)
        and day_at(tx.now) <= day
    } else {
      not has_passed(opened.quote.valid_until, day_at(tx.now))
    }

  claim succeeds and db.quote_at(opened.id)?.stage is some(:draft | :sent)

  outcomes.reopen(user, edit db, edit tx, Seen.of(progress_of(opened)), was_warned: false)
}
