// Sending a quote, and recording how it ended.
import calls { Seen }
import time { Date }
import server/backend { Tx, User }
import ../share/days { day_at, day_text, days_from }
import ../share/deadlines { Window, window_on, won_offer_expired }
import ../share/limits { reasons }
import ../share/names { is_same_name }
import ../share/pricing { figures_of }
import ../share/status { Stage }
import ./access { Opened }
import ./changes
import ./history
import ./old_prices { is_behind, products_behind, verdict_on }
import ./quote { Entry, Quote, Revision }
import ./state { State }

// How far a quote had got when its salesperson looked, so that they never send a revision unseen.
pub data Progress { key id: Text, revision: Int, stage: Stage, valid_until: Date?, reopenings: Int }

pub fn progress_of(opened: Opened) -> Progress {
  Quote { revision, stage, valid_until, reopenings, .. } = opened.quote
  Progress { id: opened.id, revision, stage, valid_until, reopenings }
}

// A revision that has been sent can be sent again, with a later day.
export mutation send(
  user: User,
  edit db: State,
  edit tx: Tx,
  seen: Seen<Progress>,
  valid_until: Date,
) {
  var opened = open_as_seen(db, user, seen)
  today = day_at(tx.now)
  check_can_send(db, opened, today)
  check_day(db, opened.quote, today, valid_until)
  opened.quote = Quote { ..opened.quote, stage: :sent, valid_until }
  spec before = db
  changes.save(edit db, edit tx, opened, :sent(opened.quote.revision), last_day: valid_until)
  proof if before.history_fits_quotes() { state.a_sending_fits(before, db, opened.id) }
}

// An offer at today's full price owes nothing to the limits, so it may outlast them.
pub fn window_for(db: State, saved: Quote, today: Date) -> Window {
  needs_limits = figures_of(saved.offer).discount() > 0 or is_behind(db, saved.offer)
  window_on(today, saved.valid_until, if needs_limits { saved.grant?.last_day } else { none })
}

fn check_day(db: State, saved: Quote, today: Date, valid_until: Date) {
  spec figures = figures_of(saved.offer)
  spec is_at_list = figures.total == figures.full_price and not is_behind(db, saved.offer)
  claim succeeds
    == (0 <= days_from(today, valid_until) <= 90
      and (if saved.valid_until is some(earlier) { earlier < valid_until })
      and (if saved.grant?.last_day is some(last) { is_at_list or valid_until <= last }))

  window = window_for(db, saved, today)
  if not window.has(valid_until) { fail outside(window) }
}

fn outside(window: Window) -> calls.CallError {
  if window.is_empty() {
    return calls.invalid(
      "This revision has already been sent with the latest day that it can have."
    )
  }

  why = if window.is_cut_short { ", the last day of its limits" } else { "" }
  calls.invalid(
    "Choose a day from {day_text(window.first)} to {day_text(window.last)}{why}.",
    field: "valid_until",
  )
}

// The store's rules would all hold if nothing could ever be sent, so this claims that a revision
// within its limits needs nothing more.
fn check_can_send(db: State, opened: Opened, today: Date) {
  claim succeeds == (not opened.quote.is_closed() and verdict_on(db, opened.quote, today) is :ready)

  changes.check_not_closed(opened)
  saved = opened.quote
  if verdict_on(db, saved, today) is not :ready {
    why = reasons(figures_of(saved.offer), saved.limits_on(today), products_behind(db, saved.offer))
      .join(" ")
    fail calls.invalid("This revision can't be sent. {why}")
  }
}

// The customer may accept any offer that still stands, whatever has since been drafted, tightened
// or repriced.
export mutation win(user: User, edit db: State, edit tx: Tx, seen: Seen<Progress>, number: Int) {
  var opened = open_as_seen(db, user, seen)
  changes.check_not_closed(opened)
  today = day_at(tx.now)
  opened.quote.won_earlier = if number == opened.quote.revision {
    check_latest_stands(opened.quote, today)
    none
  } else {
    standing_revision(db, user, opened, number, today)
  }

  opened.quote.stage = :won
  opened.quote.request = none
  changes.save(edit db, edit tx, opened, :won(number))
}

fn check_latest_stands(saved: Quote, today: Date) {
  if saved.stage is not :sent {
    fail calls.invalid("Send this revision before you mark it as won.")
  }

  if saved.valid_until is some(day) and day < today { fail expired(saved.revision, day) }
}

// Gives an earlier revision, or fails with why the customer can't accept it.
fn standing_revision(db: State, user: User, opened: Opened, number: Int, today: Date) -> Revision {
  claim if succeeds {
    result.number == number
      and result.offer.has_customer_of(opened.quote.offer)
      and db.records(opened.id, :revised(result))
      and db.records_standing(opened.id, number, today)
  }

  earlier_offer(access.exact_history(db, user, opened), number, opened.quote.offer.customer, today)
}

fn earlier_offer(entries: [Entry], number: Int, customer: Str, today: Date) -> Revision {
  spec stands = any entry in entries {
    entry.event == :sent(number) and entry.last_day is some(day) and today <= day
  }

  claim if succeeds {
    stands
      and result.number == number
      and is_same_name(result.offer.customer, customer)
      and entries.any(it => it.event == :revised(result))
  }

  claim if fails and stands {
    not entries.any(it => it.event is :revised(saved) and saved.number == number)
      or entries.any(
        it => it.event is :revised(saved)
          and saved.number == number
          and not is_same_name(saved.offer.customer, customer)
      )
  }

  deal = history.offer_in(entries, number)
  if not entries.any(it => it.event == :sent(number)) {
    fail calls.invalid("Revision {number} was never sent.")
  }

  if not is_same_name(deal.customer, customer) {
    fail calls.invalid("Revision {number} was sent to {deal.customer}, and not to {customer}.")
  }

  deadline = deadline_in(entries, number)
    else fail calls.invalid("Revision {number} had no deadline, so it only stood until the next.")
  if deadline < today { fail expired(number, deadline) }
  Revision { number, offer: deal }
}

// The latest day that the revision was sent with.
fn deadline_in(entries: [Entry], number: Int) -> Date? {
  claim if result is some(last) {
    entries.any(it => it.event == :sent(number) and it.last_day == last)
  }

  claim every entry in entries {
    if entry.event == :sent(number) and entry.last_day is some(day) {
      result is some(last) and day <= last
    }
  }

  entries.filter(it => it.event == :sent(number)).filter_map(it => it.last_day).max()
}

fn expired(number: Int, deadline: Date) -> calls.CallError {
  calls.invalid("Revision {number} was only valid until {day_text(deadline)}.")
}

export mutation lose(user: User, edit db: State, edit tx: Tx, seen: Seen<Progress>) {
  var opened = open_as_seen(db, user, seen)
  changes.check_not_closed(opened)
  opened.quote.stage = :lost
  opened.quote.request = none
  changes.save(edit db, edit tx, opened, :lost)
}

// Without `was_warned`, this is refused if it would give up a deal that can't be won again.
export mutation reopen(
  user: User,
  edit db: State,
  edit tx: Tx,
  seen: Seen<Progress>,
  was_warned: Bool = false,
) {
  var opened = open_as_seen(db, user, seen)
  if not opened.quote.is_closed() { fail calls.invalid("This quote is already open.") }
  if opened.quote.stage is :won and not was_warned {
    check_can_win_again(db, user, opened, day_at(tx.now))
  }

  was_sent = (opened.quote.stage is :won and opened.quote.won_earlier is none)
    or access.has_own_entry(db, user, opened.id, :sent(opened.quote.revision))
  opened.quote.stage = if was_sent { :sent } else { :draft }
  opened.quote.won_earlier = none
  opened.quote.reopenings += 1
  changes.save(edit db, edit tx, opened, :reopened)
}

// The page shows this refusal as its warning, so a screen that's a day behind gets it too.
fn check_can_win_again(db: State, user: User, opened: Opened, today: Date) {
  (number, deadline) = if opened.quote.won_earlier is some(won) {
    (won.number, deadline_in(access.exact_history(db, user, opened), won.number))
  } else {
    (opened.quote.revision, opened.quote.valid_until)
  }

  if deadline is some(day) and day < today {
    why = "Revision {number} was only valid until {day_text(day)}."
    fail calls.invalid("{why} This offer has expired, and can't be marked won again as it stands.")
      .with_code(won_offer_expired)
  }
}

pub fn open_as_seen(db: State, user: User, seen: Seen<Progress>) -> Opened {
  opened = access.open(db, user, seen.value.id, :work)
  seen.check_unchanged(progress_of(opened))
  opened
}
