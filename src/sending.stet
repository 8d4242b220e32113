// Sending the latest revision, and the days that it may be sent with.
part of outcomes

// A revision that has been sent can be sent again, with a later day.
export mutation send(
  user: User,
  edit db: State,
  edit tx: Tx,
  seen: Seen<Progress>,
  valid_until: Date,
) {
  var opened = open_as_seen(db, user, seen)
  today = day_at(tx.now)
  check_can_send(db, opened, today)
  check_day(db, opened.quote, today, valid_until)
  opened.quote = Quote { ..opened.quote, stage: :sent, valid_until }

  // The proof of `State.rules` doesn't find by itself that this edit leaves the verdict alone.
  prove verdict_on(db, opened.quote, today) is :ready
  spec before = db
  changes.save(edit db, edit tx, opened, :sent(opened.quote.revision), last_day: valid_until)
  proof if before.history_fits_quotes() { state.a_sending_fits(before, db, opened.id) }
}

// The store's rules would all hold if nothing could ever be sent, so this claims that a revision
// within its limits needs nothing more.
fn check_can_send(db: State, opened: Opened, today: Date) {
  claim succeeds == (not opened.quote.is_closed() and verdict_on(db, opened.quote, today) is :ready)

  changes.check_not_closed(opened)
  saved = opened.quote
  if verdict_on(db, saved, today) is not :ready {
    why = reasons(figures_of(saved.offer), saved.limits_on(today), products_behind(db, saved.offer))
      .join(" ")
    fail calls.invalid("This revision can't be sent. {why}")
  }
}

// An offer at today's full price owes nothing to the limits, so it may outlast them.
pub fn window_for(db: State, saved: Quote, today: Date) -> Window {
  needs_limits = figures_of(saved.offer).discount() > 0 or is_behind(db, saved.offer)
  window_on(today, saved.valid_until, if needs_limits { saved.grant?.last_day } else { none })
}

fn check_day(db: State, saved: Quote, today: Date, valid_until: Date) {
  spec figures = figures_of(saved.offer)
  spec is_at_list = figures.total == figures.full_price and not is_behind(db, saved.offer)
  claim succeeds
    == (0 <= days_from(today, valid_until) <= 90
      and (if saved.valid_until is some(earlier) { earlier < valid_until })
      and (if saved.grant?.last_day is some(last) { is_at_list or valid_until <= last }))

  window = window_for(db, saved, today)
  if not window.has(valid_until) { fail outside(window) }
}

fn outside(window: Window) -> calls.CallError {
  if window.is_empty() {
    return calls.invalid(
      "This revision has already been sent with the latest day that it can have."
    )
  }

  why = if window.is_cut_short { ", the last day of its limits" } else { "" }
  calls.invalid(
    "Choose a day from {day_text(window.first)} to {day_text(window.last)}{why}.",
    field: "valid_until",
  )
}
