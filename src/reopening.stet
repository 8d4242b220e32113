// Reopening a quote that was won or lost.
part of outcomes

// Without `was_warned`, this is refused if it would give up a deal that can't be won again.
export mutation reopen(
  user: User,
  edit db: State,
  edit tx: Tx,
  seen: Seen<Progress>,
  was_warned: Bool = false,
) {
  var opened = open_as_seen(db, user, seen)
  if not opened.quote.is_closed() { fail calls.invalid("This quote is already open.") }
  if opened.quote.stage is :won and not was_warned {
    check_can_win_again(db, user, opened, day_at(tx.now))
  }

  was_sent = (opened.quote.stage is :won and opened.quote.won_earlier is none)
    or access.has_own_event(db, user, opened.id, :sent(opened.quote.revision))
  opened.quote.stage = if was_sent { :sent } else { :draft }
  opened.quote.won_earlier = none
  opened.quote.reopenings += 1
  changes.save(edit db, edit tx, opened, :reopened)
}

// The page shows this refusal as its warning, so a screen that's a day behind gets it too.
fn check_can_win_again(db: State, user: User, opened: Opened, today: Date) {
  number = opened.quote.shown().number

  // The quote only has its latest revision's deadline.
  deadline = if opened.quote.won_earlier is none {
    opened.quote.valid_until
  } else {
    history.last_sendings(access.entries_with_full_claims(db, user, opened)).get(number)?.deadline
  }

  if deadline is some(day) and day < today {
    why = expiry_text(number, day)
    fail calls.invalid("{why} This offer has expired, and can't be marked won again as it stands.")
      .with_code(won_offer_expired)
  }
}
