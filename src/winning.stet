// Winning a quote with one of the offers that its customer was sent.
part of outcomes

// The customer may accept any offer that still stands, whatever has since been drafted, tightened
// or repriced.
export mutation win(user: User, edit db: State, edit tx: Tx, seen: Seen<Progress>, number: Int) {
  var opened = open_as_seen(db, user, seen)
  changes.check_not_closed(opened)
  today = day_at(tx.now)
  opened.quote.won_earlier = if number == opened.quote.revision {
    check_latest_stands(opened.quote, today)
    none
  } else {
    standing_revision(db, user, opened, number, today)
  }

  opened.quote.stage = :won
  opened.quote.request = none
  changes.save(edit db, edit tx, opened, :won(number))
}

fn check_latest_stands(saved: Quote, today: Date) {
  if saved.stage is not :sent {
    fail calls.invalid("Send this revision before you mark it as won.")
  }

  if saved.valid_until is some(day) and day < today {
    fail calls.invalid(expiry_text(saved.revision, day))
  }
}

// Gives an earlier revision, or fails with why the customer can't accept it.
fn standing_revision(db: State, user: User, opened: Opened, number: Int, today: Date) -> Revision {
  claim if succeeds {
    result.number == number
      and result.offer.has_customer_of(opened.quote.offer)
      and db.has_event(opened.id, :revised(result))
      and db.has_standing_sending(opened.id, number, today)
  }

  earlier_offer(
    access.entries_with_full_claims(db, user, opened),
    number,
    opened.quote.offer.customer,
    today,
  )
}

fn earlier_offer(entries: [Entry], number: Int, customer: Str, today: Date) -> Revision {
  spec stands = any entry in entries {
    entry.event == :sent(number) and entry.last_day is some(day) and today <= day
  }

  claim if succeeds {
    stands
      and result.number == number
      and is_same_name(result.offer.customer, customer)
      and entries.any(it => it.event == :revised(result))
  }

  claim if fails and stands {
    not entries.any(it => it.event is :revised(saved) and saved.number == number)
      or entries.any(
        it => it.event is :revised(saved)
          and saved.number == number
          and not is_same_name(saved.offer.customer, customer)
      )
  }

  deal = history.offer_in(entries, number)
  sendings = history.last_sendings(entries)
  sending = sendings.get(number) else fail calls.invalid("Revision {number} was never sent.")
  if not is_same_name(deal.customer, customer) {
    fail calls.invalid("Revision {number} was sent to {deal.customer}, and not to {customer}.")
  }

  deadline = sending.deadline
    else fail calls.invalid("Revision {number} had no deadline, so it only stood until the next.")
  if deadline < today { fail calls.invalid(expiry_text(number, deadline)) }
  Revision { number, offer: deal }
}

// Reopen's warning begins with this too.
fn expiry_text(number: Int, deadline: Date) -> Text {
  "Revision {number} was only valid until {day_text(deadline)}."
}
