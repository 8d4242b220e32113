// Asking for limits, and a manager's answer.
import calls { Seen }
import time { Date }
import server/backend { Tx, User }
import ../share/days { day_at, day_text, has_passed }
import ../share/limits { Limits }
import ../share/listing { PriceChange }
import ./access { Opened }
import ./changes
import ./old_prices { products_behind }
import ./quote { Grant, Request }
import ./state { State }

pub type Note = quote.Note

// What a manager's decision rests on. It's refused if any of this has changed since they looked.
pub data Review {
  key id: Text,
  revision: Int,
  limits: Limits?,
  last_day: Date?,
  signed_at: Moment?,
  request: Request?,
  behind: List<PriceChange>,
}

pub fn review_of(db: State, opened: Opened) -> Review {
  saved = opened.quote
  Review {
    id: opened.id,
    revision: saved.revision,
    limits: saved.grant?.limits,
    last_day: saved.grant?.last_day,
    signed_at: saved.grant?.at,
    request: saved.request,
    behind: products_behind(db, saved.offer),
  }
}

// The limits that the quote has stay in force while this waits.
export mutation ask(user: User, edit db: State, edit tx: Tx, id: Text, limits: Limits, note: Note) {
  var opened = access.open(db, user, id, :work)
  changes.check_not_closed(opened)
  if opened.quote.grant is some(signed) and signed.limits == limits and signed.last_day is none {
    fail calls.invalid("This quote already has those limits.")
  }

  opened.quote.request = Request { limits, note, at: tx.now }
  changes.save(edit db, edit tx, opened, :asked(limits), note: note)
}

// A manager needn't wait to be asked, and may grant more or less than the quote had.
export mutation grant(
  user: User,
  edit db: State,
  edit tx: Tx,
  seen: Seen<Review>,
  limits: Limits,
  last_day: Date?,
  note: Note,
) {
  var opened = open_to_decide(db, user, seen)
  check_not_past(last_day, day_at(tx.now))
  opened.quote.grant = Grant { limits, manager_id: user.id, at: tx.now, last_day }
  opened.quote.request = none
  changes.save(edit db, edit tx, opened, :granted(limits), note: note, last_day: last_day)
}

fn check_not_past(last_day: Date?, today: Date) {
  claim fails == has_passed(last_day, today)

  if has_passed(last_day, today) {
    fail calls.invalid(
      "Choose {day_text(today)} or later, or leave the last day blank.",
      field: "last_day",
    )
  }
}

export mutation decline(user: User, edit db: State, edit tx: Tx, seen: Seen<Review>, note: Note) {
  var opened = open_to_decide(db, user, seen)
  if opened.quote.request is none { fail calls.invalid("There's no request to decline.") }
  opened.quote.request = none
  changes.save(edit db, edit tx, opened, :declined, note: note)
}

fn open_to_decide(db: State, user: User, seen: Seen<Review>) -> Opened {
  opened = access.open(db, user, seen.value.id, :set_limits)
  changes.check_not_closed(opened)
  seen.check_unchanged(review_of(db, opened))
  opened
}
