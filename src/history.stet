// A quote's past.
import calls
import time { Date }
import server/backend { User }
import ../share/days { day_text, has_passed }
import ../share/listing { PriceChange }
import ../share/offer { Offer }
import ../share/pricing { Figures, figures_of }
import ../share/revision { Revision }
import ./access
import ./account
import ./old_prices { is_behind, products_behind }
import ./quote { Entry }
import ./references { reference_for }
import ./state { State }

pub data PastRevision {
  key number: Int,
  customer: Text,
  figures: Figures,
  is_behind: Bool,
  was_sent: Bool,
  valid_until: Date?,
  note: Text,
}

pub data Activity { key position: Int, author: Text, deed: Text, note: Text, at: Moment }

// Each list has the newest first. `reply` is the latest answer from a manager, if it says more than
// the limits do.
pub data Past {
  revisions: List<PastRevision> = [],
  activity: List<Activity> = [],
  reply: Activity? = none,
}

export query past(user: User, db: State, id: Text) -> Past {
  entries = access.entries_of(db, user, access.open(db, user, id, :read))
  past_in(db, entries, entries.map(it => account.name_of(db, it.author_id)))
}

fn past_in(db: State, entries: [Entry], authors: [Text]) -> Past {
  sendings = last_sendings(entries)
  var found = Past {}
  for position, entry in reverse entries {
    Entry { at, event, note, .. } = entry
    author = authors[position]
    found.activity.push(Activity { position, author, deed: deed_of(entry), note, at })
    if event is :revised(revision) {
      (number, figures) = (revision.number, figures_of(revision.offer))
      found.revisions.push(PastRevision {
        number,
        customer: revision.offer.customer,
        figures,
        is_behind: is_behind(db, revision.offer),
        was_sent: sendings.has(number),
        valid_until: sendings.get(number)?.deadline,
        note,
      })
    }
  }

  last_answer = entries.find_last_where(it => it.event is :granted(_) | :declined)
  if last_answer is some(position)
      and (entries[position].event is :declined or not entries[position].note.is_blank()) {
    found.reply = found.activity.first_where(it => it.position == position)
  }

  found
}

fn deed_of(entry: Entry) -> Text {
  until = entry.last_day.map(day => ", valid until {day_text(day)}") else ""
  match entry.event {
    :revised(revision) => "saved revision {revision.number}"
    :asked(limits) => "asked for {limits.summary()}"
    :granted(limits) => "granted {limits.summary()}{until}"
    :declined => "declined the request"
    :sent(number) => "sent revision {number}{until}"
    :won(number) => "won the deal with revision {number}"
    :lost => "marked the quote as lost"
    :reopened => "reopened the quote"
  }
}

pub data Comparison {
  offer: Offer,
  behind: List<PriceChange>,
  previous: Offer?,
  was_sent: Bool,
  valid_until: Date?,
}

export query comparison(user: User, db: State, id: Text, number: Int) -> Comparison {
  entries = access.entries_of(db, user, access.open(db, user, id, :read))
  deal = offer_in(entries, number)
  sendings = last_sendings(entries)
  Comparison {
    offer: deal,
    behind: products_behind(db, deal),
    previous: if number > 1 { offer_in(entries, number - 1) } else { none },
    was_sent: sendings.has(number),
    valid_until: sendings.get(number)?.deadline,
  }
}

// What the customer is shown. It has nothing about limits, requests or notes.
pub data CustomerCopy {
  reference: Text,
  salesperson: Text,
  offer: Offer,
  sent_at: Moment,
  valid_until: Date?,
}

// Only a revision that was sent has a copy, so there's never one of a deal that crossed a limit.
export query customer_copy(user: User, db: State, id: Text, number: Int) -> CustomerCopy {
  claim if succeeds { db.has_copy(id, Revision { number, offer: result.offer }) }
  claim if succeeds { db.has_sending_until(id, number, result.valid_until) }

  opened = access.open(db, user, id, :read)
  entries = access.entries_with_full_claims(db, user, opened)
  sendings = last_sendings(entries)
  sending = sendings.get(number)
    else fail calls.not_found("That revision hasn't been sent, so it has no customer's copy.")

  CustomerCopy {
    reference: reference_for(opened),
    salesperson: account.name_of(db, opened.owner_id),
    offer: offer_in(entries, number),
    sent_at: sending.at,
    valid_until: sending.deadline,
  }
}

// A sending from before there were deadlines has none.
pub data Sending { at: Moment, deadline: Date? }

// The sending that counts for each revision, by its number. This is the one way to read a deadline
// from the history, and `Quote.valid_until` has the same day for the latest revision.
//
// `State.rules` only lets a revision be sent again with a later day, so its last sending is also
// the one with the latest deadline. This goes by the deadline, because the proofs about winning
// aren't told that the entries are in that order.
pub fn last_sendings(entries: [Entry]) -> Map<Int, Sending> {
  claim every number: Int {
    if result.get(number) is some(last) {
      entries.any(it => it.event == :sent(number) and it.last_day == last.deadline)
    }
  }

  claim every entry in entries {
    if entry.event is :sent(number) {
      result.get(number) is some(last)
        and if entry.last_day is some(day) { last.deadline is some(latest) and day <= latest }
    }
  }

  var found = Map<Int, Sending>()
  for entry in entries {
    :sent(number) = entry.event else continue
    so_far = found.get(number)?.deadline
    if so_far is none or (entry.last_day is some(day) and has_passed(so_far, day)) {
      found[number] = Sending { at: entry.at, deadline: entry.last_day }
    }
  }

  found
}

pub fn offer_in(entries: [Entry], number: Int) -> Offer {
  claim if succeeds {
    entries.any(it => it.event == :revised(Revision { number, offer: result }))
  }

  for entry in entries {
    if entry.event is :revised(revision) and revision.number == number { return revision.offer }
  }

  fail calls.not_found("This quote has no such revision.")
}
