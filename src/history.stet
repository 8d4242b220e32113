// A quote's past.
import calls
import time { Date }
import server/backend { User }
import ../share/days { day_text }
import ../share/listing { PriceChange }
import ../share/offer { Offer }
import ../share/pricing { Figures, figures_of }
import ./access
import ./account
import ./old_prices { is_behind, products_behind }
import ./quote { Entry, Revision }
import ./references { reference_for }
import ./state { State }

pub data PastRevision {
  key number: Int,
  customer: Text,
  figures: Figures,
  is_behind: Bool,
  was_sent: Bool,
  valid_until: Date?,
  note: Text,
}

pub data Activity { key position: Int, author: Text, deed: Text, note: Text, at: Moment }

// Each list has the newest first. `reply` is the latest answer from a manager, if it says more than
// the limits do.
pub data Past {
  revisions: List<PastRevision> = [],
  activity: List<Activity> = [],
  reply: Activity? = none,
}

export query past(user: User, db: State, id: Text) -> Past {
  entries = access.history(db, user, access.open(db, user, id, :read))
  past_in(db, entries, entries.map(it => account.name_of(db, it.author_id)))
}

fn past_in(db: State, entries: [Entry], authors: [Text]) -> Past {
  var found = Past {}, sent = Map<Int, Date?>()
  for position, entry in reverse entries {
    Entry { at, event, note, .. } = entry
    author = authors[position]
    found.activity.push(Activity { position, author, deed: deed_of(entry), note, at })

    // Going backward, a revision's last sending comes first, and then the revision itself.
    if event is :sent(number) and not sent.has(number) { sent[number] = entry.last_day }
    if event is :revised(revision) {
      (number, figures) = (revision.number, figures_of(revision.offer))
      found.revisions.push(PastRevision {
        number,
        customer: revision.offer.customer,
        figures,
        is_behind: is_behind(db, revision.offer),
        was_sent: sent.has(number),
        valid_until: sent.get(number) else none,
        note,
      })
    }
  }

  last_answer = entries.find_last_where(it => it.event is :granted(_) | :declined)
  if last_answer is some(position)
      and (entries[position].event is :declined or not entries[position].note.is_blank()) {
    found.reply = found.activity.first_where(it => it.position == position)
  }

  found
}

fn deed_of(entry: Entry) -> Text {
  until = entry.last_day.map(day => ", valid until {day_text(day)}") else ""
  match entry.event {
    :revised(revision) => "saved revision {revision.number}"
    :asked(limits) => "asked for {limits.summary()}"
    :granted(limits) => "granted {limits.summary()}{until}"
    :declined => "declined the request"
    :sent(number) => "sent revision {number}{until}"
    :won(number) => "won the deal with revision {number}"
    :lost => "marked the quote as lost"
    :reopened => "reopened the quote"
  }
}

pub data Comparison {
  offer: Offer,
  behind: List<PriceChange>,
  previous: Offer?,
  was_sent: Bool,
  valid_until: Date?,
}

export query comparison(user: User, db: State, id: Text, number: Int) -> Comparison {
  entries = access.history(db, user, access.open(db, user, id, :read))
  deal = offer_in(entries, number)
  sending = last_sending(entries, number)
  Comparison {
    offer: deal,
    behind: products_behind(db, deal),
    previous: if number > 1 { offer_in(entries, number - 1) } else { none },
    was_sent: sending is not none,
    valid_until: sending?.last_day,
  }
}

// What the customer is shown. It has nothing about limits, requests or notes.
pub data CustomerCopy {
  reference: Text,
  salesperson: Text,
  offer: Offer,
  sent_at: Moment,
  valid_until: Date?,
}

// Only a revision that was sent has a copy, so there's never one of a deal that crossed a limit.
export query customer_copy(user: User, db: State, id: Text, number: Int) -> CustomerCopy {
  claim if succeeds { db.has_copy(id, Revision { number, offer: result.offer }) }
  claim if succeeds { db.records_sending(id, number, result.valid_until) }

  opened = access.open(db, user, id, :read)
  entries = access.exact_history(db, user, opened)
  sending = last_sending(entries, number)
    else fail calls.not_found("That revision hasn't been sent, so it has no customer's copy.")

  CustomerCopy {
    reference: reference_for(opened),
    salesperson: account.name_of(db, opened.owner_id),
    offer: offer_in(entries, number),
    sent_at: sending.at,
    valid_until: sending.last_day,
  }
}

fn last_sending(entries: [Entry], number: Int) -> Entry? {
  entries.last_where(it => it.event == :sent(number))
}

pub fn offer_in(entries: [Entry], number: Int) -> Offer {
  claim if succeeds {
    entries.any(it => it.event == :revised(Revision { number, offer: result }))
  }

  for entry in entries {
    if entry.event is :revised(revision) and revision.number == number { return revision.offer }
  }

  fail calls.not_found("This quote has no such revision.")
}
