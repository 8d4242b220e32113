// A quote's past.
import calls
import server/backend { User }
import ../share/offer { Offer }
import ./access
import ./account
import ./quote { Entry }
import ./quotes { reference_for }
import ./state { State }

// What the customer is shown. It has nothing about limits, requests or notes.
pub data CustomerCopy { reference: Text, salesperson: Text, offer: Offer, sent_at: Moment }

// Only a revision that was sent has a copy, so there's never one of a deal that crossed a limit.
export query customer_copy(user: User, db: State, id: Text, number: Int) -> CustomerCopy {
  opened = access.open(db, user, id, :read)
  entries = access.history(db, user, opened)
  sending = entries.last_where(it => it.event == :sent(number))
    else fail calls.not_found("That revision hasn't been sent, so it has no customer's copy.")

  CustomerCopy {
    reference: reference_for(id),
    salesperson: account.name_of(db, opened.owner_id),
    offer: offer_in(entries, number),
    sent_at: sending.at,
  }
}

pub fn offer_in(entries: [Entry], number: Int) -> Offer {
  for entry in entries {
    if entry.event is :revised(revision) and revision.number == number { return revision.offer }
  }

  fail calls.not_found("This quote has no such revision.")
}
