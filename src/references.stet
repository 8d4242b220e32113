// The names that customers know quotes by. Each salesperson counts in a series of their own, since
// the gaps in a shared count would tell them how many quotes the others have.
import calls
import server/backend { User }
import server/private_rows { Private }
import ./access { Opened }
import ./quote { Reference, Series }
import ./state { Counter, State }

// A quote from before there were running numbers is named after its random id.
pub fn reference_for(opened: Opened) -> Text {
  reference = opened.quote.reference else return "Q-{opened.id.first_bytes(6).upper_ascii()}"
  "Q{reference.series}-{reference.number}"
}

// That covers an older quote too, whatever its id.
pub proof fn no_other_reference_reads_the_same(new: Opened, other: Opened) {
  require new.quote.reference is not none and other.quote.reference != new.quote.reference
  claim reference_for(new) != reference_for(other)
}

// Some series for a first quote to try. They're random, so the one that a salesperson gets says
// nothing about who has the others. The long one is for a desk that's running out of short ones.
pub fn draw_series() -> List<Series> {
  var drawn = List.filled_by(10, _ => Series(1_000 + Random.below(9_000)))
  drawn.push(Series(1_000_000 + Random.below(9_000_000)))
  drawn
}

// Uses up the user's next number.
pub fn take_next(edit db: State, user: User, drawn: [Series]) -> Reference {
  next = if access.last_reference(db, user) is some(last) {
    Reference { ..last, number: last.number + 1 }
  } else {
    series = drawn.first_where(it => not db.counters.has(it))
      else fail calls.invalid("That wasn't saved. Please try again.")
    Reference { series, number: 1 }
  }

  db.counters.put(next.series, Private(user.id, Counter { last: next.number }))
  next
}
