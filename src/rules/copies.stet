// What's proved about the customer's copies, which are made from the history.
part of state

// A change can only bring about a copy of the offer that its quote had, and only if that was ready.
// `State.invariants` has every change prove the first condition, and `State.rules` the second.
pub proof fn new_copies_were_ready(
  before: State,
  after: State,
  id: Text,
  copied: Revision,
  today: Date,
) {
  require before.history_fits_quotes() and adds_only_safe_entries(before, after, today)
  claim if after.has_copy(id, copied) and not before.has_copy(id, copied) {
    before.quote_at(id) is some(saved)
      and saved.revision == copied.number
      and saved.offer == copied.offer
      and verdict_on(before, saved, today) is :ready
  }
}

spec fn adds_only_safe_entries(before: State, after: State, today: Date) -> Bool {
  every key: (Text, Text) {
    if after.entry_at(key) is some(entry)
        and not identical(after.history.row(key), before.history.row(key)) {
      is_safe_to_add(before, entry.event, before.quote_at(key.0), today)
    }
  }
}

spec fn is_safe_to_add(before: State, event: Event, was: Quote?, today: Date) -> Bool {
  match event {
    :revised(it) => if was is some(saved) { it.number > saved.revision } else { true }
    :sent(number) =>
      was is some(saved) and saved.revision == number and verdict_on(before, saved, today) is :ready
    else => true
  }
}

// `history.customer_copy` claims this of whatever it returns.
pub spec fn State.has_copy(self, id: Text, copied: Revision) -> Bool {
  @has_event(id, :revised(copied)) and @has_event(id, :sent(copied.number))
}
