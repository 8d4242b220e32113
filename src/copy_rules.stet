// What's proved about the customer's copies, which are made from the history.
part of state

// A change can only bring about a copy of the offer that its quote had, and only if that was ready.
// `State.invariants` and `State.rules` prove that every change meets these conditions.
pub proof fn new_copies_were_ready(
  before: State,
  after: State,
  id: Text,
  copied: Revision,
  today: Date,
) {
  require before.history_fits_quotes() and adds_only_safe_entries(before, after, today)
  claim if after.has_copy(id, copied) and not before.has_copy(id, copied) {
    before.quote_at(id) is some(saved)
      and saved.revision == copied.number
      and saved.offer == copied.offer
      and verdict_on(before, saved, today) is :ready
  }
}

spec fn adds_only_safe_entries(before: State, after: State, today: Date) -> Bool {
  every key: (Text, Text) {
    if after.entry_at(key) is some(entry)
        and not identical(after.history.row(key), before.history.row(key)) {
      is_safe_to_add(before, entry.event, before.quote_at(key.0), today)
    }
  }
}

spec fn is_safe_to_add(before: State, event: Event, was: Quote?, today: Date) -> Bool {
  match event {
    :revised(it) => if was is some(saved) { it.number > saved.revision } else { true }
    :sent(number) =>
      was is some(saved) and saved.revision == number and verdict_on(before, saved, today) is :ready
    else => true
  }
}

// `history.customer_copy` claims this of whatever it returns.
pub spec fn State.has_copy(self, id: Text, copied: Revision) -> Bool {
  @has_event(id, :revised(copied)) and @has_event(id, :sent(copied.number))
}

pub spec fn State.history_fits_quotes(self) -> Bool {
  every key: (Text, Text) {
    if @entry_at(key) is some(entry) {
      @quote_at(key.0) is some(saved) and fits_quote(entry.event, saved)
    }
  }
}

pub proof fn a_new_desks_history_fits() { claim State {}.history_fits_quotes() }

// The proof of `State.invariants` doesn't find this by itself for `outcomes.send`.
pub proof fn a_sending_fits(before: State, after: State, id: Text) {
  require before.history_fits_quotes() and after.quotes.differs_only_at(before.quotes, id)
  require before.quote_at(id) is some(was)
    and after.quote_at(id) is some(now)
    and now.revision == was.revision
    and now.offer == was.offer
  require every key: (Text, Text) {
    identical(after.history.row(key), before.history.row(key))
      or (key.0 == id
        and after.entry_at(key)?.event is some(:sent(number))
        and after.quote_at(id)?.revision == number)
  }

  claim after.history_fits_quotes()
}

// Nor for `drafting.restore`.
pub proof fn a_revision_fits(before: State, after: State, id: Text) {
  require before.history_fits_quotes() and after.quotes.differs_only_at(before.quotes, id)
  require before.quote_at(id) is some(was)
    and after.quote_at(id) is some(now)
    and now.revision > was.revision
  require every key: (Text, Text) {
    identical(after.history.row(key), before.history.row(key))
      or (key.0 == id
        and after.entry_at(key)?.event is some(:revised(it))
        and after.quote_at(id)?.revision == it.number
        and after.quote_at(id)?.offer == it.offer)
  }

  claim after.history_fits_quotes()
}

fn State.all_entries_fit(self) -> Bool {
  claim result == @history_fits_quotes()

  @history.all().keys().all(key => {
    entry = @history.get(key) else return true
    @quotes.get(key.0) is some(row) and fits_quote(contents(entry).event, contents(row))
  })
}

// An entry names no revision that's yet to come, and agrees with the quote about the latest.
fn fits_quote(event: Event, saved: Quote) -> Bool {
  match event {
    :revised(it) =>
      it.number < saved.revision or (it.number == saved.revision and it.offer == saved.offer)
    :sent(number) => number <= saved.revision
    else => true
  }
}
