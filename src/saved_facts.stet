// The words in which claims talk about the saved quotes and their histories. None of this runs.
part of state

pub spec fn State.quote_at(self, id: Text) -> Quote? {
  if @quotes.row(id) is some(row) { contents(row) } else { none }
}

pub spec fn State.entry_at(self, key: (Text, Text)) -> Entry? {
  if @history.row(key) is some(row) { contents(row) } else { none }
}

// ## What the history of the quote `id` has

// Whether it has just that entry, with its author, time, note and day.
pub spec fn State.has_entry(self, id: Text, entry: Entry) -> Bool {
  opaque

  any key: (Text, Text) { key.0 == id and @entry_at(key) == entry }
}

// Whether any of its entries tells of that event.
pub spec fn State.has_event(self, id: Text, event: Event) -> Bool {
  opaque

  any key: (Text, Text) { key.0 == id and @entry_at(key)?.event == event }
}

// The same, in a row that belongs to that salesperson, who can therefore read it.
pub spec fn State.has_event_owned_by(self, owner_id: Text, id: Text, event: Event) -> Bool {
  opaque

  any key: (Text, Text) {
    key.0 == id and @history.row(key)?.owner == owner_id and @entry_at(key)?.event == event
  }
}

// Whether it has a sending of that revision with that deadline.
pub spec fn State.has_sending_until(self, id: Text, number: Int, deadline: Date?) -> Bool {
  opaque

  any key: (Text, Text) {
    key.0 == id
      and @entry_at(key) is some(entry)
      and entry.event == :sent(number)
      and entry.last_day == deadline
  }
}

// Whether it has a sending of that revision whose deadline is today or later.
pub spec fn State.has_standing_sending(self, id: Text, number: Int, today: Date) -> Bool {
  opaque

  any key: (Text, Text) {
    key.0 == id
      and @entry_at(key) is some(entry)
      and entry.event == :sent(number)
      and entry.last_day is some(day)
      and today <= day
  }
}
