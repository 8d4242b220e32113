// Who may see and do what with a quote. Queries and mutations get their rows from these functions,
// and don't test the user themselves.
import calls
import server/backend { User }
import server/private_rows { Private }
import ./quote { Entry, Event, Quote, Reference, Series }
import ./roles { Role }
import ./state { State }

// To `work` on a quote is to revise, send or close it, or to ask for limits.
pub type Action = read | work | set_limits

// A quote that has been taken out of the store for someone who may have it.
pub data Opened { id: Text, owner_id: Text, quote: Quote }

pub fn may(user: User, action: Action, owner_id: Str) -> Bool {
  claim if action is :set_limits and owner_id == user.id { not result }
  claim if action is :work { result == (owner_id == user.id) }

  permissions(action, is_owner: owner_id == user.id, is_manager: is_manager(user))
}

table permissions(action: Action, is_owner: Bool, is_manager: Bool) -> Bool {
  :read or :work       | true  | _    => true
  :read or :set_limits | false | true => true
  _                    | _     | _    => false
}

fn is_manager(user: User) -> Bool { user.role >= Role.manager.rank() }

// This is the only way for a query or a mutation to see inside a quote or its history.
pub fn look_inside<T>(user: User, row: Private<T>) -> read T? {
  from row

  claim (result is not none) == (row.owner == user.id or user.role >= Role.manager.rank())

  if not may(user, :read, row.owner) { return none }
  row.read(private_rows.read_as(row.owner))
}

// Someone else's quote gets the same answer as one that doesn't exist.
pub fn open(db: State, user: User, id: Str, action: Action) -> Opened {
  if action is :set_limits and not is_manager(user) {
    fail calls.forbidden("Only a manager can set limits.")
  }

  row = db.quotes.get(id) else fail no_such_quote()
  found = look_inside(user, row) else fail no_such_quote()
  if not may(user, action, row.owner) { fail calls.forbidden(refusal(action)) }
  Opened { id, owner_id: row.owner, quote: found }
}

fn no_such_quote() -> calls.CallError { calls.not_found("You have no quote at this address.") }

table refusal(action: Action) -> Str {
  :set_limits => "Nobody sets the limits of their own quote. Another manager has to."
  else        => "Only the salesperson who began this quote can do that."
}

pub fn readable_quotes(db: State, user: User) -> List<Opened> {
  spec own = own_ids(db, user)
  claim if user.role < Role.manager.rank() {
    succeeds and result.size == own.size and every i in 0..own.size {
      result[i].id == own[i]
        and result[i].owner_id == user.id
        and db.quote_at(own[i]) == result[i].quote
    }
  }

  ids = if is_manager(user) { db.quotes.all().keys() } else { own_ids(db, user) }
  ids.map(id => open(db, user, id, :read))
}

pub fn own_ids(db: State, user: User) -> List<Text> {
  claim every id: Text { result.has(id) == (db.quotes.row(id)?.owner == user.id) }
  claim every i in 1..result.size { result[i - 1] < result[i] }

  db.quotes.all_with_key(it => it.owner, user.id).keys()
}

// The last one that the user was given.
pub fn last_reference(db: State, user: User) -> Reference? {
  claim if result is some(last) {
    db.counters.row(last.series)?.owner == user.id and db.last_number(last.series) == last.number
  } else {
    every series: Series { db.counters.row(series)?.owner != user.id }
  }

  (series, row) = try db.counters.find(it => it.owner, user.id)
  Reference { series, number: (look_inside(user, row) else never).last }
}

// The quotes whose requests this user could answer, with the longest wait first.
pub fn quotes_to_answer(db: State, user: User) -> List<Opened> {
  if not is_manager(user) { return [] }
  waiting = db.quotes.all_by(it => it.asked_at).keys().map(id => open(db, user, id, :read))
  waiting.filter(it => may(user, :set_limits, it.owner_id))
}

// A quote's history, with the oldest entry first.
pub fn entries_of(db: State, user: User, opened: Opened) -> List<Entry> {
  claim every entry in result { db.has_event(opened.id, entry.event) }
  claim every row in history_rows(db, opened.id) {
    if look_inside(user, row) is some(entry) { result.has(entry) }
  }

  readable_entries(user, history_rows(db, opened.id))
}

// The same list, for a proof that needs to know just which entries it has. On `entries_of` itself,
// these claims would lose the proof of `State.rules`.
pub fn entries_with_full_claims(db: State, user: User, opened: Opened) -> List<Entry> {
  claim every entry in result { db.has_event(opened.id, entry.event) }
  claim every entry in result { db.has_entry(opened.id, entry) }
  claim every key: (Text, Text) {
    if key.0 == opened.id and db.history.row(key)?.owner == user.id {
      db.entry_at(key) is some(entry) and result.has(entry)
    }
  }

  entries_of(db, user, opened)
}

pub fn has_own_event(db: State, user: User, id: Text, event: Event) -> Bool {
  claim result == db.has_event_owned_by(user.id, id, event)

  db.history.keys_in(:under(id)).any(key => {
    db.history.get(key) is some(row)
      and row.owner == user.id
      and look_inside(user, row)?.event == event
  })
}

// The rows are fetched apart from the loop, so that privacy.stet can compare two desks.
pub fn history_rows(db: State, id: Str) -> List<Private<Entry>> {
  db.history.keys_in(:under(id)).map(key => db.history.get(key) else never)
}

fn readable_entries(user: User, rows: [Private<Entry>]) -> List<Entry> {
  var entries = List<Entry>()
  for row in rows {
    if look_inside(user, row) is some(entry) { entries.push(entry) }
  }

  entries
}
