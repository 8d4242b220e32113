// Proves that other people's quotes make no difference to what a salesperson is sent. Nothing calls
// this. When you add an export that takes the State, add a function for it here.
import calls { Edit, Seen }
import time { Date }
import extra/data_table { Query }
import server/backend { Now, Tx, User }
import ../share/limits { Limits }
import ../share/proposal { Proposal }
import ./access
import ./account
import ./approvals { Review }
import ./drafting { RestorePlan }
import ./history
import ./outcomes
import ./pipeline
import ./prices
import ./progress { Progress }
import ./quote { Note, Series }
import ./quotes
import ./references
import ./requests
import ./roles { Role }
import ./state { State }

// The user is a salesperson, and has the same quotes on both desks. Anyone else's quotes, with
// their requests, limits and history, may differ in any way, or be on just one of them.
pub spec fn look_alike(a: State, b: State, user: User) -> Bool {
  user.role < Role.manager.rank()
    and identical(a.names, b.names)
    and identical(a.products, b.products)
    and (every id: Text {
      if owns(a, user, id) or owns(b, user, id) { identical(a.quotes.row(id), b.quotes.row(id)) }
    })
    and (every key: (Text, Text) {
      if owns(a, user, key.0) { identical(a.history.row(key), b.history.row(key)) }
    })
}

spec fn owns(db: State, user: User, id: Text) -> Bool { db.quotes.row(id)?.owner == user.id }

// ## Queries

pub fn of_shared_rows(a: State, b: State, user: User) -> ProofOnly<Bool> fails nothing {
  proved require look_alike(a, b, user)
  claim result

  is_same_on(a, b, db => (prices.list(user, db), account.my_name(user, db)))
}

pub fn of_queue(a: State, b: State, user: User, now: Now) -> ProofOnly<Bool> fails nothing {
  proved require look_alike(a, b, user)
  claim result

  is_same_on(a, b, db => (requests.list(user, db, now), requests.count(user, db)))
}

pub fn of_list(a: State, b: State, user: User, now: Now, query: Query) -> ProofOnly<Bool>
    fails nothing {
  proved require look_alike(a, b, user)
  claim result

  proof same_quotes(a, b, user)
  is_same_on(a, b, db => pipeline.list(user, db, now, query))
}

pub fn of_overview(a: State, b: State, user: User, now: Now) -> ProofOnly<Bool> fails nothing {
  proved require look_alike(a, b, user)
  claim result

  proof same_quotes(a, b, user)
  is_same_on(a, b, db => pipeline.overview(user, db, now))
}

pub fn of_quote(a: State, b: State, user: User, now: Now, id: Text) -> ProofOnly<Bool>
    fails nothing {
  proved require look_alike(a, b, user)
  claim result

  is_same_on(a, b, db => quotes.one(user, db, now, id))
}

pub fn of_choices(a: State, b: State, user: User, id: Text?) -> ProofOnly<Bool> fails nothing {
  proved require look_alike(a, b, user)
  claim result

  is_same_on(a, b, db => drafting.choices(user, db, id))
}

pub fn of_restore_warning(
  a: State,
  b: State,
  user: User,
  now: Now,
  id: Text,
  number: Int,
) -> ProofOnly<Bool> fails nothing {
  proved require look_alike(a, b, user)
  claim result

  proof same_history(a, b, user, id)
  is_same_on(a, b, db => drafting.restore_warning(user, db, now, id, number))
}

pub fn of_past(a: State, b: State, user: User, id: Text) -> ProofOnly<Bool> fails nothing {
  proved require look_alike(a, b, user)
  claim result

  proof same_history(a, b, user, id)
  is_same_on(a, b, db => history.past(user, db, id))
}

pub fn of_comparison(a: State, b: State, user: User, id: Text, number: Int) -> ProofOnly<Bool>
    fails nothing {
  proved require look_alike(a, b, user)
  claim result

  proof same_history(a, b, user, id)
  is_same_on(a, b, db => history.comparison(user, db, id, number))
}

pub fn of_customer_copy(a: State, b: State, user: User, id: Text, number: Int) -> ProofOnly<Bool>
    fails nothing {
  proved require look_alike(a, b, user)
  claim result

  proof same_history(a, b, user, id)
  is_same_on(a, b, db => history.customer_copy(user, db, id, number))
}

// ## Mutations

// Each one that names a quote, apart from `drafting.restore`, which is below. `drafting.create`
// draws a random id, so a proof can't call it.
pub type Write =
  | revise(id: Text, change: Edit<Proposal>, note: Note)
  | ask(id: Text, limits: Limits, note: Note)
  | grant(seen: Seen<Review>, limits: Limits, last_day: Date?, note: Note)
  | decline(seen: Seen<Review>, note: Note)
  | send(seen: Seen<Progress>, valid_until: Date)
  | win(seen: Seen<Progress>, number: Int)
  | lose(Seen<Progress>)
  | reopen(seen: Seen<Progress>, was_warned: Bool)

pub fn of_write(
  edit a: State,
  edit b: State,
  edit a_tx: Tx,
  edit b_tx: Tx,
  user: User,
  write: Write,
) -> ProofOnly<Bool> fails nothing {
  proved require look_alike(a, b, user) and a_tx.now == b_tx.now
  claim result

  if write is :win(seen, _) | :reopen(seen, _) {
    proof same_history(a, b, user, seen.value.id)
  }

  first = outcome(() => make(user, edit a, edit a_tx, write))
  second = outcome(() => make(user, edit b, edit b_tx, write))
  proof_only(identical(first, second))
}

fn make(user: User, edit db: State, edit tx: Tx, write: Write) -> Proposal? {
  match write {
    :revise(id, change, note) => return drafting.revise(user, edit db, edit tx, id, change, note)
    :ask(id, limits, note) => approvals.ask(user, edit db, edit tx, id, limits, note)
    :grant(seen, limits, last_day, note) =>
      approvals.grant(user, edit db, edit tx, seen, limits, last_day, note)
    :decline(seen, note) => approvals.decline(user, edit db, edit tx, seen, note)
    :send(seen, valid_until) => outcomes.send(user, edit db, edit tx, seen, valid_until)
    :win(seen, number) => outcomes.win(user, edit db, edit tx, seen, number)
    :lose(seen) => outcomes.lose(user, edit db, edit tx, seen)
    :reopen(seen, was_warned) => outcomes.reopen(user, edit db, edit tx, seen, was_warned)
  }

  none
}

// Among the other writes, this would be too much for one search.
pub fn of_restore(
  edit a: State,
  edit b: State,
  edit a_tx: Tx,
  edit b_tx: Tx,
  user: User,
  seen: Seen<Progress>,
  number: Int,
  told: RestorePlan?,
) -> ProofOnly<Bool> fails nothing {
  proved require look_alike(a, b, user) and a_tx.now == b_tx.now
  claim result

  proof same_history(a, b, user, seen.value.id)
  first = outcome(() => drafting.restore(user, edit a, edit a_tx, seen, number, told))
  second = outcome(() => drafting.restore(user, edit b, edit b_tx, seen, number, told))
  proof_only(identical(first, second))
}

// This is the part of `drafting.create` that gives out a reference. The other people's counters may
// differ in any way, and only matter if a first quote happens to draw a series that's taken.
pub fn of_next_reference(
  edit a: State,
  edit b: State,
  user: User,
  drawn: [Series],
) -> ProofOnly<Bool> fails nothing {
  proved require every series: Series {
    if a.counters.row(series)?.owner == user.id or b.counters.row(series)?.owner == user.id {
      identical(a.counters.row(series), b.counters.row(series))
    }
  }

  proved require access.last_reference(a, user) is not none
    or (drawn.size > 0 and a.counters.row(drawn[0]) is none and b.counters.row(drawn[0]) is none)
  claim result

  first = outcome(() => references.take_next(edit a, user, drawn))
  second = outcome(() => references.take_next(edit b, user, drawn))
  proof_only(identical(first, second))
}

// ## Comparing

// A refusal can give as much away as a reply.
type Outcome<T, E> = replied(T) | refused(E)

fn outcome<T, E>(call: fn() -> T fails E) -> Outcome<T, E> {
  :replied(call() catch refusal { return :refused(refusal) })
}

fn is_same_on<T, E>(a: State, b: State, call: fn(State) -> T fails E) -> ProofOnly<Bool> {
  (first, second) = (outcome(() => call(a)), outcome(() => call(b)))
  proof_only(identical(first, second))
}

proof fn same_quotes(a: State, b: State, user: User) {
  require look_alike(a, b, user)
  claim identical(access.own_ids(a, user), access.own_ids(b, user))
  claim if access.readable_quotes(a, user) returns first
      and access.readable_quotes(b, user) returns second {
    identical(first, second)
  }

  same_members_sorted(access.own_ids(a, user), access.own_ids(b, user), (x, y) => x < y)
}

proof fn same_history(a: State, b: State, user: User, id: Text) {
  require look_alike(a, b, user)
  claim if owns(a, user, id) {
    identical(access.history_rows(a, id), access.history_rows(b, id))
  }

  if not owns(a, user, id) { return }
  same_members_sorted(a.history.keys_in(:under(id)), b.history.keys_in(:under(id)), (x, y) => x < y)
}
