// Proves that other people's quotes make no difference to what a salesperson is sent. Nothing calls
// this. When you add an export that takes the State, add a function for it here.
import extra/data_table { Query }
import server/backend { User }
import ./access
import ./drafting
import ./history
import ./pipeline
import ./prices
import ./account
import ./quotes
import ./requests
import ./roles { Role }
import ./state { State }

// The user is a salesperson, and has the same quotes on both desks. Anyone else's quotes, with
// their requests, limits and history, may differ in any way, or be on just one of them.
pub spec fn look_alike(a: State, b: State, user: User) -> Bool {
  user.role < Role.manager.rank()
    and identical(a.names, b.names)
    and identical(a.products, b.products)
    and (every id: Text {
      if owns(a, user, id) or owns(b, user, id) { identical(a.quotes.row(id), b.quotes.row(id)) }
    })
    and (every key: (Text, Text) {
      if owns(a, user, key.0) { identical(a.history.row(key), b.history.row(key)) }
    })
}

spec fn owns(db: State, user: User, id: Text) -> Bool { db.quotes.row(id)?.owner == user.id }

// ## Queries

pub fn of_shared_rows(a: State, b: State, user: User) -> ProofOnly<Bool> fails nothing {
  proved require look_alike(a, b, user)
  claim result

  is_same_on(a, b, db => (prices.list(user, db), account.my_name(user, db)))
}

pub fn of_queue(a: State, b: State, user: User) -> ProofOnly<Bool> fails nothing {
  proved require look_alike(a, b, user)
  claim result

  is_same_on(a, b, db => (requests.list(user, db), requests.count(user, db)))
}

pub fn of_list(a: State, b: State, user: User, query: Query) -> ProofOnly<Bool> fails nothing {
  proved require look_alike(a, b, user)
  claim result

  proof same_quotes(a, b, user)
  is_same_on(a, b, db => pipeline.list(user, db, query))
}

pub fn of_overview(a: State, b: State, user: User) -> ProofOnly<Bool> fails nothing {
  proved require look_alike(a, b, user)
  claim result

  proof same_quotes(a, b, user)
  is_same_on(a, b, db => pipeline.overview(user, db))
}

pub fn of_quote(a: State, b: State, user: User, id: Text) -> ProofOnly<Bool> fails nothing {
  proved require look_alike(a, b, user)
  claim result

  is_same_on(a, b, db => quotes.one(user, db, id))
}

pub fn of_choices(a: State, b: State, user: User, id: Text?) -> ProofOnly<Bool> fails nothing {
  proved require look_alike(a, b, user)
  claim result

  is_same_on(a, b, db => drafting.choices(user, db, id))
}

pub fn of_past(a: State, b: State, user: User, id: Text) -> ProofOnly<Bool> fails nothing {
  proved require look_alike(a, b, user)
  claim result

  proof same_history(a, b, user, id)
  is_same_on(a, b, db => history.past(user, db, id))
}

pub fn of_comparison(a: State, b: State, user: User, id: Text, number: Int) -> ProofOnly<Bool>
    fails nothing {
  proved require look_alike(a, b, user)
  claim result

  proof same_history(a, b, user, id)
  is_same_on(a, b, db => history.comparison(user, db, id, number))
}

pub fn of_customer_copy(a: State, b: State, user: User, id: Text, number: Int) -> ProofOnly<Bool>
    fails nothing {
  proved require look_alike(a, b, user)
  claim result

  proof same_history(a, b, user, id)
  is_same_on(a, b, db => history.customer_copy(user, db, id, number))
}

// ## Comparing

// A refusal can give as much away as a reply.
type Outcome<T, E> = replied(T) | refused(E)

fn outcome<T, E>(call: fn() -> T fails E) -> Outcome<T, E> {
  :replied(call() catch refusal { return :refused(refusal) })
}

fn is_same_on<T, E>(a: State, b: State, call: fn(State) -> T fails E) -> ProofOnly<Bool> {
  (first, second) = (outcome(() => call(a)), outcome(() => call(b)))
  proof_only(identical(first, second))
}

proof fn same_quotes(a: State, b: State, user: User) {
  require look_alike(a, b, user)
  claim identical(access.own_ids(a, user), access.own_ids(b, user))
  claim if access.readable_quotes(a, user) returns first
      and access.readable_quotes(b, user) returns second {
    identical(first, second)
  }

  same_members_sorted(access.own_ids(a, user), access.own_ids(b, user), (x, y) => x < y)
}

proof fn same_history(a: State, b: State, user: User, id: Text) {
  require look_alike(a, b, user)
  claim if owns(a, user, id) {
    identical(access.history_rows(a, id), access.history_rows(b, id))
  }

  if not owns(a, user, id) { return }
  same_members_sorted(a.history.keys_in(:under(id)), b.history.keys_in(:under(id)), (x, y) => x < y)
}
