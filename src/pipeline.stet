// The list of quotes, and the totals above it.
import calls
import fields { Fields }
import text_search
import time { Date }
import extra/data_table { FilterOption, Query, ServerPage }
import extra/text_order
import server/backend { Now, User }
import ../share/days { day_at, has_passed }
import ../share/money { Amount, Percent, Usd }
import ../share/pricing { Figures, figures_of }
import ../share/status { Status, status_of }
import ./access { Opened }
import ./account
import ./old_prices { verdict_on }
import ./references { reference_for }
import ./state { State }

pub data Summary {
  key id: Text,
  reference: Text,
  customer: Text,
  owner_id: Text,
  salesperson: Text,
  revision: Int,
  full_price: Amount,
  total: Amount,
  discount: Percent,
  ceiling: Percent?,
  status: Status,
  is_waiting: Bool,
  changed_at: Moment,
}

pub Summary is Fields

// `sum` is none if there are no quotes, or if they add up to more than an amount can hold.
pub data Tally { count: Int, sum: Figures? }

pub data Overview {
  open: Tally,
  ready: Tally,
  waiting: Tally,
  won: Tally,
  salespeople: List<FilterOption>,
}

export query list(user: User, db: State, now: Now, query: Query) -> ServerPage<Summary> {
  check_is_short(query)
  (words, statuses, owners) =
    (query.search_words(), query.filter_values("status"), query.filter_values("salesperson"))
  var found = summaries(db, user, day_at(now))

  // This comes before the filters, which may hide the quote that has the reference.
  references = words.filter(word => found.any(it => it.reference.equals_no_case_ascii(word)))
  found.retain(it => statuses.is_empty() or statuses.has(it.status.name))
  found.retain(it => owners.is_empty() or owners.has(it.owner_id))
  found.retain(it => words.all(word => it.has_word(word, is_reference: references.has(word))))

  order = query.order("-changed_at")
  sort_by_column(edit found, order.field)
  if order.is_descending { found.reverse() }
  query.page_of(found)
}

// A search for Q4821-1 mustn't find Q4821-10, though one for part of a reference does.
fn Summary.has_word(self, word: Str, is_reference: Bool) -> Bool {
  if is_reference and not @reference.equals_no_case_ascii(word) {
    return text_search.contains("{@customer} {@salesperson}", word)
  }

  text_search.contains("{@customer} {@reference} {@salesperson}", word)
}

// The time to read a Query grows with the square of its size. The filter has room for over 1,000
// salespeople.
fn check_is_short(query: Query) {
  if query.search.char_count() > 500 or query.filter.size > 50_000 or query.sort.size > 500 {
    fail calls.invalid("That search is too long.")
  }
}

fn sort_by_column(edit rows: List<Summary>, field: Str) {
  match field {
    "customer" => text_order.sort_by(edit rows, it => it.customer)
    "salesperson" => text_order.sort_by(edit rows, it => it.salesperson)
    "total" => rows.sort_by(it => it.total)
    "discount" => rows.sort_by(it => it.discount)
    "status" => rows.sort_by(it => Int(it.status))
    else => rows.sort_by(it => it.changed_at)
  }
}

export query overview(user: User, db: State, now: Now) -> Overview {
  all = summaries(db, user, day_at(now))
  var salespeople = Map
    .of(all, it => (it.owner_id, it.salesperson))
    .map((id, name) => FilterOption { value: id, label: name })
  text_order.sort_by(edit salespeople, it => it.label)
  Overview {
    open: tally(all.filter(it => it.status is not :won | :lost)),
    ready: tally(all.filter(it => it.status is :ready)),
    waiting: tally(all.filter(it => it.is_waiting)),
    won: tally(all.filter(it => it.status is :won)),
    salespeople,
  }
}

fn tally(rows: [Summary]) -> Tally { Tally { count: rows.size, sum: add_up(rows) } }

fn add_up(rows: [Summary]) -> Figures? {
  if rows.is_empty() { return none }
  var full_price: Usd = 0, total: Usd = 0
  for row in rows {
    full_price = try full_price.checked_add(row.full_price)
    total += row.total
  }

  Figures { full_price, total }
}

fn summaries(db: State, user: User, today: Date) -> List<Summary> {
  access.readable_quotes(db, user).map(opened => summary_of(db, opened, today))
}

pub fn summary_of(db: State, opened: Opened, today: Date) -> Summary {
  saved = opened.quote
  shown = saved.shown()
  figures = figures_of(shown.offer)
  Summary {
    id: opened.id,
    reference: reference_for(opened),
    customer: saved.offer.customer,
    owner_id: opened.owner_id,
    salesperson: account.name_of(db, opened.owner_id),
    revision: shown.number,
    full_price: figures.full_price,
    total: figures.total,
    discount: figures.discount(),
    ceiling: saved.limits_on(today)?.ceiling,
    status: status_of(
      saved.stage,
      verdict_on(db, saved, today),
      is_overdue: has_passed(saved.valid_until, today),
    ),
    is_waiting: saved.request is not none,
    changed_at: saved.changed_at,
  }
}
