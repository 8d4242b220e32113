// What the server saves, and the rules that it follows. Rows are held in memory, and each change is
// synced to a log on disk before the reply is sent.
part rules/people, rules/permissions, rules/revisions, rules/sending, rules/prices
part rules/references, rules/history, rules/copies, rules/change
part saved_facts

import time { Date }
import server/members
import server/private_rows { Private }
import server/saved_state
import server/store
import ../share/days { day_at, days_from, has_passed }
import ../share/deadlines { longest_stand }
import ../share/listing { Listing }
import ../share/names { is_same_name }
import ../share/offer { Line, prices_agree }
import ../share/pricing { figures_of }
import ../share/revision { Revision }
import ./old_prices { is_behind, verdict_on }
import ./quote { Entry, Event, Grant, Quote, Reference, Request, Series }
import ./roles { Role }

// A form shows the message that follows each `where`.
pub type UserName = Text
  where not it.is_blank() and it.char_count() <= 100, "Enter a name of up to 100 characters."

// A retired product can't be added to a quote, but stays on those that have it.
pub data Product { listing: Listing, is_retired: Bool = false }

pub data QuoteIndexes { owner: store.Index<Text>, asked_at: store.Index<Moment> }

pub QuoteIndexes is store.Indexes<Text, Private<Quote>> {
  fn add_keys(edit self, _id: Text, row: Private<Quote>) {
    @owner.add(row.owner)
    if row.read_for_index(@asked_at).request?.at is some(at) { @asked_at.add(at) }
  }
}

// The last number that a series has given out.
pub data Counter { last: Int } where last >= 1

pub data CounterIndexes { owner: store.Index<Text> }

pub CounterIndexes is store.Indexes<Series, Private<Counter>> {
  fn add_keys(edit self, _series: Series, row: Private<Counter>) { @owner.add_unique(row.owner) }
}

pub type State {
  // By user id. Show these to others, and not email addresses.
  pub names: store.Table<Text, UserName> = store.Table(),

  // By user id, the id of whoever last sent that person's invitation or changed its role. The row
  // stays once they've joined. An invitation from before this table has none.
  pub inviters: store.Table<Text, Text> = store.Table(),
  pub products: store.Table<Text, Product> = store.Table(),  // by id

  // These are private to each quote's salesperson. An entry's key begins with its quote's id.
  pub quotes: store.Table<Text, Private<Quote>, store.InMemory, QuoteIndexes> = store.Table(),
  pub history: store.Table<(Text, Text), Private<Entry>> = store.Table(),
  pub counters: store.Table<Series, Private<Counter>, store.InMemory, CounterIndexes> =
    store.Table(),
}

pub State is store.Tables

pub const database = saved_state.Database<State>.new()

// Users sign in with an email address that they've shown is theirs. Their session is in a cookie.
pub const store_options: saved_state.Options = saved_state.Options {
  members: members.Options {
    token_transport: :cookie,
    names: :confirmed_emails,
    // So that an admin who leaves can be removed by another. Any admin can then demote or disable
    // the rest.
    top_role: Role.admin.rank(),
  },
}

pub State is saved_state.Stored {
  keeps_members = true
  keeps_jobs = true
  staff_role = Role.manager.rank()  // The lowest rank for an export that takes `Staff`.

  // This runs after every change, whichever mutation or job made it. If a rule is broken, nothing
  // is saved, and the log names the first such rule. Each group has a file in rules/, with its
  // helpers. To add a rule, copy one of those, and test it in state.tests.
  fn rules(before: State, after: State, edit tx: saved_state.Tx) {
    // A new table won't compile until it's listed here. Give it a rule when you list it.
    State { names: _, inviters: _, products: _, quotes: _, history: _, counters: _ } = after
    today = day_at(tx.now)

    people_rules(before, after, edit tx)
    permission_rules(before, after, edit tx)
    revision_rules(before, after, edit tx)
    sending_rules(before, after, edit tx, today)
    price_rules(before, after, edit tx)
    reference_rules(before, after, edit tx)
    history_rules(before, after, edit tx, today)

    // These can't move to rules/. The groups' `proved require` lines only reach the mutations
    // because this function has some of its own.
    if not tx.skips_proof {
      // rules/copies.stet shows from this that no customer's copy is beyond its limits.
      proved require adds_only_safe_entries(before, after, today)

      // The next proof doesn't find this by itself for `drafting.create`.
      proved require every id: Text {
        if before.quotes.row(id) is none and after.quote_at(id) is some(now) {
          now.reference is some(given)
            and before.last_number(given.series) < given.number <= after.last_number(given.series)
        }
      }

      // rules/references.stet shows from this that no new quote has another's reference.
      proved require counts_each_new_reference(before, after)
    }
  }

  // The proofs about copies, prices and references rest on these, so a start tests older rows too.
  fn invariants(before: State, after: State, edit checks: saved_state.Checks) {
    one_price = after.quotes.all_new_values(
      before.quotes,
      row => contents(row).offer.lines,
      lines => prices_agree(lines, lines),
    )
    kept_one_price = checks.keeps_rule("a product has one price on a quote", one_price)
    proved require kept_one_price

    // Only a start needs these walks, since each change is proved to keep them true.
    fits = before.history.size() > 0 or after.all_entries_fit()
    checks.guard_rule("a history is never ahead of its quote", fits)
    proved require if before.history_fits_quotes() and fits and checks.have_passed() {
      after.history_fits_quotes()
    }

    counted = before.quotes.size() > 0 or after.all_references_counted()
    checks.guard_rule("a reference is never ahead of its counter", counted)
  }
}
