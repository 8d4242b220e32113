// What the server saves, and the rules that it follows. Rows are held in memory, and each change is
// synced to a log on disk before the reply is sent.
part copy_rules
part reference_rules
part saved_facts

import time { Date }
import server/members
import server/private_rows { Private }
import server/saved_state
import server/store
import ../share/days { day_at, has_passed }
import ../share/listing { Listing }
import ../share/names { is_same_name }
import ../share/offer { prices_agree }
import ../share/pricing { figures_of }
import ../share/revision { Revision }
import ./old_prices { is_behind, verdict_on }
import ./quote { Entry, Event, Quote, Reference, Series }
import ./quote_rules { Change, has_allowed_day }
import ./roles { Role }

// A form shows the message that follows each `where`.
pub type UserName = Text
  where not it.is_blank() and it.char_count() <= 100, "Enter a name of up to 100 characters."

// A retired product can't be added to a quote, but stays on those that have it.
pub data Product { listing: Listing, is_retired: Bool = false }

pub data QuoteIndexes { owner: store.Index<Text>, asked_at: store.Index<Moment> }

pub QuoteIndexes is store.Indexes<Text, Private<Quote>> {
  fn add_keys(edit self, _id: Text, row: Private<Quote>) {
    @owner.add(row.owner)
    if row.read_for_index(@asked_at).request?.at is some(at) { @asked_at.add(at) }
  }
}

// The last number that a series has given out.
pub data Counter { last: Int } where last >= 1

pub data CounterIndexes { owner: store.Index<Text> }

pub CounterIndexes is store.Indexes<Series, Private<Counter>> {
  fn add_keys(edit self, _series: Series, row: Private<Counter>) { @owner.add_unique(row.owner) }
}

pub type State {
  // By user id. Show these to others, and not email addresses.
  pub names: store.Table<Text, UserName> = store.Table(),

  // By user id, the id of whoever last sent that person's invitation or changed its role. The row
  // stays once they've joined. An invitation from before this table has none.
  pub inviters: store.Table<Text, Text> = store.Table(),
  pub products: store.Table<Text, Product> = store.Table(),  // by id

  // These are private to each quote's salesperson. An entry's key begins with its quote's id.
  pub quotes: store.Table<Text, Private<Quote>, store.InMemory, QuoteIndexes> = store.Table(),
  pub history: store.Table<(Text, Text), Private<Entry>> = store.Table(),
  pub counters: store.Table<Series, Private<Counter>, store.InMemory, CounterIndexes> =
    store.Table(),
}

pub State is store.Tables

pub const database = saved_state.Database<State>.new()

// Users sign in with an email address that they've shown is theirs. Their session is in a cookie.
pub const store_options: saved_state.Options = saved_state.Options {
  members: members.Options {
    token_transport: :cookie,
    names: :confirmed_emails,
    // So that an admin who leaves can be removed by another. Any admin can then demote or disable
    // the rest.
    top_role: Role.admin.rank(),
  },
}

pub State is saved_state.Stored {
  keeps_members = true
  keeps_jobs = true
  staff_role = Role.manager.rank()  // The lowest rank for an export that takes `Staff`.

  // This runs after every change, whichever mutation or job made it. If a rule is broken,
  // nothing is saved. To add a rule, copy one of these, and test it in state.tests.
  fn rules(before: State, after: State, edit tx: saved_state.Tx) {
    // A new table won't compile until it's listed here. Give it a rule, or write `name: _`.
    State { names, inviters, products, quotes, history, counters } = after
    today = day_at(tx.now)

    only_own_name = names.all_changes(before.names, (member_id, _, _) => member_id == tx.user_id)
    tx.guard_rule(
      "only a manager can set someone else's name",
      only_own_name or tx.role >= Role.manager.rank(),
    )

    own_invitation = inviters.all_changes(
      before.inviters,
      (_, _, now) => tx.role >= Role.manager.rank() and (now is none or now == tx.user_id),
    )
    tx.guard_rule("an invitation belongs to the manager who last changed it", own_invitation)

    only_managers =
      products.all_changes(before.products, (_, _, _) => tx.role >= Role.manager.rank())
    kept_prices = tx.keeps_rule("only a manager changes the price list", only_managers)
    proved require kept_prices

    none_deleted = products.all_changes(before.products, (_, _, now) => now is not none)
    kept_none_deleted = tx.keeps_rule("a product is never deleted", none_deleted)
    proved require kept_none_deleted

    same_owner =
      quotes.all_changes(before.quotes, (_, was, now) => was is none or was?.owner == now?.owner)
    kept_same_owner = tx.keeps_rule("a quote stays with whoever began it", same_owner)
    proved require kept_same_owner

    owners_work = all_quote_changes(before, after, it => it.is_owners_work(tx.user_id))
    kept_owners_work = tx.keeps_rule("only its salesperson works on a quote", owners_work)
    proved require kept_owners_work

    signed = all_quote_changes(before, after, it => it.limits_are_signed(tx.user_id, tx.role))
    kept_signed = tx.keeps_rule("only a manager sets limits, and never their own", signed)
    proved require kept_signed

    own_request = all_quote_changes(before, after, it => it.request_is_owners(tx.user_id, tx.role))
    kept_own_request = tx.keeps_rule("its salesperson asks, and a manager answers", own_request)
    proved require kept_own_request

    numbered = all_quote_changes(before, after, it => it.numbers_its_offer())
    kept_numbered = tx.keeps_rule("only a changed offer gets a number, and it's the next", numbered)
    proved require kept_numbered

    differs = all_quote_changes(before, after, it => it.revises_something())
    kept_differs = tx.keeps_rule("a revision that changes nothing isn't saved", differs)
    proved require kept_differs

    limits_last = all_quote_changes(before, after, it => it.revision_keeps_limits())
    kept_limits_last = tx.keeps_rule("revising a quote never changes its limits", limits_last)
    proved require kept_limits_last

    one_customer = all_quote_changes(before, after, it => it.limits_keep_customer())
    kept_one_customer = tx.keeps_rule("limits stay with their customer", one_customer)
    proved require kept_one_customer

    in_limits = all_quote_changes(
      before,
      after,
      it => it.goes_out_within_limits(is_behind(before, it.now.offer), today),
    )
    kept_in_limits = tx.keeps_rule("nothing goes out beyond its limits", in_limits)
    proved require kept_in_limits

    at_list = all_quote_changes(before, after, it => before.gives_nothing_unsigned(it))
    kept_at_list =
      tx.keeps_rule("nothing goes out under the list for longer than was signed", at_list)
    proved require kept_at_list

    standing = quotes.all_changes(before.quotes, (id, _, now) => {
      row = now else return true
      before.wins_what_stands(id, before.change_to(id, row), today)
    })

    kept_standing = tx.keeps_rule("only an offer that still stands is won", standing)
    proved require kept_standing

    closed = all_quote_changes(before, after, it => it.leaves_closed_offer())
    kept_closed = tx.keeps_rule("a closed quote isn't revised", closed)
    proved require kept_closed

    listed = all_quote_changes(before, after, it => before.has_prices_for(it))
    kept_listed = tx.keeps_rule("every price came from the price list", listed)
    proved require kept_listed

    steady = all_quote_changes(before, after, it => it.keeps_its_prices())
    kept_steady = tx.keeps_rule("a product keeps its price while it's on the quote", steady)
    proved require kept_steady

    same_reference = all_quote_changes(before, after, it => it.keeps_its_reference())
    kept_same_reference = tx.keeps_rule("a quote's reference never changes", same_reference)
    proved require kept_same_reference

    next_number = all_quote_changes(before, after, it => takes_next_number(before, after, it))
    kept_next_number = tx.keeps_rule("a new quote gets its salesperson's next number", next_number)
    proved require kept_next_number

    by_one = counters.all_changes(before.counters, (series, was, now) => {
      now?.owner == tx.user_id
        and (was is none or was?.owner == tx.user_id)
        and after.last_number(series) - before.last_number(series) == 1
        and quotes.size() - before.quotes.size() == 1
    })

    kept_by_one = tx.keeps_rule("a number is only used up by its owner's new quote", by_one)
    proved require kept_by_one

    recorded = quotes.all_changes(
      before.quotes,
      (id, _, _) => history.count_under(id) == before.history.count_under(id) + 1,
    )
    kept_recorded = tx.keeps_rule("every change to a quote is in its history once", recorded)
    proved require kept_recorded

    truthful = history.all_changes(
      before.history,
      (_, was, now) => was is none
        and now is some(entry)
        and contents(entry).author_id == tx.user_id
        and contents(entry).at == tx.now,
    )
    kept_truthful = tx.keeps_rule("the history is never rewritten or forged", truthful)
    proved require kept_truthful

    own_entries = history.all_changes(
      before.history,
      (key, _, now) => now is none or now?.owner == quotes.get(key.0)?.owner,
    )
    kept_own_entries = tx.keeps_rule("an entry belongs to its quote's salesperson", own_entries)
    proved require kept_own_entries

    told = history.all_changes(before.history, (key, _, now) => {
      entry = now else return true
      row = quotes.get(key.0) else return false
      before.change_to(key.0, row).is_told_by(contents(entry))
    })

    kept_told = tx.keeps_rule("an entry tells the change that was made", told)
    proved require kept_told

    allowed_days = history.all_changes(before.history, (key, _, now) => {
      entry = now else return true
      was = before.quotes.get(key.0).map(it => contents(it))
      has_allowed_day(contents(entry), was?.valid_until, today)
    })

    kept_allowed_days = tx.keeps_rule("a day that's signed or sent is in range", allowed_days)
    proved require kept_allowed_days

    if not tx.skips_proof {
      // copy_rules.stet shows from this that no customer's copy is beyond its limits.
      proved require adds_only_safe_entries(before, after, today)

      // The next proof doesn't find this by itself for `drafting.create`.
      proved require every id: Text {
        if before.quotes.row(id) is none and after.quote_at(id) is some(now) {
          now.reference is some(given)
            and before.last_number(given.series) < given.number <= after.last_number(given.series)
        }
      }

      // reference_rules.stet shows from this that no new quote has another's reference.
      proved require counts_each_new_reference(before, after)
    }
  }

  // The proofs about copies, prices and references rest on these, so a start tests older rows too.
  fn invariants(before: State, after: State, edit checks: saved_state.Checks) {
    one_price = after.quotes.all_new_values(
      before.quotes,
      row => contents(row).offer.lines,
      lines => prices_agree(lines, lines),
    )
    kept_one_price = checks.keeps_rule("a product has one price on a quote", one_price)
    proved require kept_one_price

    // Only a start needs these walks, since each change is proved to keep them true.
    fits = before.history.size() > 0 or after.all_entries_fit()
    checks.guard_rule("a history is never ahead of its quote", fits)
    proved require if before.history_fits_quotes() and fits and checks.have_passed() {
      after.history_fits_quotes()
    }

    counted = before.quotes.size() > 0 or after.all_references_counted()
    checks.guard_rule("a reference is never ahead of its counter", counted)
  }
}

fn all_quote_changes(before: State, after: State, is_allowed: fn(Change) -> Bool) -> Bool {
  after.quotes.all_changes(before.quotes, (id, _, now) => {
    row = now else return true
    is_allowed(before.change_to(id, row))
  })
}

fn State.change_to(self, id: Str, now: Private<Quote>) -> Change {
  was = @quotes.get(id).map(it => contents(it))
  was_closed_after_sending = was is some(saved)
    and (saved.stage is :lost or (saved.stage is :won and saved.won_earlier is not none))
    and @finds_event_owned_by(now.owner, id, :sent(saved.revision))
  Change { owner_id: now.owner, was, now: contents(now), was_closed_after_sending }
}

pub fn State.last_number(self, series: Series) -> Int {
  if @counters.get(series) is some(row) { contents(row).last } else { 0 }
}

fn takes_next_number(before: State, after: State, change: Change) -> Bool {
  if change.was is not none { return true }
  Reference { series, number } = change.now.reference else return false
  number - before.last_number(series) == 1
    and number == after.last_number(series)
    and after.counters.get(series)?.owner == change.owner_id
}

fn State.finds_event_owned_by(self, owner_id: Text, id: Text, event: Event) -> Bool {
  claim result == @has_event_owned_by(owner_id, id, event)

  @history.keys_in(:under(id)).any(key => {
    @history.get(key) is some(row) and row.owner == owner_id and contents(row).event == event
  })
}

fn State.wins_what_stands(self, id: Text, change: Change, today: Date) -> Bool {
  if change.now.stage is not :won { return true }
  was = change.was else return false
  won = change.now.won_earlier
    else return was.stage is :sent and not has_passed(was.valid_until, today)
  won.offer.has_customer_of(was.offer)
    and @finds_revision(id, won)
    and @finds_standing_sending(id, won.number, today)
}

fn State.finds_revision(self, id: Text, revision: Revision) -> Bool {
  claim result == @has_event(id, :revised(revision))

  @any_entry(id, it => it.event == :revised(revision))
}

fn State.finds_standing_sending(self, id: Text, number: Int, today: Date) -> Bool {
  claim result == @has_standing_sending(id, number, today)

  @any_entry(id, it => it.event == :sent(number) and it.last_day is some(day) and today <= day)
}

fn State.any_entry(self, id: Text, fits: fn(Entry) -> Bool) -> Bool {
  @history.keys_in(:under(id)).any(key => @history.get(key) is some(row) and fits(contents(row)))
}

fn State.has_prices_for(self, change: Change) -> Bool {
  change.now.offer.lines.all(line => {
    if change.had_price_of(line) { return true }
    product = @products.get(line.product_id) else return false
    not product.is_retired
      and product.listing.is_priced_like(line.listing)
      and (is_same_name(product.listing.name, line.listing.name) or change.had_listing_of(line))
  })
}

// This reads the price list itself and doesn't ask for a verdict, so it would notice a wrong one.
fn State.gives_nothing_unsigned(self, change: Change) -> Bool {
  Quote { offer: deal, stage, grant, .. } = change.now
  if stage is :draft | :lost or change.offer_was_sent() or change.wins_earlier() { return true }
  deadline = change.now.valid_until else return false
  if grant is some(signed) and deadline <= (signed.last_day else deadline) { return true }
  figures_of(deal).total == figures_of(deal).full_price and deal.lines.all(line => {
    listed = @products.get(line.product_id)?.listing else return true  // None is ever deleted.
    quoted = line.listing
    quoted.price >= listed.price
      and is_same_name(quoted.unit, listed.unit)
      and quoted.billing == listed.billing
  })
}

// Only the rules can call this, and they show nothing to anyone.
fn contents<T: Copy>(row: Private<T>) -> T {
  row.read(private_rows.read_as(row.owner)) else panic("a row's owner can read it")
}
