// The people, the products and the quote that most scenes begin with.
import calls { Edit, Seen }
import time { Date }
import extra/data_table { Query }
import server/scenarios { TestClient, wait }
import ../share/limits { Limits }
import ../share/listing { Listing }
import ../share/money { Percent, Usd }
import ../share/pricing { onboarding, platform }
import ../share/proposal { Proposal, ProposedLine, proposal_for }
import ./account { signed_in }
import ./approvals
import ./drafting { RestorePlan }
import ./outcomes
import ./people { invited }
import ./pipeline { Summary }
import ./prices { Product }
import ./progress { Progress }
import ./quotes { QuoteDetails }

// Ann sells, and Mo is her manager. `seats` and `setup` are the ids of the two products.
pub data Desk { ann: TestClient, mo: TestClient, seats: Text, setup: Text }

pub fn open_desk() -> Desk {
  ((ann, _), (mo, _)) = (invited("ann"), invited("mo", :manager))
  Desk {
    ann,
    mo,
    seats: mo.send(Server.prices.add(platform)),
    setup: mo.send(Server.prices.add(onboarding)),
  }
}

// The limits that most quotes get. The usual 20 seats are within them at up to 20% off.
pub const room = Limits { ceiling: 20, minimum: 9_000 }

// A day in 2027. A scene begins on March 1.
pub fn day(month: Int, number: Int) -> Date { Date.of(2027, month, number) else never }

// Lets time pass until that time in UTC on that day. The desk's day begins at 08:00.
pub fn wait_until(date: Date, after_midnight: Duration = 12h) {
  wait(date.start_of_day() + after_midnight - Clock.now())
}

// The same, and then has both people sign in again, since a session doesn't last.
pub fn Desk.skip_to(edit self, date: Date, after_midnight: Duration = 12h) {
  wait_until(date, after_midnight)
  (@ann, @mo) = (signed_in("ann"), signed_in("mo"))
}

pub fn Desk.product(self, id: Str) -> Product {
  @mo.send(Server.prices.list()).first_where(it => it.id == id) else never
}

// Has Mo change what the price list says about a product.
pub fn Desk.relist(self, id: Str, listing: Listing) {
  _ = @mo.send(Server.prices.update(id, Edit.of(@product(id).listing, listing)))
}

// Has Mo retire a product, or put it back on sale.
pub fn Desk.retire(self, id: Str, is_retired: Bool = true) {
  @mo.send(Server.prices.set_retired(Seen.of(@product(id)), is_retired))
}

// A year of seats at $50 a month. The usual 20 have a full price of $12,000.
pub fn Desk.deal(
  self,
  discount: Percent? = none,
  quantity: Int = 20,
  customer: Str = "Acme",
) -> Proposal {
  Proposal { customer, lines: [ProposedLine { id: 1, product_id: @seats, quantity, discount }] }
}

// Has every kind of concession. They take $14,000 down to $9,100, which is 35% off.
pub fn Desk.mixed_deal(self) -> Proposal {
  Proposal {
    customer: "Acme",
    lines: [
      ProposedLine { id: 1, product_id: @seats, quantity: 20, discount: 10, free_months: 2 },
      ProposedLine { id: 2, product_id: @setup, discount: 25 },
    ],
    discount: 5,
    credit: 875,
  }
}

// Has Ann begin a quote, and returns its id.
pub fn Desk.begin(self, typed: Proposal) -> Text { @ann.send(Server.drafting.create(typed)) }

pub fn Desk.read(self, id: Str) -> QuoteDetails { @mo.send(Server.quotes.one(id)) }

// The first row of Ann's list, which is for the quote that changed last.
pub fn Desk.listed(self) -> Summary { copy @ann.send(Server.pipeline.list(Query {})).rows[0] }

pub fn Desk.revise(self, id: Str, typed: Proposal, note: Str = "") {
  _ = @ann.send(Server.drafting.revise(id, Edit.of(proposal_for(@read(id).offer), typed), note))
}

pub fn Desk.ask(self, id: Str, limits: Limits, note: Str = "") {
  @ann.send(Server.approvals.ask(id, limits, note))
}

pub fn Desk.grant(self, id: Str, limits: Limits, note: Str = "", until: Date? = none) {
  @mo.send(Server.approvals.grant(Seen.of(@read(id).review), limits, until, note))
}

pub fn Desk.decline(self, id: Str, note: Str = "") {
  @mo.send(Server.approvals.decline(Seen.of(@read(id).review), note))
}

pub fn Desk.progress(self, id: Str) -> Seen<Progress> { Seen.of(@read(id).progress) }

// Without `until`, Ann accepts the day that the form opens with.
pub fn Desk.send(self, id: Str, until: Date? = none) {
  shown = @read(id)
  valid_until = until else shown.window.suggestion(shown.today)
  @ann.send(Server.outcomes.send(Seen.of(shown.progress), valid_until))
}

// Returns a quote for 10 seats at full price, $6,000, that's been sent until March 31.
pub fn Desk.sent_offer(self) -> Text {
  id = @begin(@deal(quantity: 10))
  @send(id, until: day(3, 31))
  id
}

// Without `number`, that's the latest revision.
pub fn Desk.win(self, id: Str, number: Int? = none) {
  shown = @read(id)
  @ann.send(Server.outcomes.win(Seen.of(shown.progress), number else shown.revision))
}

pub fn Desk.won_total(self) -> Usd? { @ann.send(Server.pipeline.overview()).won.sum?.total }

pub fn Desk.lose(self, id: Str) { @ann.send(Server.outcomes.lose(@progress(id))) }

pub fn Desk.reopen(self, id: Str, was_warned: Bool = false) {
  @ann.send(Server.outcomes.reopen(@progress(id), was_warned))
}

// Has Ann restore a revision, and returns the warning that she went past.
pub fn Desk.restore(self, id: Str, number: Int) -> RestorePlan? {
  told = @ann.send(Server.drafting.restore_warning(id, number))
  @ann.send(Server.drafting.restore(@progress(id), number, told))
  told
}
