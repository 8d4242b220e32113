// The people, the products and the quote that most scenes begin with.
import calls { Edit, Seen }
import server/scenarios { TestClient }
import ../share/limits { Limits }
import ../share/listing { Listing }
import ../share/money { Percent }
import ../share/pricing { onboarding, platform }
import ../share/proposal { Proposal, ProposedLine, proposal_for }
import ./approvals
import ./drafting { RestorePlan }
import ./outcomes { Progress }
import ./people { invited }
import ./prices { Product }
import ./quotes { QuoteDetails }

// Ann sells, and Mo is her manager. `seats` and `setup` are the ids of the two products.
pub data Desk { ann: TestClient, mo: TestClient, seats: Text, setup: Text }

pub fn open_desk() -> Desk {
  ((ann, _), (mo, _)) = (invited("ann"), invited("mo", :manager))
  Desk {
    ann,
    mo,
    seats: mo.send(Server.prices.add(platform)),
    setup: mo.send(Server.prices.add(onboarding)),
  }
}

pub fn Desk.product(self, id: Str) -> Product {
  @mo.send(Server.prices.list()).first_where(it => it.id == id) else never
}

// Has Mo change what the price list says about a product.
pub fn Desk.relist(self, id: Str, listing: Listing) {
  _ = @mo.send(Server.prices.update(id, Edit.of(@product(id).listing, listing)))
}

// A year of seats at $50 a month. The usual 20 have a full price of $12,000.
pub fn Desk.deal(
  self,
  discount: Percent? = none,
  quantity: Int = 20,
  customer: Str = "Acme",
) -> Proposal {
  Proposal { customer, lines: [ProposedLine { id: 1, product_id: @seats, quantity, discount }] }
}

// Has every kind of concession. They take $14,000 down to $9,100, which is 35% off.
pub fn Desk.mixed_deal(self) -> Proposal {
  Proposal {
    customer: "Acme",
    lines: [
      ProposedLine { id: 1, product_id: @seats, quantity: 20, discount: 10, free_months: 2 },
      ProposedLine { id: 2, product_id: @setup, discount: 25 },
    ],
    discount: 5,
    credit: 875,
  }
}

// Has Ann begin a quote, and returns its id.
pub fn Desk.begin(self, typed: Proposal) -> Text { @ann.send(Server.drafting.create(typed)) }

pub fn Desk.read(self, id: Str) -> QuoteDetails { @mo.send(Server.quotes.one(id)) }

pub fn Desk.revise(self, id: Str, typed: Proposal, note: Str = "") {
  _ = @ann.send(Server.drafting.revise(id, Edit.of(proposal_for(@read(id).offer), typed), note))
}

pub fn Desk.grant(self, id: Str, room: Limits, note: Str = "") {
  @mo.send(Server.approvals.grant(Seen.of(@read(id).review), room, note))
}

pub fn Desk.progress(self, id: Str) -> Seen<Progress> { Seen.of(@read(id).progress) }

pub fn Desk.send(self, id: Str) { @ann.send(Server.outcomes.send(@progress(id))) }

// Has Ann restore a revision, and returns the warning that she went past.
pub fn Desk.restore(self, id: Str, number: Int) -> RestorePlan? {
  told = @ann.send(Server.drafting.restore_warning(id, number))
  @ann.send(Server.drafting.restore(@progress(id), number, told))
  told
}
