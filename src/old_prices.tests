// Quotes whose prices the list has left behind.
import server/scenarios
import ../share/listing { Listing }
import ../share/pricing { Figures, figures_of, platform }
import ../share/proposal { Proposal }
import ./desk { Desk, open_desk }
import ./main { play }
import ./pipeline

with scenarios

const at_80 = Listing { ..platform, price: 80 }

// Returns a quote for one seat at $50, which grew to 1,000 for a year after the list rose to $80.
fn grown_at_an_old_price(desk: Desk) -> Text {
  id = desk.begin(Proposal { ..desk.deal(quantity: 1), term: 1 })
  desk.relist(desk.seats, at_80)
  desk.revise(id, desk.deal(quantity: 1_000))
  id
}

test "an old price is kept, but can't be sent with no signature" {
  play(() => {
    desk = open_desk()
    id = grown_at_an_old_price(desk)
    expect figures_of(desk.read(id).offer) == Figures { full_price: 600_000, total: 600_000 }
    expect desk.send(id) fails e
      and ["Platform", "$50.00", "$80.00"].all(it => e.message.contains(it))
    expect desk.ann.send(Server.pipeline.overview()).ready.count == 0
  })
}
