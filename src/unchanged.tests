// A revision that changes nothing, however its lines got there.
import test_tabs
import server/scenarios
import ../share/listing { Listing }
import ../share/pricing { figures_of, platform }
import ../share/proposal { Proposal, ProposedLine }
import ./desk { Desk, open_desk }
import ./drafting
import ./editor { add_product }
import ./history
import ./main { play }

with scenarios

fn seats(desk: Desk, id: Int, quantity: Int) -> ProposedLine {
  ProposedLine { id, product_id: desk.seats, quantity }
}

fn setup(desk: Desk, id: Int) -> ProposedLine { ProposedLine { id, product_id: desk.setup } }

fn for_acme(lines: List<ProposedLine>) -> Proposal { Proposal { customer: "Acme", lines } }

test "removing a line and adding it back is refused, unless it comes back different"
    with test_tabs {
  play(() => {
    desk = open_desk()
    id = desk.begin(for_acme([seats(desk, 1, 10), setup(desk, 2)]))
    desk.send(id)
    desk.relist(desk.seats, Listing { ..platform, price: 60 })
    before = desk.ann.send(Server.history.past(id))

    tab = desk.ann.open_tab("/quotes/{id}/revise")
    tab.click("Change line 1")
    tab.click("Remove")
    add_product(tab, "plat")
    tab.type("Quantity, line 2", "10")
    tab.click("Save revision")
    expect tab.is_visible("That's the same as revision 1.")
    expect desk.read(id).stage is :sent and desk.ann.send(Server.history.past(id)) == before

    is_split = each(false, true)
    if is_split {
      tab.click("Change line 2")
      tab.click("Split in two")
    } else {
      tab.type("Quantity, line 2", "11")
    }

    tab.click("Save revision")
    expect desk.read(id).revision == 2
    expect figures_of(desk.read(id).offer).total == if is_split { 8_000 } else { 8_600 }
  })
}

test "a revision that reads like the latest can't be restored" with test_tabs {
  play(() => {
    desk = open_desk()
    id = desk.begin(for_acme([seats(desk, 1, 10)]))
    desk.revise(id, for_acme([setup(desk, 2)]))
    desk.revise(id, for_acme([seats(desk, 3, 10)]))
    expect desk.ann.send(Server.drafting.restore(desk.progress(id), 1, none)) fails e
      and e.message == "That's the same as revision 3."
    tab = desk.ann.open_tab("/quotes/{id}/revisions/1")
    expect not tab.is_visible("Restore as the latest")
    tab.visit("/quotes/{id}/revisions/2")
    tab.click("Restore as the latest")
    expect desk.read(id).revision == 4 and figures_of(desk.read(id).offer).total == 2_000
  })
}

test "joining two lines, or having more of the same ones, is a change" {
  play(() => {
    desk = open_desk()
    id = desk.begin(for_acme([seats(desk, 1, 5), seats(desk, 2, 5), setup(desk, 3)]))
    lines = each<List<ProposedLine>>(
      [seats(desk, 1, 10), setup(desk, 3)],
      [seats(desk, 1, 5), setup(desk, 3)],
      [seats(desk, 1, 5), setup(desk, 2), setup(desk, 3)],
    )

    desk.revise(id, for_acme(lines))
    expect desk.read(id).revision == 2
  })
}
