// Data folders that earlier releases wrote, with the zeros cut from the end of their logs.
import test_tabs { css }
import extra/data_table { Query }
import server/scenarios { TestClient, anonymous, checkpoint, kill, start, wait, write_file }
import ../share/limits { Limits }
import ../share/listing { Listing }
import ./account { mailed_code, signed_in }
import ./desk { Desk }
import ./history
import ./main { play }
import ./people { id_of }
import ./pipeline
import ./prices
import ./references { number_in }
import ./reset

with scenarios

// A scene can't check a password that a real server hashed.
fn with_new_password(name: Str) -> TestClient {
  since = checkpoint()
  anonymous().send(Server.reset.send_link("{name}@example.com"))
  anonymous().send(Server.reset.set_password(mailed_code(name, since), "a-password"))
  signed_in(name)
}

fn start_from(first_log: [u8], second_log: [u8], log_end: [u8]) {
  write_file("data/state.0", first_log)
  write_file("data/state.1", second_log)
  write_file("data/state.end", log_end)
  start([])
}

fn desk_a_year_on(first_log: [u8], second_log: [u8], log_end: [u8]) -> Desk {
  start_from(first_log, second_log, log_end)
  wait(24h * 366)
  ann = with_new_password("ann")
  Desk { ann, mo: ann, seats: ann.send(Server.prices.list())[0].id, setup: "" }
}

fn quote_for(desk: Desk, customer: Str) -> Text {
  copy desk.ann.send(Server.pipeline.list(Query { search: customer })).rows[0].id
}

// ## From before there were deadlines

const before_deadlines_0: [u8] = embed "../test/before_deadlines/state.0"
const before_deadlines_1: [u8] = embed "../test/before_deadlines/state.1"
const before_deadlines_end: [u8] = embed "../test/before_deadlines/state.end"

// It has three quotes of Ann's, each for 20 seats at 10% off, and sent under limits of 10% and
// $10,000. Acme's is still open, Wren's was won and Lark's was lost.
fn old_desk_a_year_on() -> Desk {
  desk_a_year_on(before_deadlines_0, before_deadlines_1, before_deadlines_end)
}

test "old limits hold, and an old offer has no deadline and can be won" with test_tabs {
  play(autostart: false, () => {
    desk = old_desk_a_year_on()
    id = quote_for(desk, "Acme")
    expect desk.read(id).limits == Limits { ceiling: 10, minimum: 10_000 }
    tab = desk.ann.open_tab("/?sort=customer")
    expect tab.texts(css("td .badge")) == ["Sent", "Lost", "Won"]
    tab.click("Acme")
    tab.click("Customer's copy")
    expect tab.texts(css(".total, .deadline")) == ["Total for 12 months $10,800.00"]
    tab.back()
    tab.click("Mark won")
    expect desk.won_total() == 21_600
  })
}

test "an old offer can't be won once it has been revised" with test_tabs {
  play(autostart: false, () => {
    desk = old_desk_a_year_on()
    id = quote_for(desk, "Acme")
    desk.revise(id, desk.deal())
    expect desk.win(id, 1) fails e and e.message.contains("had no deadline")
    expect not desk.ann.open_tab("/quotes/{id}").is_visible("Mark won")
  })
}

test "sending an old offer again gives it a deadline, until which it can be won" {
  play(autostart: false, () => {
    desk = old_desk_a_year_on()
    id = quote_for(desk, "Acme")
    today = desk.read(id).today
    desk.send(id, until: today)
    expect desk.ann.send(Server.history.customer_copy(id, 1)).valid_until == today
    if each(false, true) { desk.revise(id, desk.deal()) }
    if each(false, true) { return desk.win(id, 1) }
    wait(24h)
    expect desk.win(id, 1) fails e and e.message.contains("was only valid until")
  })
}

test "an old quote that was closed reopens as sent" {
  play(autostart: false, () => {
    desk = old_desk_a_year_on()
    id = quote_for(desk, each("Wren", "Lark"))
    desk.reopen(id)
    expect desk.read(id).stage is :sent and desk.read(id).valid_until is none
    desk.win(id)
  })
}

// ## From before there were running numbers

const before_references_0: [u8] = embed "../test/before_references/state.0"
const before_references_1: [u8] = embed "../test/before_references/state.1"
const before_references_end: [u8] = embed "../test/before_references/state.end"

// Ann has sent a quote to Acme and drafted one for Wren. That release was made to draw ids that
// begin alike, so both are Q-3FA2C1.
fn desk_with_old_references() -> Desk {
  desk_a_year_on(before_references_0, before_references_1, before_references_end)
}

test "an old quote keeps its reference, and the next one has a running number" with test_tabs {
  play(autostart: false, () => {
    desk = desk_with_old_references()
    id = quote_for(desk, "Acme")
    if each(false, true) { desk.revise(id, desk.deal(quantity: 5)) }
    new = desk.begin(desk.deal(customer: "Bolt"))
    kill()
    start([])
    expect number_in(desk.read(new).reference) == 1
    expect desk.ann.open_tab("/quotes/{id}").has_text(css("main hgroup"), "Q-3FA2C1 · revision")
    expect desk.ann.open_tab("/quotes/{id}/copies/1").is_visible("Q-3FA2C1, revision 1")

    for search in ["q-3fa2c1", "3FA"] {
      found = desk.ann.send(Server.pipeline.list(Query { search, sort: "customer" })).rows
      expect found.map(it => "{it.customer} {it.reference}") == ["Acme Q-3FA2C1", "Wren Q-3FA2C1"]
    }
  })
}

// ## From before invitations belonged to anyone

const before_inviters_0: [u8] = embed "../test/before_inviters/state.0"
const before_inviters_1: [u8] = embed "../test/before_inviters/state.1"
const before_inviters_end: [u8] = embed "../test/before_inviters/state.end"

// Mo has invited Kit and Lee, and listed Seat at $50 with the unit "seat ". Ann has four quotes,
// each begun with 10 seats at full price:
// - Revision 1 went to "Acme " until March 31, and revision 2 is for "Acme", with 20.
// - "Bolt " has a draft with limits, and Cora has one with none.
// - Dune's revision 2 only removed the line and added it back.
fn desk_before_inviters() -> Desk {
  start_from(before_inviters_0, before_inviters_1, before_inviters_end)
  (ann, mo) = (with_new_password("ann"), with_new_password("mo"))
  Desk { ann, mo, seats: ann.send(Server.prices.list())[0].id, setup: "" }
}

// Kit's link is over a week old by now, so this can only look for it under People.
test "an old invitation outlasts its sender, unless they've since sent it again" {
  play(autostart: false, () => {
    (desk, admin) = (desk_before_inviters(), with_new_password("admin"))
    desk.mo.send(Server.people.invite("lee", "lee@example.com", :salesperson))
    admin.send(Server.people.set_disabled(id_of(admin, "mo"), true))
    expect admin.send(Server.people.list()).map(it => it.name) == ["Admin", "ann", "mo", "kit"]
  })
}

test "spaces that were saved at the end of a name or a unit make no difference" with test_tabs {
  play(autostart: false, () => {
    desk = desk_before_inviters()
    desk.relist(desk.seats, Listing { name: "Seat", unit: "seat", price: 50 })
    desk.win(quote_for(desk, "Acme"), 1)
    expect desk.won_total() == 6_000
    desk.revise(quote_for(desk, "Bolt"), desk.deal(customer: each("Bolt", "Bolt ")))

    tab = desk.ann.open_tab("/quotes/{quote_for(desk, "Cora")}")
    expect tab.texts(css(".standing .badge")) == ["Ready to send"]
    expect not tab.screen().contains("now lists")
  })
}

test "an old revision that changed nothing stays, and can still be sent" with test_tabs {
  play(autostart: false, () => {
    desk = desk_before_inviters()
    id = quote_for(desk, "Dune")
    expect desk.ann.open_tab("/quotes/{id}/revisions/2").screen().contains("No changes")
    desk.send(id)
    desk.win(id, 2)
  })
}
