// Quotes from before there were deadlines. test/before_deadlines is a data folder that the release
// before them wrote, with the zeros cut from the end of its log.
//
// It has three quotes of Ann's, each for 20 seats at 10% off, and sent under limits of 10% and
// $10,000. Acme's is still open, Wren's was won and Lark's was lost.
import test_tabs { css }
import extra/data_table { Query }
import server/scenarios { TestClient, anonymous, checkpoint, start, wait, write_file }
import ../share/limits { Limits }
import ./account { mailed_code, signed_in }
import ./desk { Desk }
import ./history
import ./main { play }
import ./outcomes
import ./pipeline
import ./prices
import ./reset

with scenarios

const first_log: [u8] = embed "../test/before_deadlines/state.0"
const second_log: [u8] = embed "../test/before_deadlines/state.1"
const log_end: [u8] = embed "../test/before_deadlines/state.end"

// A scene can't check a password that a real server hashed.
fn with_new_password(name: Str) -> TestClient {
  since = checkpoint()
  anonymous().send(Server.reset.send_link("{name}@example.com"))
  anonymous().send(Server.reset.set_password(mailed_code(name, since), "a-password"))
  signed_in(name)
}

fn old_desk_a_year_on() -> Desk {
  write_file("data/state.0", first_log)
  write_file("data/state.1", second_log)
  write_file("data/state.end", log_end)
  start([])
  wait(24h * 366)
  ann = with_new_password("ann")
  Desk { ann, mo: ann, seats: ann.send(Server.prices.list())[0].id, setup: "" }
}

fn quote_for(desk: Desk, customer: Str) -> Text {
  copy desk.ann.send(Server.pipeline.list(Query { search: customer })).rows[0].id
}

test "old limits hold, and an old offer has no deadline and can be won" with test_tabs {
  play(autostart: false, () => {
    desk = old_desk_a_year_on()
    id = quote_for(desk, "Acme")
    expect desk.read(id).limits == Limits { ceiling: 10, minimum: 10_000 }
    tab = desk.ann.open_tab("/?sort=customer")
    expect tab.texts(css("td .badge")) == ["Sent", "Lost", "Won"]
    tab.click("Acme")
    tab.click("Customer's copy")
    expect tab.texts(css(".total, .deadline")) == ["Total for 12 months $10,800.00"]
    tab.back()
    tab.click("Mark won")
    expect desk.ann.send(Server.pipeline.overview()).won.sum?.total == 21_600
  })
}

test "an old offer can't be won once it has been revised" with test_tabs {
  play(autostart: false, () => {
    desk = old_desk_a_year_on()
    id = quote_for(desk, "Acme")
    desk.revise(id, desk.deal())
    expect desk.win(id, 1) fails e and e.message.contains("had no deadline")
    expect not desk.ann.open_tab("/quotes/{id}").is_visible("Mark won")
  })
}

test "sending an old offer again gives it a deadline, until which it can be won" {
  play(autostart: false, () => {
    desk = old_desk_a_year_on()
    id = quote_for(desk, "Acme")
    today = desk.read(id).today
    desk.send(id, until: today)
    expect desk.ann.send(Server.history.customer_copy(id, 1)).valid_until == today
    if each(false, true) { desk.revise(id, desk.deal()) }
    if each(false, true) { return desk.win(id, 1) }
    wait(24h)
    expect desk.win(id, 1) fails e and e.message.contains("was only valid until")
  })
}

test "an old quote that was closed reopens as sent" {
  play(autostart: false, () => {
    desk = old_desk_a_year_on()
    id = quote_for(desk, each("Wren", "Lark"))
    desk.ann.send(Server.outcomes.reopen(desk.progress(id)))
    expect desk.read(id).stage is :sent and desk.read(id).valid_until is none
    desk.win(id)
  })
}
