// References that count up.
import tasks
import test_tabs { BrowserTab, css }
import extra/data_table { Query }
import server/saved_state
import server/scenarios { kill, start, wait }
import ../share/pricing { line_of, platform, year_of }
import ../share/proposal { Proposal, ProposedLine }
import ./account { joined, signed_in }
import ./desk { Desk, open_desk }
import ./drafting { NewQuote }
import ./main { play }
import ./people
import ./pipeline
import ./quote { Quote }
import ./state { Product }

with scenarios

// Gives the running number, if the reference has the form of Q4821-17 and fits 14 characters.
pub fn number_in(reference: Str) -> Int? {
  (front, some(digits)) = reference.cut_last('-') else return none
  is_well_formed = front.starts_with("Q")
    and front.bytes.all(it => it is 'A'..='Z' | '0'..='9' | '-')
    and not digits.starts_with("0")
    and reference.size <= 14
  if is_well_formed { digits.parse_digits(10) } else { none }
}

fn Desk.number_of(self, id: Str) -> Int? { number_in(@read(id).reference) }

fn Desk.listed_numbers(self, search: Str = "", filter: Str = "") -> List<Int> {
  @mo.send(Server.pipeline.list(Query { search, filter })).rows
    .map(it => number_in(it.reference) else 0)
    .sorted()
}

fn Desk.begin_three(self) -> List<Text> {
  customers: List<Text> = ["Acme", "Bolt", "Acme"]
  customers.map(it => @begin(@deal(customer: it)))
}

fn type_one_seat(tab: BrowserTab) {
  tab.type("Customer", "Acme")
  tab.type("Add a product", "plat")
  tab.press_in("Add a product", "enter")
}

test "the numbers count up from 1, and every screen has the same reference" with test_tabs {
  play(() => {
    desk = open_desk()
    ids = desk.begin_three()
    expect ids.map(it => desk.number_of(it)) == [1, 2, 3]
    (id, reference) = (ids[0], desk.read(ids[0]).reference)
    desk.send(id)

    expect desk.ann.open_tab("/quotes/{id}/revise").texts(css("main hgroup p"))
      == ["{reference} · this will be revision 2"]
    tab = each(desk.ann, desk.mo).open_tab("/?filter=status:sent")
    expect tab.texts(css("td:first-child .under")) == ["{reference} · revision 1"]
    tab.click("Acme")
    expect tab.texts(css("main hgroup p")) == ["{reference} · revision 1 · ann"]
    tab.click("Customer's copy")
    expect tab.is_visible("{reference}, revision 1")
  })
}

test "a reference outlasts changes to the quote and its salesperson, and a restart" {
  play(() => {
    var desk = open_desk()
    ids = desk.begin_three()
    were = ids.map(it => desk.read(it).reference)
    desk.revise(ids[1], desk.deal(customer: "Bolt Inc"))
    desk.send(ids[1])
    desk.lose(ids[1])
    desk.reopen(ids[1])
    anns_id = copy desk.mo.send(Server.pipeline.overview()).salespeople[0].value
    signed_in("admin").send(Server.people.set_role(anns_id, :manager))
    kill()
    start([])

    desk.ann = signed_in("ann")
    expect ids.map(it => desk.read(it).reference) == were
    expect desk.read(desk.begin(desk.deal())).reference == were[0].replace("-1", "-4")
  })
}

test "neither a refused quote nor a lost reply uses up a number" with test_tabs {
  play(() => {
    desk = open_desk()
    too_generous = Proposal { ..desk.deal(quantity: 1), credit: 601 }
    expect desk.begin(too_generous) fails e and e.kind is :invalid

    tab = desk.ann.open_tab("/quotes/new")
    type_one_seat(tab)
    tab.set_network(:lost_reply(1))
    tab.click("Save quote")
    wait(30s)
    expect tab.texts(css("h1")) == ["Acme"] and desk.listed_numbers() == [1]

    expect desk.begin(too_generous) fails e and e.kind is :invalid
    expect desk.number_of(desk.begin(desk.deal())) == 2
  })
}

test "quotes that are saved at the same moment get their salesperson's first numbers" {
  play(() => {
    (desk, bo) = (open_desk(), joined("bo"))
    simulate(only: [], () => {
      ids = tasks.map_index(4, i => {
        (if i < 2 { desk.ann } else { bo }).send(Server.drafting.create(desk.deal()))
      })

      numbers = ids.map(it => desk.number_of(it) else 0)
      expect numbers[..2].sorted() == [1, 2] and numbers[2..].sorted() == [1, 2]
      expect Set.of(ids.map(it => desk.read(it).reference)).size == 4
    })
  })
}

test "a crash neither skips a number nor repeats one" {
  set_time_limit(3m)
  play(() => {
    desk = open_desk()
    creating = Server.drafting.create(desk.deal())
    same_call = desk.ann.with_header("idempotency-key", "first-quote")
    _ = simulate(() => same_call.post_call(creating))
    _ = same_call.send(creating)
    _ = desk.begin(desk.deal())
    expect desk.listed_numbers() == [1, 2]
  })
}

// Ann begins 12 quotes for Acme, and this gives the first one's reference.
fn Desk.begin_twelve(self) -> Text {
  ids = List.filled_by(12, _ => @begin(@deal()))
  copy @read(ids[0]).reference
}

test "a search for a whole reference lists just that quote" with test_tabs {
  play(() => {
    desk = open_desk()
    first = desk.begin_twelve()
    tab = each(desk.ann, desk.mo).open_tab("/")
    for typed in [first, first.lower_ascii(), " {first} ", "acme {first}"] {
      tab.type(css("input[type=search]"), typed)
      wait(2s)
      expect tab.texts(css("td:first-child .under")) == ["{first} · revision 1"]
    }

    tab.type(css("input[type=search]"), "acme")
    wait(2s)
    expect tab.count(css("td strong")) == 12
  })
}

test "a filter that hides that quote doesn't bring the longer references back" {
  play(() => {
    desk = open_desk()
    first = desk.begin_twelve()
    desk.send(desk.mo.send(Server.pipeline.list(Query { search: first })).rows[0].id)
    expect desk.listed_numbers(search: first, filter: "status:sent") == [1]
    expect desk.listed_numbers(search: first, filter: "status:ready").is_empty()
  })
}

test "a search still finds part of a reference, and a name that has a whole one in it" {
  play(() => {
    desk = open_desk()
    first = desk.begin_twelve()
    expect desk.listed_numbers(search: first[1..]) == [1, 10, 11, 12]
    expect desk.listed_numbers(search: first[..first.size - 1]).size == 12
    _ = desk.begin(desk.deal(customer: "Acme, renewing {first}"))
    expect desk.listed_numbers(search: first) == [1, 13]
  })
}

fn salesperson(id: Str) -> User { backend.fake_user(id) }

test "a first quote takes the first series that's free, and later ones stay in it" {
  var db = State {}
  (ann, bo) = (salesperson("ann"), salesperson("bo"))
  expect take_next(edit db, ann, [1_111, 2_222]) == Reference { series: 1_111, number: 1 }
  expect take_next(edit db, bo, [1_111]) fails e and e.kind is :invalid
  expect take_next(edit db, bo, [1_111, 2_222]) == Reference { series: 2_222, number: 1 }
  expect take_next(edit db, ann, [3_333]) == Reference { series: 1_111, number: 2 }
}

// No screen or call renames a person yet, so this edits the table of names.
test "a salesperson's new name changes neither their references nor their series" {
  var db = State {}, tx = saved_state.fake_tx("ann", Moment.epoch(), 0)
  db.products.insert("seats", Product { listing: platform })
  proposal = Proposal { customer: "Acme", lines: [ProposedLine { id: 1, product_id: "seats" }] }
  ann = salesperson("ann")
  db.names.put("ann", "Ann")
  _ = NewQuote { id: "first", drawn: [1_111], proposal }.save(ann, edit db, edit tx)
  db.names.put("ann", "Zoe")
  _ = NewQuote { id: "second", drawn: [2_222], proposal }.save(ann, edit db, edit tx)
  expect access.readable_quotes(db, ann).map(reference_for) == ["Q1111-1", "Q1111-2"]
}

test "the longest series still fits number 99,999 in 14 characters" {
  reference = Reference { series: 9_999_999, number: 99_999 }
  quote = Quote { reference, offer: year_of([line_of(platform, 1)]), changed_at: Moment.epoch() }
  expect number_in(reference_for(Opened { id: "q", owner_id: "ann", quote })) == 99_999
}
