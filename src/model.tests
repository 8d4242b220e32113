// Haggles over one quote at random, on the real server and on a plain model of NOTES.md. The model
// has its own arithmetic, so don't have it call anything from share/.
import test_tabs { css }
import time { Date }
import unicode
import server/scenarios { kill, start }
import ../share/limits { Limits }
import ../share/listing { Listing }
import ../share/money { Points, Usd }
import ../share/pricing { figures_of, platform }
import ../share/proposal { Proposal, ProposedLine, proposal_for }
import ../share/status { Stage, Status }
import ./approvals { Review }
import ./desk { Desk, day, open_desk }
import ./history { CustomerCopy }
import ./main { play }
import ./progress { Progress }
import ./requests

with scenarios

// With so few values, a deal often lands exactly on a limit.
table Concession | percent: Int | months: Int {
  nothing        | 0            | 0
  tenth          | 10           | 0
  quarter        | 25           | 0
  three_months   | 0            | 3
  some_of_each   | 10           | 2
  four_months    | 0            | 4
}

table Room     | ceiling: Int | minimum: Int {
  usual        | 25           | 9_000
  tight        | 10           | 0
  generous     | 50           | 0
  high_minimum | 30           | 10_800
}

// What the list may come to say about seats, and how that compares with one at $50.
table Relisting | is_ahead: Bool | is_same_price: Bool {
  as_quoted     | false          | true
  a_cent_less   | false          | false
  renamed       | false          | true
  padded        | false          | true
  a_cent_more   | true           | false
  less_per_user | true           | false
  billed_once   | true           | false
}

// How far from today a last day is, or how long everyone waits.
table Span  | days: Int {
  yesterday | -1
  today     | 0
  tomorrow  | 1
  week      | 7
  eight     | 8
  longest   | 90
  too_long  | 91
}

// Which revision the customer accepts.
type Pick = latest | previous | first

fn Pick.among(self, count: Int) -> Int {
  match self {
    :latest => count
    :previous => max(count - 1, 1)
    :first => 1
  }
}

// The spaces that are typed around the customer's name.
table Padding | before: Str | after: Str {
  bare        | ""          | ""
  trailing    | ""          | " "
  both_ends   | " \t"       | "\u{a0}"
}

// How a deal happens to be typed, which makes no difference to any rule.
data Typing { padding: Padding = :bare, are_lines_new: Bool = false, is_reversed: Bool = false }

// A year of 20 seats, perhaps on two lines, and perhaps with $2,000 of onboarding at half price.
data Deal { concession: Concession, is_split: Bool, has_setup: Bool, typing: Typing = Typing {} }

type Step =
  | revise(Deal)
  | restore_first
  | change_customer
  | ask(Room)
  | grant(room: Room, last_day: Span?)
  | decline
  | send(Span)
  | win(Pick)
  | lose
  | reopen
  | reopen_anyway
  | reprice_and_retire_seats
  | relist_seats(Relisting)
  | reprice_setup
  | wait(Span)
  | crash

// Few random steps would get a quote sent, so each round ends with a revision and a Send.
data Round { steps: [Step; 3], deal: Deal }

type Rounds = List<Round> where 1 <= it.size <= 5

// ## The model, in whole dollars, and days since March 1

data Version { deal: Deal, customer: Text, setup_price: Int, sent_until: Int? = none }

fn Version.full_price(self) -> Int { 12_000 + @setup_price }

fn Version.total(self) -> Int {
  given = @deal.concession
  1_000 * (12 - given.months) * (100 - given.percent) / 100 + @setup_price / 2
}

data Model {
  versions: List<Version> = [],
  customer: Text = "Acme",
  stage: Stage = :draft,
  won: Int? = none,
  today: Int = 0,
  room: Room? = none,
  last_day: Int? = none,
  is_waiting: Bool = false,
  listed_setup_price: Int = 2_000,
  are_seats_behind: Bool = false,
  are_seats_repriced: Bool = false,
  are_seats_retired: Bool = false,
}

fn Model.latest(self) -> Version { @versions.last() else never }

fn Model.is_latest(self, deal: Deal) -> Bool {
  Deal { ..deal, typing: @latest().deal.typing } == @latest().deal
}

fn Model.is_behind(self) -> Bool {
  @are_seats_behind or 0 < @latest().setup_price < @listed_setup_price
}

fn Model.has_old_prices(self) -> Bool {
  @are_seats_repriced or @are_seats_retired or 0 < @latest().setup_price < @listed_setup_price
}

fn Model.stands(self, number: Int) -> Bool {
  version = @versions[number - 1]
  version.customer == @customer and version.sent_until is some(last) and last >= @today
}

fn Model.status(self) -> Status {
  if @stage is :sent and not @stands(@versions.size) { return :expired }
  if @stage is :draft { @status_as_draft() } else { Status.from_name(@stage.name) else never }
}

fn Model.status_as_draft(self) -> Status {
  latest = @latest()
  given = latest.full_price() - latest.total()
  in_force = if @last_day is some(last) and last < @today { none } else { @room }
  room = in_force else return if given == 0 and not @is_behind() { :ready } else { :needs_limits }
  match (given * 100 > room.ceiling * latest.full_price(), latest.total() < room.minimum) {
    (false, false) => :ready
    (true, false) => :over_ceiling
    (false, true) => :under_minimum
    (true, true) => :past_both
  }
}

fn Model.can_send_until(self, deadline: Int) -> Bool {
  if @status_as_draft() is not :ready or deadline < @today or deadline > @today + 90 {
    return false
  }

  if @latest().sent_until is some(earlier) and deadline <= earlier { return false }
  is_favor = @latest().total() < @latest().full_price() or @is_behind()
  not (is_favor and @last_day is some(last) and deadline > last)
}

fn Model.allows(self, step: Step) -> Bool {
  is_open = @stage is :draft | :sent
  match step {
    :revise(deal) => is_open and not @is_latest(deal)
    :restore_first => is_open and not @is_latest(@versions[0].deal)
    :change_customer => is_open and @room is none and not @has_old_prices()
    :ask(room) => is_open and (@room != room or @last_day is not none)
    :grant(_, last_day) => is_open and last_day != :yesterday
    :lose => is_open
    :decline => @is_waiting
    :send(span) => is_open and @can_send_until(@today + span.days)
    :win(pick) => is_open and @stands(pick.among(@versions.size))
    :reopen => not is_open and (if @won is some(number) { @stands(number) } else { true })
    :reopen_anyway => not is_open
    :reprice_and_retire_seats | :relist_seats(_) | :reprice_setup | :wait(_) | :crash => true
  }
}

fn Model.follow(edit self, step: Step) {
  match step {
    :revise(deal) => @add(deal)
    :restore_first => {
      var deal = copy @versions[0].deal
      deal.typing.padding = @latest().deal.typing.padding
      @add(deal)
    }
    :change_customer => {
      @customer = other_than(@customer)
      @add(@latest().deal)
    }
    :ask(_) => @is_waiting = true
    :grant(room, last_day) => {
      (@room, @is_waiting) = (room, false)
      @last_day = last_day.map(it => @today + it.days)
    }
    :decline => @is_waiting = false
    :send(span) => {
      @stage = :sent
      @versions[@versions.size - 1].sent_until = @today + span.days
    }
    :win(pick) => (@stage, @won, @is_waiting) = (:won, pick.among(@versions.size), false)
    :lose => (@stage, @is_waiting) = (:lost, false)
    :reopen | :reopen_anyway => {
      @stage = if @latest().sent_until is none { :draft } else { :sent }
      @won = none
    }
    :reprice_setup => @listed_setup_price += 1_000
    :reprice_and_retire_seats => (@are_seats_behind, @are_seats_retired) = (true, true)
    :relist_seats(relisting) =>
      (@are_seats_behind, @are_seats_repriced) = (relisting.is_ahead, not relisting.is_same_price)
    :wait(span) => @today += span.days.abs()
    :crash => {}
  }
}

fn Model.add(edit self, deal: Deal) {
  kept = @versions.last()?.setup_price else 0
  setup_price = if not deal.has_setup { 0 } else if kept > 0 { kept } else { @listed_setup_price }
  @versions.push(Version { deal, customer: @customer, setup_price })
  @stage = :draft
}

fn other_than(customer: Str) -> Text {
  if customer.contains("Acme") { "Bolt" } else { "Acme" }
}

// ## The server

fn typed(desk: Desk, deal: Deal, customer: Str) -> Proposal {
  given = deal.concession
  seats = ProposedLine {
    id: 1,
    product_id: desk.seats,
    quantity: if deal.is_split { 13 } else { 20 },
    discount: if given.percent > 0 { Points.units(given.percent * 100) } else { none },
    free_months: if given.months > 0 { given.months } else { none },
  }

  var lines: List<ProposedLine> = [seats]
  if deal.has_setup {
    lines.push(ProposedLine { id: 2, product_id: desk.setup, discount: 50 })
  }

  if deal.is_split { lines.push(ProposedLine { ..seats, id: 3, quantity: 7 }) }
  if deal.typing.are_lines_new {
    for edit line in lines { line.id += 10 }
  }

  if deal.typing.is_reversed { lines.reverse() }
  padding = deal.typing.padding
  Proposal { customer: "{padding.before}{customer}{padding.after}", lines }
}

fn limits_of(room: Room) -> Limits {
  Limits { ceiling: Points.units(room.ceiling * 100), minimum: Usd.units(room.minimum * 100) }
}

table listing_for(relisting: Relisting) -> Listing {
  :as_quoted     => platform
  :a_cent_less   => Listing { ..platform, price: 49.99 }
  :renamed       => Listing { ..platform, name: "Seat" }
  :padded        => Listing { ..platform, name: " Platform", unit: "seat " }
  :a_cent_more   => Listing { ..platform, price: 50.01 }
  :less_per_user => Listing { ..platform, unit: "user", price: 40 }
  :billed_once   => Listing { ..platform, billing: :once }
}

fn date_after(start: Date, days: Int) -> Date { start.plus_days(days) else never }

// The scene is always between 09:00 UTC and midnight, when UTC's date is the desk's.
fn from_today(days: Int) -> Date { date_after(time.date(Clock.now()), days) }

fn perform(edit desk: Desk, id: Str, step: Step) {
  shown = proposal_for(desk.read(id).offer)
  customer = unicode.trim(shown.customer)
  match step {
    :revise(deal) => desk.revise(id, typed(desk, deal, customer))
    :change_customer => desk.revise(id, Proposal {
      ..shown,
      customer: shown.customer.replace(customer, other_than(customer)),
    })
    :restore_first => _ = desk.restore(id, 1)
    :ask(room) => desk.ask(id, limits_of(room))
    :grant(room, last_day) =>
      desk.grant(id, limits_of(room), until: last_day.map(it => from_today(it.days)))
    :decline => desk.decline(id)
    :send(span) => desk.send(id, until: from_today(span.days))
    :win(pick) => desk.win(id, pick.among(desk.read(id).revision))
    :lose => desk.lose(id)
    :reopen => desk.reopen(id)
    :reopen_anyway => desk.reopen(id, was_warned: true)
    :reprice_and_retire_seats => raise_price(desk, desk.seats, retire: true)
    :relist_seats(relisting) => desk.relist(desk.seats, listing_for(relisting))
    :reprice_setup => raise_price(desk, desk.setup)
    :wait(span) => if span.days != 0 { desk.skip_to(from_today(span.days.abs())) }
    :crash => {
      kill()
      start([])
    }
  }
}

fn raise_price(desk: Desk, id: Str, retire: Bool = false) {
  listing = desk.product(id).listing
  desk.retire(id, is_retired: retire)
  desk.relist(id, Listing { ..listing, price: listing.price + 1_000 })
}

fn compare(desk: Desk, id: Str, model: Model) {
  number = model.won else model.versions.size
  shown = model.versions[number - 1]
  listed = desk.listed()
  expect (listed.status, listed.revision) == (model.status(), number)
  expect (listed.full_price.units, listed.total.units)
    == (shown.full_price() * 100, shown.total() * 100)
  expect proposal_for(desk.read(id).offer) == typed(desk, model.latest().deal, model.customer)
  expect desk.mo.send(Server.requests.count()) == if model.is_waiting { 1 } else { 0 }
}

fn compare_copies(desk: Desk, id: Str, model: Model) {
  for i, version in model.versions {
    copying = Server.history.customer_copy(id, i + 1)
    if version.sent_until is some(deadline) {
      CustomerCopy { offer, valid_until, .. } = desk.ann.send(copying)
      expect valid_until == date_after(day(3, 1), deadline)
      expect proposal_for(offer) == typed(desk, version.deal, version.customer)
      expect figures_of(offer).total.units == version.total() * 100
    } else {
      expect desk.ann.send(copying) fails e and e.kind is :not_found
    }
  }
}

fn compare_offers(desk: Desk, id: Str, model: Model) {
  count = model.versions.size
  standing = List.filled_by(count, i => count - i).filter(it => model.stands(it))
  tab = desk.ann.open_tab("/quotes/{id}")
  if standing.is_empty() or model.stage is :won | :lost {
    expect not tab.is_visible("Mark won")
    return
  }

  tab.click("Mark won")
  offered = tab.texts(css("dialog .offer")).map(it => Text(it.cut(',').0))
  if standing == [count] {
    expect offered.is_empty() and desk.read(id).stage is :won
  } else {
    expect offered == standing.map(it => "Revision {it}")
  }
}

fn haggle(first: Deal, room: Room?, steps: [Step]) -> (Desk, Text, Model) {
  var desk = open_desk()
  id = desk.begin(typed(desk, first, "Acme"))
  var model = Model { room }
  model.add(first)
  if room is some(granted) { desk.grant(id, limits_of(granted)) }
  compare(desk, id, model)

  for step in steps {
    if model.allows(step) {
      perform(edit desk, id, step)
      model.follow(step)
    } else {
      expect perform(edit desk, id, step) fails e and e.kind is :invalid
    }

    compare(desk, id, model)
  }

  compare_copies(desk, id, model)
  (desk, id, model)
}

test "the server agrees with a plain model" (first: Deal, room: Room?, rounds: Rounds) {
  set_time_limit(5m)
  steps = rounds.flat_map(it => it.steps[..] + [Step.revise(it.deal), :send(:week)])
  play(() => { _ = haggle(first, room, steps) })
}

// Few random deals are at full price with no limits, and only there does the list decide.
test "it agrees as the list moves under a quote at full price" (before: Step, after: [Step; 4]) {
  set_time_limit(5m)
  full_price = Deal { concession: :nothing, is_split: true, has_setup: false }
  steps = [before, :relist_seats(each(Relisting.all)), :change_customer, :send(:week)][..] + after
  play(() => { _ = haggle(full_price, none, steps) })
}

// Few random revisions would differ from the latest only in how they're typed.
test "it agrees however a deal is typed" (deal: Deal, room: Room?, padding: Padding, next: Deal)
    with test_tabs {
  set_time_limit(5m)
  typing = Typing { padding, are_lines_new: each(false, true), is_reversed: each(false, true) }
  steps: List<Step> = [
    :send(:week), :revise(Deal { ..deal, typing }), :relist_seats(:padded), :revise(next),
    :send(:week), :win(:first), :reopen, :restore_first,
  ]

  play(() => {
    (desk, id, model) = haggle(deal, room, steps)
    compare_offers(desk, id, model)
  })
}

// Few random steps would leave several offers standing, so each spell sends one and waits.
data Spell {
  last_day: Span?,
  deal: Deal,
  sent: Span,
  wait: Span,
  again: Span,
  pick: Pick,
  stays_won: Span,
}

fn Spell.steps(self) -> List<Step> {
  [
    :grant(:generous, @last_day), :revise(@deal), :send(@sent), :wait(@wait), :send(@again),
    :win(@pick), :wait(@stays_won), :reopen, :reopen_anyway,
  ]
}

test "it agrees as offers and limits run out, and so does Mark won" (
  first: Deal,
  spells: [Spell; 3],
  last: Step,
) with test_tabs {
  set_time_limit(5m)
  play(() => {
    (desk, id, model) = haggle(first, none, spells.flat_map(it => it.steps()) + [last])
    compare_offers(desk, id, model)
  })
}

// Once a step has been taken, anything that was decided on an earlier screen must be refused.
test "a quote never again looks as it did before a decision" (steps: [Step; 40]) {
  set_time_limit(5m)
  play(() => {
    var desk = open_desk()
    id = desk.begin(desk.deal())
    var spent_progress = List<Progress>(), spent_reviews = List<Review>()
    for step in steps {
      before = desk.read(id)
      perform(edit desk, id, step) catch refusal {
        expect refusal.kind is :invalid
        continue
      }

      if step is :grant(_, _) | :decline { spent_reviews.push(before.review) }
      if step is :restore_first | :send(_) | :win(_) | :lose | :reopen | :reopen_anyway {
        spent_progress.push(before.progress)
      }

      after = desk.read(id)
      expect not spent_progress.has(after.progress) and not spent_reviews.has(after.review)
    }
  })
}
