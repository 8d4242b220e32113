// One quote: its latest revision, where that stands, and how it got there.
import ../../share/days { has_passed }
import ../../share/listing { PriceChange }
import ../../share/offer { Offer }
import ../../share/pricing { figures_of }
import ../../src/history
import ../../src/quotes
import ./layout { Shell }
import ./limits_panel { LimitsPanel }
import ./offer_view { LinesTable, Sums }
import ./past_view { PastView }
import ./quote_actions { QuoteActions, SendAgainHint }
import ./standing { Standing, needs_sending, shown_in }

view QuoteScreen(id: Text) at "/quotes/{id}" in Shell {
  live quote = await Server.quotes.one(id)
  live past = await Server.history.past(id)
  live number = shown_in(@quote).number
  live deal: Offer = shown_in(@quote).offer
  live valid_until = @past.revisions.first_where(it => it.number == @number)?.valid_until
  live is_overdue = has_passed(@valid_until, @quote.today)

  // A quote that needs limits names its old prices beside the verdict.
  live already_named: List<PriceChange> = if needs_sending(@quote.stage, @is_overdue)
      and @quote.limits is none {
    @quote.behind
  } else {
    []
  }

  <title>{@quote.offer.customer}</title>
  <header>
    <hgroup>
      <h1>{@quote.offer.customer}</h1>
      <p>"{@quote.reference} · revision {@number} · {@quote.salesperson}"</p>
    </hgroup>
    <div class="row actions">
      if @quote.stage is :sent | :won {
        <a class="button ghost" href="/quotes/{id}/copies/{@number}">"Customer's copy"</a>
      }
      if @quote.may_work {
        <QuoteActions quote={@quote} revisions={@past.revisions}/>
      }
    </div>
  </header>
  <div class="workspace">
    <aside class="stack">
      <div class="card stack">
        <Standing
          figures={figures_of(@deal)}
          limits={@quote.limits}
          behind={@quote.behind}
          stage={@quote.stage}
          valid_until={@valid_until}
          is_overdue={@is_overdue}
        />
        if @quote.may_work { <SendAgainHint quote={@quote}/> }
        <LimitsPanel quote={@quote} reply={@past.reply}/>
      </div>
    </aside>
    <div class="stack">
      <LinesTable deal={@deal}/>
      <Sums deal={@deal}/>
      for change in @quote.price_changes if not @already_named.has(change) {
        <PriceNotice change={change}/>
      }
      <PastView quote={@quote} past={@past}/>
    </div>
  </div>
}

view PriceNotice(change: PriceChange) {
  live listed = change.current.rate()
  live quoted = change.quoted.rate()

  <p class="alert">
    "{change.quoted.name} now lists at {@listed}. This quote keeps its price of {@quoted}."
  </p>
}
