// One quote: the revision that it shows, where that stands, and how it got there.
import ../../share/listing { PriceChange }
import ../../share/offer { Offer }
import ../../src/history
import ../../src/quotes
import ./layout { Shell }
import ./limits_panel { LimitsPanel }
import ./offer_view { LinesTable, Sums }
import ./past_view { PastView }
import ./quote_actions { QuoteActions, SendAgainHint }
import ./standing { shown_in }
import ./standing_view { StandingView }

view QuoteScreen(id: Text) at "/quotes/{id}" in Shell {
  live quote = await Server.quotes.one(id)
  live past = await Server.history.past(id)
  live number = shown_in(@quote).number
  live deal: Offer = shown_in(@quote).offer
  live shown = standing.of_shown(@quote, @past.revisions)
  live blamed = @shown.blamed_prices()

  <title>{@quote.offer.customer}</title>
  <header>
    <hgroup>
      <h1>{@quote.offer.customer}</h1>
      <p>"{@quote.reference} · revision {@number} · {@quote.salesperson}"</p>
    </hgroup>
    <div class="row actions">
      if @quote.stage is :sent | :won {
        <a class="button ghost" href="/quotes/{id}/copies/{@number}">"Customer's copy"</a>
      }
      if @quote.may_work {
        <QuoteActions quote={@quote} revisions={@past.revisions}/>
      }
    </div>
  </header>
  <div class="workspace">
    <aside class="stack">
      <div class="card stack">
        <StandingView standing={@shown}/>
        if @quote.may_work { <SendAgainHint quote={@quote}/> }
        <LimitsPanel quote={@quote} reply={@past.reply}/>
      </div>
    </aside>
    <div class="stack">
      <LinesTable deal={@deal}/>
      <Sums deal={@deal}/>
      // A price that's named beside the verdict isn't named again.
      for change in @quote.price_changes if not @blamed.has(change) {
        <PriceNotice change={change}/>
      }
      <PastView quote={@quote} past={@past}/>
    </div>
  </div>
}

view PriceNotice(change: PriceChange) {
  live listed = change.current.rate()
  live quoted = change.quoted.rate()

  <p class="alert">
    "{change.quoted.name} now lists at {@listed}. This quote keeps its price of {@quoted}."
  </p>
}
