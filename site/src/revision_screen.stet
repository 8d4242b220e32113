// One revision, what it changed, and the way to go back to it.
import calls
import router
import unicode
import extra/diff_view
import extra/prose_diff { Paragraph, Span }
import ../../share/money { dollars, percent }
import ../../share/offer { Line, Offer }
import ../../src/drafting { RestorePlan }
import ../../src/history
import ../../src/quotes
import ./form_parts { FormButtons, FormDialog }
import ./layout { Shell }
import ./offer_view { LinesTable, Sums, concessions_text }
import ./standing
import ./standing_view { StandingView }

view RevisionScreen(id: Text, number: Int) at "/quotes/{id}/revisions/{number}" in Shell {
  live quote = await Server.quotes.one(id)
  live shown = await Server.history.comparison(id, number)
  live decision = calls.deciding_on(@quote.progress)
  live can_restore =
    @quote.may_work and @quote.stage is :draft | :sent and not @shown.offer.is_same_as(@quote.offer)
  var warning: RestorePlan? = none

  fn warn_or_restore() {
    @warning = await Server.drafting.restore_warning(id, number)
    if @warning is none { await restore(none) }
  }

  // The warning is closed first, so that if it's refused as out of date, the next press gets a new
  // one.
  fn restore(told: RestorePlan?) {
    @warning = none
    await Server.drafting.restore(@decision.seen, number, told)
    router.push("/quotes/{id}")
  }

  <title>"{@shown.offer.customer}, revision {number}"</title>
  <header>
    <hgroup>
      <h1>"Revision {number} of {@quote.revision}"</h1>
      <p><a href="/quotes/{id}">"Back to {@quote.offer.customer}"</a></p>
    </hgroup>
    <div class="row">
      if @shown.was_sent {
        <a class="button ghost" href="/quotes/{id}/copies/{number}">"Customer's copy"</a>
      }
      if @can_restore {
        <button class="primary" on.click={await warn_or_restore()}>"Restore as the latest"</button>
      }
    </div>
  </header>
  <div class="workspace">
    <aside class="card">
      <StandingView standing={standing.of_comparison(@quote, number, @shown)}/>
    </aside>
    <div class="stack">
      <LinesTable deal={@shown.offer}/>
      <Sums deal={@shown.offer}/>
      if @shown.previous is some(previous) {
        <h2>"What changed since revision {number - 1}"</h2>
        <diff_view.Prose
          class="changes"
          before={described(previous)}
          after={described(@shown.offer, earlier: previous.lines)}
          whole_text={true}
        />
      }
    </div>
  </div>
  if @warning is some(warning) {
    <RestoreWarning
      number={number}
      warning={warning}
      on.accept={await restore(warning)}
      on.close={@warning = none}
    />
  }
}

view RestoreWarning(number: Int, warning: RestorePlan, on.accept, on.close) {
  <FormDialog title="Restore revision {number} at other prices?" on.close={on.close()}>
    <form on.submit={await on.accept()}>
      // With the focus on a button, a second Enter would go ahead before this had been read.
      <div class="alert warning prices" tabindex="-1" autofocus>
        for change in warning.repriced {
          <p>
            "{change.quoted.name} would be {change.current.rate()}, and not {change.quoted.rate()}."
          </p>
        }
      </div>
      <StandingView standing={standing.of_draft(warning.offer, warning.limits, warning.behind)}/>
      <FormButtons submit="Restore at these prices" on.cancel={on.close()}/>
    </form>
  </FormDialog>
}

fn described(deal: Offer, earlier: [Line] = []) -> List<Paragraph> {
  customer = unicode.trim(deal.customer)
  var sentences: List<Text> = ["For {customer}, over {deal.term.with_noun("month", "months")}"]
  for line in deal.lines {
    remark = if replaces_lookalike(line, deal.lines, earlier) { " (another product)" } else { "" }
    sentences.push("{line_text(line)}{remark}")
  }

  sentences.push("Overall discount: {percent(deal.discount)}")
  sentences.push("Credit: {dollars(deal.credit)}")
  sentences.map(text => Paragraph { spans: [Span { text }] })
}

fn line_text(line: Line) -> Text {
  bought = "{line.quantity.with_commas()} at {line.listing.rate()}"
  "{unicode.trim(line.listing.name)}: {bought}; {concessions_text(line) else "full price"}"
}

// A product's name can be reused, so a new line may read just like one for another product.
fn replaces_lookalike(line: Line, lines: [Line], earlier: [Line]) -> Bool {
  (terms, text) = (line.terms(), line_text(line))
  lines.count(it => it.terms() == terms) > earlier.count(it => it.terms() == terms)
    and earlier.any(it => it.product_id != line.product_id and line_text(it) == text)
}
