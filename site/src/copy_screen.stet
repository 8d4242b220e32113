// A sent revision, laid out for the customer. Printing leaves out everything around it.
import locale
import ../../share/days { day_at }
import ../../src/history
import ./layout { Shell }
import ./offer_view { LinesTable, Sums }

view CopyScreen(id: Text, number: Int) at "/quotes/{id}/copies/{number}" in Shell {
  live sent = await Server.history.customer_copy(id, number)

  <title>"Quote {@sent.reference} for {@sent.offer.customer}"</title>
  <div class="row spread toolbar">
    <a href="/quotes/{id}">"Back to the quote"</a>
    <button class="primary" on.click={Window.print()}>"Print or save as PDF"</button>
  </div>
  <article class="card stack light paper">
    <div class="row spread">
      <hgroup><p>"Quote for"</p><h1>{@sent.offer.customer}</h1></hgroup>
      <div class="facts">
        <p><strong>"{@sent.reference}, revision {number}"</strong></p>
        <p>{locale.date(day_at(@sent.sent_at))}</p>
        if @sent.valid_until is some(day) {
          <p class="deadline"><strong>"Valid until {locale.date(day)}"</strong></p>
        }
        <p>"Prepared by {@sent.salesperson}"</p>
      </div>
    </div>
    <LinesTable deal={@sent.offer}/>
    <Sums deal={@sent.offer}/>
    <p class="under">
      "Amounts are in US dollars, before tax. Any free months are part of the term."
    </p>
  </article>
}
