// What a salesperson can do next with their quote.
import calls
import locale
import router
import time { Date }
import widgets/dialog
import ../../share/deadlines { won_offer_expired }
import ../../share/money { dollars }
import ../../share/names { is_same_name }
import ../../src/history { PastRevision }
import ../../src/outcomes
import ../../src/quotes { QuoteDetails }
import ./form_parts { Field, FormButtons, FormDialog }
import ./standing

pub view QuoteActions(quote: QuoteDetails, revisions: List<PastRevision>) {
  live decision = calls.deciding_on(quote.progress)
  live latest = standing.of_latest(quote)
  live can_send = @latest.as_draft().is_ready() and not quote.window.is_empty()
  live offers = revisions.filter(it => still_stands(it, quote))
  var is_sending = false
  var is_choosing = false

  fn win_or_choose() {
    if @offers.all(it => it.number == quote.revision) {
      await Server.outcomes.win(@decision.seen, quote.revision)
    } else {
      @is_choosing = true
    }
  }

  fn reopen_or_warn() {
    await Server.outcomes.reopen(@decision.seen, false) catch refusal {
      if refusal.code != won_offer_expired { fail refusal }
      goes_ahead = await dialog.confirm(
        "Reopen this quote?",
        detail: refusal.message,
        accept: "Reopen anyway",
        is_destructive: true,
      )

      if goes_ahead { await Server.outcomes.reopen(@decision.seen, true) }
    }
  }

  if quote.stage is :won | :lost {
    <button on.click={await reopen_or_warn()}>"Reopen"</button>
  } else {
    <button class="ghost" on.click={await Server.outcomes.lose(@decision.seen)}>"Mark lost"</button>
    <a class="button" href="/quotes/{quote.id}/revise">"Revise"</a>
  }
  if quote.stage is :sent and @can_send {
    <button class.primary={@latest.is_overdue} on.click={@is_sending = true}>"Send again"</button>
  }
  if quote.stage is :draft | :sent and not @offers.is_empty() {
    <button
      class.primary={quote.stage is :sent and not @latest.is_overdue}
      on.click={await win_or_choose()}
    >
      "Mark won"
    </button>
  }
  if quote.stage is :draft and @can_send {
    <button class="primary" on.click={@is_sending = true}>"Mark sent and get copy"</button>
  }
  if @is_sending {
    <SendDialog
      quote={quote}
      on.send={
        await Server.outcomes.send(@decision.seen, value)
        router.push("/quotes/{quote.id}/copies/{quote.revision}")
      }
      on.close={@is_sending = false}
    />
  }
  if @is_choosing {
    <WinDialog
      offers={@offers}
      on.win={
        await Server.outcomes.win(@decision.seen, value)
        @is_choosing = false
      }
      on.close={@is_choosing = false}
    />
  }
}

// One that was sent with no deadline only stands while it's the latest.
fn still_stands(revision: PastRevision, quote: QuoteDetails) -> Bool {
  if not revision.was_sent or not is_same_name(revision.customer, quote.offer.customer) {
    return false
  }

  day = revision.valid_until else return revision.number == quote.revision
  quote.today <= day
}

view WinDialog(offers: List<PastRevision>, on.win: Int, on.close) {
  fn win(number: Int) { await on.win(number) }

  <FormDialog title="Which offer did the customer accept?" on.close={on.close()}>
    <form on.submit={await win(form)}>
      for offer in offers {
        <label class="offer">
          <input type="radio" name="number" value="{offer.number}" required/>
          <span>
            "Revision {offer.number}, " <strong>{dollars(offer.figures.total)}</strong>
            <small class="under">
              if offer.valid_until is some(day) {
                "Valid until {locale.date(day)}"
              } else {
                "No deadline"
              }
            </small>
          </span>
        </label>
      }
      <FormButtons submit="Mark this one won" on.cancel={on.close()}/>
    </form>
  </FormDialog>
}

// Says why there's no "Send again".
pub view SendAgainHint(quote: QuoteDetails) {
  live would_be_ready = standing.of_latest(quote).as_draft().is_ready()
  live is_held_by_limits = quote.window.is_empty() and quote.window.is_cut_short

  if quote.stage is :sent and (not @would_be_ready or @is_held_by_limits) {
    <p class="under">"It can't be sent again with a later day until a manager signs for that."</p>
  }
}

view SendDialog(quote: QuoteDetails, on.send: Date, on.close) {
  fn send(valid_until: Date) { await on.send(valid_until) }

  <FormDialog
    title="Send revision {quote.revision}{if quote.stage is :sent { " again" } else { "" }}"
    on.close={on.close()}
  >
    // allow(unchecked-edit): the day is only a suggestion, and the call takes a Seen.
    <form on.submit={await send(form)}>
      <p class="muted">
        "The customer can accept it through this day, whatever happens to its limits or prices."
      </p>
      <Field
        label="Valid until"
        name="valid_until"
        type="date"
        value="{quote.window.suggestion(quote.today)}"
        required
      />
      <p class="under">
        "It can be valid until {locale.date(quote.window.last)} at the latest"
        if quote.window.is_cut_short { ", when its limits end." } else { "." }
      </p>
      <FormButtons submit="Mark sent" on.cancel={on.close()}/>
    </form>
  </FormDialog>
}
