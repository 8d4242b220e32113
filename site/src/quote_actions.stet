// What a salesperson can do next with their quote.
import calls
import locale
import router
import time { Date }
import ../../share/limits { judge }
import ../../share/pricing { figures_of }
import ../../src/outcomes
import ../../src/quotes { QuoteDetails }
import ./form_parts { Field, FormButtons, FormDialog }

pub view QuoteActions(quote: QuoteDetails) {
  live decision = calls.deciding_on(quote.progress)
  live is_ready =
    judge(figures_of(quote.offer), quote.limits, not quote.behind.is_empty()) is :ready
  var is_sending = false

  if quote.stage is :won | :lost {
    <button on.click={await Server.outcomes.reopen(@decision.seen)}>"Reopen"</button>
  } else {
    <button class="ghost" on.click={await Server.outcomes.lose(@decision.seen)}>"Mark lost"</button>
    <a class="button" href="/quotes/{quote.id}/revise">"Revise"</a>
  }
  if quote.stage is :sent {
    <button class="primary" on.click={await Server.outcomes.win(@decision.seen)}>"Mark won"</button>
  }
  if quote.stage is :draft and @is_ready {
    <button class="primary" on.click={@is_sending = true}>"Mark sent and get copy"</button>
  }
  if @is_sending {
    <SendDialog
      quote={quote}
      on.send={
        await Server.outcomes.send(@decision.seen, value)
        router.push("/quotes/{quote.id}/copies/{quote.revision}")
      }
      on.close={@is_sending = false}
    />
  }
}

view SendDialog(quote: QuoteDetails, on.send: Date, on.close) {
  fn send(valid_until: Date) { await on.send(valid_until) }

  <FormDialog title="Send revision {quote.revision}" on.close={on.close()}>
    // allow(unchecked-edit): the day is only a suggestion, and the call takes a Seen.
    <form on.submit={await send(form)}>
      <p class="muted">
        "The customer can accept it through this day, whatever happens to its limits or prices."
      </p>
      <Field
        label="Valid until"
        name="valid_until"
        type="date"
        value="{quote.window.suggestion(quote.today)}"
        required
      />
      <p class="under">
        "It can be valid until {locale.date(quote.window.last)} at the latest"
        if quote.window.is_cut_short { ", when its limits end." } else { "." }
      </p>
      <FormButtons submit="Mark sent" on.cancel={on.close()}/>
    </form>
  </FormDialog>
}
