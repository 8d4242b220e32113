// What a salesperson can do next with their quote.
import calls
import router
import ../../share/limits { judge }
import ../../share/pricing { figures_of }
import ../../src/outcomes
import ../../src/quotes { QuoteDetails }

pub view QuoteActions(quote: QuoteDetails) {
  live decision = calls.deciding_on(quote.progress)
  live is_ready =
    judge(figures_of(quote.offer), quote.limits, not quote.behind.is_empty()) is :ready

  if quote.stage is :won | :lost {
    <button on.click={await Server.outcomes.reopen(@decision.seen)}>"Reopen"</button>
  } else {
    <button class="ghost" on.click={await Server.outcomes.lose(@decision.seen)}>"Mark lost"</button>
    <a class="button" href="/quotes/{quote.id}/revise">"Revise"</a>
  }
  if quote.stage is :sent {
    <button class="primary" on.click={await Server.outcomes.win(@decision.seen)}>"Mark won"</button>
  }
  if quote.stage is :draft and @is_ready {
    <button
      class="primary"
      on.click={
        await Server.outcomes.send(@decision.seen)
        router.push("/quotes/{quote.id}/copies/{quote.revision}")
      }
    >
      "Mark sent and get copy"
    </button>
  }
}
