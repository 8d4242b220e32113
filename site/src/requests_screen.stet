// The requests that are waiting for a manager.
import avatar { Avatar }
import icons { Icon }
import widgets/relative_time { RelativeTime }
import ../../share/money { dollars, percent }
import ../../src/requests { Waiting }
import ./layout { Shell }
import ./status_badge { StatusBadge }

view RequestsScreen() at "/requests" in Shell {
  live queue = await Server.requests.list()

  <title>"Requests"</title>
  <hgroup>
    <h1>"Requests"</h1>
    <p>"These quotes need bargaining room. The one that has waited longest is first."</p>
  </hgroup>
  if @queue.is_empty() {
    <div class="empty"><Icon name={icons.circle_check}/><p>"Nobody is waiting for you."</p></div>
  }
  <div class="queue">
    for waiting in @queue key waiting.summary.id { <RequestCard waiting={waiting}/> }
  </div>
}

view RequestCard(waiting: Waiting) {
  live quote = waiting.summary
  live asked = waiting.request

  <article class="card stack">
    <div class="row spread"><h2>{@quote.customer}</h2><StatusBadge status={@quote.status}/></div>
    <dl>
      <div><dt>"Discount now"</dt><dd>{percent(@quote.discount)}</dd></div>
      <div><dt>"Ceiling asked for"</dt><dd>{percent(@asked.limits.ceiling)}</dd></div>
      <div><dt>"Total now"</dt><dd>{dollars(@quote.total)}</dd></div>
      <div><dt>"Minimum asked for"</dt><dd>{dollars(@asked.limits.minimum)}</dd></div>
    </dl>
    if not @asked.note.is_blank() { <p class="note">{@asked.note}</p> }
    <div class="row asker">
      <Avatar name={@quote.salesperson}/>
      <div>
        {@quote.salesperson}
        <div class="under"><RelativeTime at={@asked.at} is_past={true}/></div>
      </div>
      <a class="button end" href="/quotes/{@quote.id}" aria-label="Review {@quote.customer}">
        "Review"
      </a>
    </div>
  </article>
}
