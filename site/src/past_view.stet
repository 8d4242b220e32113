// A quote's revisions, and everything else that has happened to it.
import avatar { Avatar }
import widgets/relative_time { RelativeTime }
import widgets/tabs
import ../../share/money { dollars, percent }
import ../../src/history { Activity, Past, PastRevision }
import ../../src/quotes { QuoteDetails }
import ./standing
import ./standing_view { Bar, deadline_text }
import ./status_badge { StatusBadge }

table Tab   | label: Str {
  revisions | "Revisions"
  activity  | "Activity"
}

pub view PastView(quote: QuoteDetails, past: Past) {
  var shown = Tab.revisions

  // The bars share a scale, so that they show how the haggling has gone.
  live largest = max(
    past.revisions.map(it => F64(it.figures.discount())).max() else 0.0,
    F64(quote.limits?.ceiling else 0),
  )

  <div class="past">
    <tabs.Tabs
      id="past"
      aria-label="History"
      items={Tab.all}
      selected={@shown}
      on.select={@shown = value}
    >
      view label(tab) { {tab.label} }
    </tabs.Tabs>
    <tabs.Panel id="past">
      <ul class="list">
        if @shown is :revisions {
          for revision in past.revisions {
            <RevisionRow quote={quote} revision={revision} largest={@largest}/>
          }
        } else {
          for activity in past.activity { <ActivityRow activity={activity}/> }
        }
      </ul>
    </tabs.Panel>
  </div>
}

view RevisionRow(quote: QuoteDetails, revision: PastRevision, largest: F64) {
  live row = standing.of_row(quote, revision)

  <li class="revision">
    <div>
      <p>
        <a href="/quotes/{quote.id}/revisions/{revision.number}">"Revision {revision.number}"</a>
      </p>
      if not revision.note.is_blank() { <p class="under">{revision.note}</p> }
    </div>
    <div>
      <div class="row spread">
        <p><strong>{percent(revision.figures.discount())}</strong></p>
        <p>{dollars(revision.figures.total)}</p>
      </div>
      <Bar
        value={F64(revision.figures.discount())}
        limit={quote.limits.map(it => F64(it.ceiling))}
        largest={largest}
        is_crossed={@row.verdict() is :over_ceiling | :past_both}
      />
    </div>
    <div class="verdict">
      <StatusBadge status={@row.status()}/>
      if revision.valid_until is some(day) {
        <p class="under">{deadline_text(day, @row.is_overdue)}</p>
      }
    </div>
  </li>
}

view ActivityRow(activity: Activity) {
  <li class="activity">
    <Avatar name={activity.author}/>
    <div>
      <p><strong>{activity.author}</strong>" {activity.deed}."</p>
      if not activity.note.is_blank() { <p class="note">{activity.note}</p> }
    </div>
    <RelativeTime class="under" at={activity.at} is_past={true}/>
  </li>
}
