// A revision's effective discount, drawn against the quote's limits.
import locale
import time { Date }
import ../../share/limits { Limits }
import ../../share/money { dollars, percent }
import ../../share/pricing { Figures }
import ../../share/status { status_of }
import ./standing { Standing }
import ./status_badge { StatusBadge }

pub view StandingView(standing: Standing) {
  live figures = standing.figures

  <div class="stack standing">
    <div>
      <div class="row spread">
        <span class="muted">"Effective discount"</span>
        <StatusBadge status={standing.status()}/>
      </div>
      <p class="headline">{percent(@figures.discount())}</p>
      <p class="paying">
        <strong>{dollars(@figures.total)}</strong>" of {dollars(@figures.full_price)}"
      </p>
      if standing.valid_until is some(day) {
        <p class="deadline">{deadline_text(day, standing.is_overdue)}</p>
      }
    </div>
    if standing.limits is some(granted) { <Gauges figures={@figures} limits={granted}/> }
    if standing.stage is :draft | :sent {
      <div class="reasons {status_of(:draft, standing.verdict()).tone}" role="status">
        for i, reason in standing.reasons() key i { <p>{reason}</p> }
      </div>
    }
  </div>
}

pub fn deadline_text(day: Date, is_overdue: Bool) -> Text {
  "{if is_overdue { "Was valid" } else { "Valid" }} until {locale.date(day)}"
}

view Gauges(figures: Figures, limits: Limits) {
  <Gauge
    label="Discount ceiling"
    limit_text={percent(limits.ceiling)}
    value={F64(figures.discount())}
    limit={F64(limits.ceiling)}
    is_crossed={figures.discount() > limits.ceiling}
  />
  <Gauge
    label="Minimum total"
    limit_text={dollars(limits.minimum)}
    value={F64(figures.total)}
    limit={F64(limits.minimum)}
    is_crossed={figures.total < limits.minimum}
  />
}

view Gauge(label: Str, limit_text: Str, value: F64, limit: F64, is_crossed: Bool) {
  <div class="gauge">
    <div class="row spread"><p>{label}</p><p><strong>{limit_text}</strong></p></div>
    <Bar value={value} limit={limit} largest={max(value, limit)} is_crossed={is_crossed}/>
  </div>
}

// A bar for a value, with a tick at its limit. `largest` would be 80% of the way along.
pub view Bar(value: F64, limit: F64?, largest: F64, is_crossed: Bool) {
  live scale = 80.0 / max(largest, 0.01)

  <svg class="bar" class.crossed={is_crossed} aria-hidden="true">
    <rect class="track" y="4" width="100%" height="8" rx="4"/>
    <rect class="fill" y="4" width="{(value * @scale).to_fixed(1)}%" height="8" rx="4"/>
    if limit is some(at) {
      <rect class="tick" x="{(at * @scale).to_fixed(1)}%" width="2" height="16" rx="1"/>
    }
  </svg>
}
