// A revision's effective discount, drawn against the quote's limits.
import locale
import time { Date }
import ../../share/limits { Limits, judge, reasons }
import ../../share/listing { PriceChange }
import ../../share/money { dollars, percent }
import ../../share/pricing { Figures }
import ../../share/revision { ShownRevision, shown_revision }
import ../../share/status { Stage, status_of }
import ../../src/quotes { QuoteDetails }
import ./status_badge { StatusBadge }

pub view Standing(
  figures: Figures,
  limits: Limits?,
  behind: List<PriceChange>,
  stage: Stage = :draft,
  valid_until: Date? = none,
  is_overdue: Bool = false,
) {
  live held_back: List<PriceChange> = if needs_sending(stage, is_overdue) { behind } else { [] }
  live verdict = judge(figures, limits, not @held_back.is_empty())

  <div class="stack standing">
    <div>
      <div class="row spread">
        <span class="muted">"Effective discount"</span>
        <StatusBadge status={status_of(stage, @verdict, is_overdue: is_overdue)}/>
      </div>
      <p class="headline">{percent(figures.discount())}</p>
      <p class="paying">
        <strong>{dollars(figures.total)}</strong>" of {dollars(figures.full_price)}"
      </p>
      if valid_until is some(day) { <p class="deadline">{deadline_text(day, is_overdue)}</p> }
    </div>
    if limits is some(granted) { <Gauges figures={figures} limits={granted}/> }
    if stage is :draft | :sent {
      <div class="reasons {status_of(:draft, @verdict).tone}" role="status">
        for i, reason in reasons(figures, limits, @held_back) key i { <p>{reason}</p> }
      </div>
    }
  </div>
}

pub fn shown_in(quote: QuoteDetails) -> ShownRevision {
  shown_revision(quote.won_earlier, quote.revision, quote.offer)
}

pub fn stage_of_revision(quote: QuoteDetails, number: Int, was_sent: Bool) -> Stage {
  if quote.stage is :won and number == shown_in(quote).number { return :won }

  if was_sent { :sent } else { :draft }
}

// The price list has no say over what has been sent, until that has expired.
pub fn needs_sending(stage: Stage, is_overdue: Bool) -> Bool {
  stage is :draft or (stage is :sent and is_overdue)
}

pub fn deadline_text(day: Date, is_overdue: Bool) -> Text {
  "{if is_overdue { "Was valid" } else { "Valid" }} until {locale.date(day)}"
}

view Gauges(figures: Figures, limits: Limits) {
  <Gauge
    label="Discount ceiling"
    limit_text={percent(limits.ceiling)}
    value={F64(figures.discount())}
    limit={F64(limits.ceiling)}
    is_crossed={figures.discount() > limits.ceiling}
  />
  <Gauge
    label="Minimum total"
    limit_text={dollars(limits.minimum)}
    value={F64(figures.total)}
    limit={F64(limits.minimum)}
    is_crossed={figures.total < limits.minimum}
  />
}

view Gauge(label: Str, limit_text: Str, value: F64, limit: F64, is_crossed: Bool) {
  <div class="gauge">
    <div class="row spread"><p>{label}</p><p><strong>{limit_text}</strong></p></div>
    <Bar value={value} limit={limit} largest={max(value, limit)} is_crossed={is_crossed}/>
  </div>
}

// A bar for a value, with a tick at its limit. `largest` would be 80% of the way along.
pub view Bar(value: F64, limit: F64?, largest: F64, is_crossed: Bool) {
  live scale = 80.0 / max(largest, 0.01)

  <svg class="bar" class.crossed={is_crossed} aria-hidden="true">
    <rect class="track" y="4" width="100%" height="8" rx="4"/>
    <rect class="fill" y="4" width="{(value * @scale).to_fixed(1)}%" height="8" rx="4"/>
    if limit is some(at) {
      <rect class="tick" x="{(at * @scale).to_fixed(1)}%" width="2" height="16" rx="1"/>
    }
  </svg>
}
