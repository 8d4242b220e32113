// Who signed a quote's limits, and the ways to ask for, grant or decline new ones.
import calls
import editing { Draft }
import locale
import time { Date }
import ../../share/days { day_at, has_passed }
import ../../share/limits { Limits }
import ../../share/listing { PriceChange }
import ../../share/pricing { figures_of }
import ../../src/approvals { Note }
import ../../src/history { Activity }
import ../../src/quotes { QuoteDetails }
import ./form_parts { Field, FormButtons, FormDialog, NoteField }
import ./standing
import ./status_badge { StatusBadge }

type Step = asking | granting | declining

pub view LimitsPanel(quote: QuoteDetails, reply: Activity?) {
  live decision = calls.deciding_on(quote.review)
  var step: Step? = none

  if quote.signature is some(signed) {
    <p class="under signature">
      "Limits signed by {signed.manager} on {locale.date(day_at(signed.at))}."
      if signed.last_day is some(day) {
        if quote.limits is none {
          " " <strong>"They ended on {locale.date(day)}."</strong>
        } else {
          " Their last day is {locale.date(day)}."
        }
      }
    </p>
  }
  if quote.request is some(request) {
    <div class="request">
      <p><strong>"Waiting for a manager"</strong></p>
      <p>"{quote.salesperson} asked for {request.limits.summary()}."</p>
      if not request.note.is_blank() { <p class="note">{request.note}</p> }
    </div>
  } else if reply is some(latest) {
    <div class="request">
      <p><strong>{latest.author}</strong>" {latest.deed}."</p>
      if not latest.note.is_blank() { <p class="note">{latest.note}</p> }
    </div>
  }
  if quote.stage is :draft | :sent { <StepButtons quote={quote} on.choose={@step = value}/> }

  match @step {
    some(:asking) => <LimitsDialog
      title="Ask for limits"
      submit="Ask"
      quote={quote}
      initial={Terms { limits: suggested_limits(quote) }}
      on.save={await Server.approvals.ask(quote.id, value.terms.limits, value.note)}
      on.close={@step = none}
    />
    some(:granting) => <LimitsDialog
      title="Limits for {quote.offer.customer}"
      submit="Sign and grant"
      quote={quote}
      initial={Terms { limits: limits_to_sign(quote), last_day: quote.signature?.last_day }}
      is_signing={true}
      on.save={
        await Server.approvals.grant(
          @decision.seen, value.terms.limits, value.terms.last_day, value.note,
        )
      }
      on.close={@step = none}
    />
    some(:declining) => <DeclineDialog
      on.save={await Server.approvals.decline(@decision.seen, value)}
      on.close={@step = none}
    />
    none => {}
  }
}

view StepButtons(quote: QuoteDetails, on.choose: Step) {
  live is_waiting = quote.request is not none
  live should_ask = not @is_waiting and not standing.of_latest(quote).is_ready()

  <div class="row">
    if quote.may_work {
      <button class.primary={@should_ask} on.click={on.choose(:asking)}>
        {asking_label(@is_waiting, quote.limits is not none)}
      </button>
    }
    if quote.may_set_limits {
      <button class="primary" on.click={on.choose(:granting)}>
        if @is_waiting or quote.signature is none { "Grant limits" } else { "Change limits" }
      </button>
      if @is_waiting {
        <button on.click={on.choose(:declining)}>"Decline"</button>
      }
    }
  </div>
}

table asking_label(is_waiting: Bool, has_limits: Bool) -> Str {
  true  | _     => "Change the request"
  false | true  => "Ask for more room"
  false | false => "Ask a manager"
}

// Only a manager's form has the last day.
data Terms { limits: Limits, last_day: Date? = none }

data Answer { terms: Terms, note: Note }

view LimitsDialog(
  title: Str,
  submit: Str,
  quote: QuoteDetails,
  initial: Terms,
  is_signing: Bool = false,
  on.save: Answer,
  on.close,
) {
  var draft = Draft<Terms>.blank().preset((edit new) => new.set(initial))

  fn save(typed: Terms, note: Note) {
    await on.save(Answer { terms: typed, note })
    await on.close()
  }

  <FormDialog title={title} on.close={on.close()}>
    <form edits={edit @draft} key={quote.id} on.submit={await save(form)}>
      <p class="muted">"Any revision within both limits can be sent with no new signature."</p>
      if is_signing and not quote.behind.is_empty() { <OldPrices behind={quote.behind}/> }
      <div class="field-pair">
        <Field
          label="Discount ceiling (%)"
          value={edit @draft.limits.ceiling}
          inputmode="decimal"
          required
        />
        <Field
          label="Minimum total ($)"
          value={edit @draft.limits.minimum}
          inputmode="decimal"
          required
        />
      </div>
      if is_signing {
        <Field label="Last day (optional)" type="date" value={edit @draft.last_day}/>
      }
      if @draft.value() is some(typed) {
        if has_passed(typed.last_day, quote.today) {
          <p class="alert warning">"That last day has passed, so these limits can't be signed."</p>
        } else {
          <Outlook quote={quote} limits={typed.limits}/>
        }
      }
      <NoteField label="Note"/>
      <FormButtons submit={submit} on.cancel={on.close()}/>
    </form>
  </FormDialog>
}

// Unless someone has asked for more, a manager begins with the limits that the quote has.
fn limits_to_sign(quote: QuoteDetails) -> Limits {
  quote.request?.limits else quote.signature?.limits else suggested_limits(quote)
}

// That's what was asked for, or else the least change that lets the latest revision go out.
fn suggested_limits(quote: QuoteDetails) -> Limits {
  if quote.request is some(request) { return request.limits }
  figures = figures_of(quote.offer)
  needed = Limits { ceiling: figures.discount(), minimum: figures.total }
  granted = quote.signature?.limits else return needed
  Limits {
    ceiling: max(granted.ceiling, needed.ceiling),
    minimum: min(granted.minimum, needed.minimum),
  }
}

view OldPrices(behind: List<PriceChange>) {
  <div class="alert warning prices">
    <p>
      <strong>
        "Signing also lets these old prices go out, and they don't count as a discount."
      </strong>
    </p>
    for change in behind { <p>{change.against_the_list()}</p> }
  </div>
}

view Outlook(quote: QuoteDetails, limits: Limits) {
  live outlook = standing.of_draft(quote.offer, limits, quote.behind)

  <div class="request outlook" role="status">
    <div class="row spread">
      <p><strong>"Revision {quote.revision} under these limits"</strong></p>
      <StatusBadge status={@outlook.status()}/>
    </div>
    for reason in @outlook.reasons() { <p>{reason}</p> }
  </div>
}

view DeclineDialog(on.save: Note, on.close) {
  fn save(note: Note) {
    await on.save(note)
    await on.close()
  }

  <FormDialog title="Decline this request?" on.close={on.close()}>
    <form on.submit={await save(form)}>
      <p class="muted">"The quote keeps any limits that it already has."</p>
      <NoteField label="Note"/>
      <FormButtons submit="Decline request" on.cancel={on.close()}/>
    </form>
  </FormDialog>
}
