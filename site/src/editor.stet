// The fields of a quote, with its discount worked out as they're typed in.
import editing { Draft }
import locale
import text_search
import widgets/combobox { Combobox }
import ../../share/limits { Limits }
import ../../share/listing { PriceChange }
import ../../share/money { dollars, percent }
import ../../share/offer { Offer }
import ../../share/proposal { Choice, Proposal, ProposedLine }
import ./editor_lines { LineFields, new_line_id }
import ./form_parts { Field }
import ./offer_view { Sums }
import ./standing { Standing }
import ./standing_view { StandingView }
import ./status_badge { StatusBadge }

type Preview = priced(Offer) | unfinished(why: Text)

fn preview_of(draft: Draft<Proposal>, choices: [Choice]) -> Preview {
  // The figures shouldn't have to wait for the customer's name.
  var named = copy draft
  named.customer.set("Anyone")
  typed = named.value() else return :unfinished("One of the numbers is missing or out of range.")
  :priced(typed.priced(choices) catch error { return :unfinished(error.message) })
}

// A product that has been taken off the quote is no longer behind.
fn standing_of(deal: Offer, limits: Limits?, behind: [PriceChange]) -> Standing {
  still_on = behind.filter(it => deal.lines.any(line => line.product_id == it.product_id))
  standing.of_draft(deal, limits, still_on)
}

// `behind` has the saved revision's products that are behind the list, since any other gets today's
// price. `children` goes under the figures, and has the form's buttons.
pub view Editor(
  edit draft: Draft<Proposal>,
  choices: List<Choice>,
  limits: Limits?,
  behind: List<PriceChange>,
  children: view(),
) {
  live preview = preview_of(@draft, choices)
  live deal: Offer? = if @preview is :priced(priced) { priced } else { none }

  <div class="workspace">
    <div class="stack">
      <Glance typed={@deal.map(it => standing_of(it, limits, behind))}/>
      <div class="heading-fields">
        // This isn't locked by a grant, which may come after another name has been typed.
        <Field label="Customer" value={edit @draft.customer} required autocomplete="off"/>
        <Field label="Term (months)" value={edit @draft.term} inputmode="numeric" required/>
      </div>
      <LineFields draft={edit @draft} choices={choices} deal={@deal}/>
      <ProductPicker
        choices={choices}
        on.pick={@draft.lines.push(Draft.of(ProposedLine {
          id: new_line_id(),
          product_id: value.id,
        }))}
      />
      <div class="closing">
        <div class="field-pair">
          <Field label="Overall discount (%)" value={edit @draft.discount} inputmode="decimal"/>
          <Field label="Credit ($)" value={edit @draft.credit} inputmode="decimal"/>
        </div>
        if @deal is some(deal) { <Sums deal={deal}/> }
      </div>
    </div>
    <aside class="card stack">
      match @preview {
        :priced(priced) => <StandingView standing={standing_of(priced, limits, behind)}/>
        :unfinished(why) => <p class="empty">{why}</p>
      }
      children()
    </aside>
  </div>
}

// On a narrow screen the panel is below the fields, so this stays in sight above them. A screen
// reader already hears the panel's verdict.
view Glance(typed: Standing?) {
  <div class="row spread glance" aria-hidden="true">
    if typed is some(priced) {
      <strong>"{percent(priced.figures.discount())} off"</strong>
      <StatusBadge status={priced.status()}/>
    } else {
      <p class="muted">"No discount to show yet"</p>
    }
  </div>
}

view ProductPicker(choices: List<Choice>, on.pick: Choice) {
  var typed = ""

  if choices.is_empty() {
    <p class="alert warning">"The price list is empty. A manager has to add products first."</p>
  } else {
    <Combobox
      aria-label="Add a product"
      placeholder="Add a product…"
      text={@typed}
      options={matching(choices, @typed)}
      mode={:auto_highlight}
      no_options="No product has that name."
      on.input={@typed = value}
      // With nothing to pick, Enter would save the form.
      on.keydown={if event.key == "Enter" { event.prevent_default() }}
      on.pick={
        @typed = ""
        on.pick(value)
      }
    >
      view row(choice) {
        <div class="choice">
          {choice.listing.name}
          if choice.new_name is some(name) { " (now {name})" }
          <div class="under">"{dollars(choice.listing.price)} {choice.listing.basis()}"</div>
        </div>
      }
    </Combobox>
  }
}

fn matching(choices: [Choice], typed: Str) -> List<Choice> {
  var found = choices.filter(it => {
    text_search.contains(it.listing.name, typed)
      or (it.new_name is some(name) and text_search.contains(name, typed))
  })

  locale.sort_by(edit found, it => it.listing.name)
  found
}
