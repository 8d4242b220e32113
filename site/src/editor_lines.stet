// The editor's lines.
import editing { Draft }
import icons { Icon }
import widgets/menus { Menu, MenuItem }
import ../../share/breakdown { line_amounts }
import ../../share/listing { Listing }
import ../../share/money { Usd, dollars }
import ../../share/offer { Offer, Term }
import ../../share/proposal { Choice, Proposal, ProposedLine }
import ../../share/rewrites

// Lines that are added on two devices mustn't get the same id.
pub fn new_line_id() -> Int { Random.below(1 << 50) }

// `deal` is the draft with its prices, unless it has a mistake.
pub view LineFields(edit draft: Draft<Proposal>, choices: List<Choice>, deal: Offer?) {
  live amounts = deal.map(it => line_amounts(it)) else []

  fn remove(id: Int?) { @draft.lines.retain(it => it.id.value() != id) }

  fn split(id: Int?) {
    at = @draft.lines.find_where(it => it.id.value() == id) else return
    whole = @draft.lines[at].value() else return
    (first, second) = rewrites.halves(whole, new_line_id()) else return
    @draft.lines[at].set(first)
    @draft.lines.insert(at + 1, Draft.of(second))
  }

  <ol class="lines">
    for i, line in @draft.lines {
      <LineRow
        line={edit @draft.lines[i]}
        number={i + 1}
        listing={choices.first_where(it => it.id == line.product_id.text())?.listing}
        term={@draft.term.value()}
        amount={@amounts.get(i)}
        on.split={split(line.id.value())}
        on.remove={remove(line.id.value())}
      />
    }
  </ol>
}

view SwapItems(edit line: Draft<ProposedLine>, term: Term) {
  typed = @line.value() else return

  if rewrites.as_free_months(typed, term) is some(swapped) {
    <MenuItem on.click={@line.set(swapped)}>"Swap discount for free months"</MenuItem>
  }
  if rewrites.as_discount(typed, term) is some(swapped) {
    <MenuItem on.click={@line.set(swapped)}>"Swap free months for discount"</MenuItem>
  }
}

view LineRow(
  edit line: Draft<ProposedLine>,
  number: Int,
  listing: Listing?,
  term: Term?,
  amount: Usd?,
  on.split,
  on.remove,
) {
  <li>
    <div class="product">
      <strong>{listing?.name else "No longer on the price list"}</strong>
      if listing is some(known) {
        <div class="under">"{dollars(known.price)} {known.basis()}"</div>
      }
    </div>
    <NumberField label="Quantity" number={number} value={edit @line.quantity} required/>
    <NumberField label="Discount (%)" number={number} value={edit @line.discount}/>
    <NumberField
      label="Free months"
      number={number}
      value={edit @line.free_months}
      disabled={listing?.billing == :once and @line.free_months.text().is_empty()}
    />
    <p class="amount">
      if amount is some(known) { {dollars(known)} } else { "—" }
    </p>
    <Menu class="ghost icon line-menu" aria-label="Change line {number}">
      view label() { <Icon name={icons.ellipsis}/> }
      if (@line.value()?.quantity else 0) > 1 { <MenuItem on.click={on.split()}>"Split in two"</MenuItem> }
      if listing?.billing == :monthly and term is some(months) { <SwapItems line={edit @line} term={months}/> }
      <MenuItem on.click={on.remove()}>"Remove"</MenuItem>
    </Menu>
  </li>
}

view NumberField(label: Str, number: Int, ...input) {
  <div>
    <label>{label} <input aria-label="{label}, line {number}" inputmode="decimal" .../></label>
  </div>
}
