// The editor's lines.
import editing { Draft }
import icons { Icon }
import widgets/menus { Menu, MenuItem }
import ../../share/breakdown { line_amounts }
import ../../share/listing { Listing }
import ../../share/money { Usd, dollars }
import ../../share/offer { Offer, Term }
import ../../share/proposal { Choice, Proposal, ProposedLine }
import ../../share/rewrites

// Lines that are added on two devices mustn't get the same id.
pub fn new_line_id() -> Int { Random.below(1 << 50) }

// `deal` is the draft with its prices, unless it has a mistake.
pub view LineFields(edit draft: Draft<Proposal>, choices: List<Choice>, deal: Offer?) {
  live amounts = deal.map(it => line_amounts(it)) else []

  fn remove(id: Int?) { @draft.lines.retain(it => it.id.value() != id) }

  fn split(id: Int) {
    at = @draft.lines.find_where(it => it.id.value() == id) else return
    whole = @draft.lines[at].value() else return
    (first, second) = rewrites.halves(whole, new_line_id()) else return
    @draft.lines[at].set(first)
    @draft.lines.insert(at + 1, Draft.of(second))
  }

  fn swap(swapped: ProposedLine) {
    at = @draft.lines.find_where(it => it.id.value() == swapped.id) else return
    @draft.lines[at].set(swapped)
  }

  <ol class="lines">
    for i, line in @draft.lines {
      listing = choices.first_where(it => it.id == line.product_id.text())?.listing
      <li>
        <LineCells
          line={edit @draft.lines[i]}
          number={i + 1}
          listing={listing}
          amount={@amounts.get(i)}
        />
        <Menu class="ghost icon line-menu" aria-label="Change line {i + 1}">
          view label() { <Icon name={icons.ellipsis}/> }
          if line.value() is some(typed) {
            if typed.quantity > 1 {
              <MenuItem on.click={split(typed.id)}>"Split in two"</MenuItem>
            }
            if listing?.billing == :monthly and @draft.term.value() is some(term) {
              <SwapItems line={typed} term={term} on.swap={swap(value)}/>
            }
          }
          <MenuItem on.click={remove(line.id.value())}>"Remove"</MenuItem>
        </Menu>
      </li>
    }
  </ol>
}

view SwapItems(line: ProposedLine, term: Term, on.swap: ProposedLine) {
  if rewrites.as_free_months(line, term) is some(swapped) {
    <MenuItem on.click={on.swap(swapped)}>"Swap discount for free months"</MenuItem>
  }
  if rewrites.as_discount(line, term) is some(swapped) {
    <MenuItem on.click={on.swap(swapped)}>"Swap free months for discount"</MenuItem>
  }
}

view LineCells(edit line: Draft<ProposedLine>, number: Int, listing: Listing?, amount: Usd?) {
  <div class="product">
    <strong>{listing?.name else "No longer on the price list"}</strong>
    if listing is some(known) {
      <div class="under">"{dollars(known.price)} {known.basis()}"</div>
    }
  </div>
  <NumberField label="Quantity" number={number} value={edit @line.quantity} required/>
  <NumberField label="Discount (%)" number={number} value={edit @line.discount}/>
  <NumberField
    label="Free months"
    number={number}
    value={edit @line.free_months}
    disabled={listing?.billing == :once and @line.free_months.text().is_empty()}
  />
  <p class="amount">
    if amount is some(known) { {dollars(known)} } else { "—" }
  </p>
}

view NumberField(label: Str, number: Int, ...input) {
  <div>
    <label>{label} <input aria-label="{label}, line {number}" inputmode="decimal" .../></label>
  </div>
}
