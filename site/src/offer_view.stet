// An offer's lines, and the sums that lead to its total.
import fields { Fields }
import extra/data_table { column }
import ../../share/breakdown { concessions_in, line_amounts }
import ../../share/money { Usd, dollars, percent }
import ../../share/offer { Line, Offer }
import ../../share/pricing { figures_of, full_cents }

data LineRow {
  id: Int,
  product: Text,
  price: Text,
  quantity: Text,
  full_price: Text,
  concessions: Text,
  amount: Text,
}

LineRow is Fields

fn rows_of(deal: Offer) -> List<LineRow> {
  amounts = line_amounts(deal)
  List.filled_by(deal.lines.size, i => {
    line = deal.lines[i]
    LineRow {
      id: line.id,
      product: line.listing.name,
      price: "{dollars(line.listing.price)} {line.listing.basis()}",
      quantity: line.quantity.with_commas(),
      full_price: dollars(Usd.units(full_cents(line, deal.term))),
      concessions: concessions_text(line) else "—",
      amount: dollars(amounts[i]),
    }
  })
}

pub fn concessions_text(line: Line) -> Text? {
  var parts = List<Text>()
  if line.free_months > 0 {
    parts.push(line.free_months.with_noun("month free", "months free"))
  }

  if line.discount > 0 { parts.push("{percent(line.discount)} off") }
  if parts.is_empty() { none } else { parts.join(", ") }
}

pub view LinesTable(deal: Offer) {
  live columns = [
    column("product", "Product", sortable: false, cell_class: "wrap"),
    column("quantity", "Quantity", sortable: false, numeric: true),
    column("full_price", "Full price", sortable: false, numeric: true),
    column("concessions", "Concessions", sortable: false),
    column("amount", "Amount", sortable: false, numeric: true),
  ]
  live table = data_table.table(rows_of(deal), row => "{row.id}", @columns, data_table.Query {
    page_size: offer.max_lines,
  })

  <data_table.Table table={@table} label="Lines" class="offer-lines">
    view cell(row, field) {
      if field == "product" {
        <strong>{row.product}</strong>
        <div class="under">{row.price}</div>
      } else {
        "{@table.cell_text(row, field)}"
      }
    }
  </data_table.Table>
}

pub view Sums(deal: Offer) {
  live figures = figures_of(deal)
  live given = concessions_in(deal)

  <dl class="sums">
    <div><dt>"Full price"</dt><dd>{dollars(@figures.full_price)}</dd></div>
    <Reduction label="Free months" amount={@given.free_months}/>
    <Reduction label="Line discounts" amount={@given.line_discounts}/>
    <Reduction
      label="Overall discount of {percent(deal.discount)}"
      amount={@given.overall_discount}
    />
    <Reduction label="Credit" amount={@given.credit}/>
    <div class="total">
      <dt>"Total for {deal.term.with_noun("month", "months")}"</dt>
      <dd>{dollars(@figures.total)}</dd>
    </div>
  </dl>
}

view Reduction(label: Str, amount: Usd) {
  if amount > 0 { <div><dt>{label}</dt><dd>{dollars(-amount)}</dd></div> }
}
