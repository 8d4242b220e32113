// The first screen, which lists the quotes that the person may see.
import extra/data_table { DataTable, FilterOption, Query, column }
import widgets/relative_time { RelativeTime }
import ../../share/money { dollars, percent }
import ../../share/status { Status }
import ../../src/account
import ../../src/pipeline { Overview, Summary, Tally }
import ./layout { Shell }
import ./status_badge { StatusBadge }

view QuotesScreen(
  edit search: Text = "",
  edit filter: Text = "",
  edit sort: Text = "",
  edit page: Int = 1,
  edit page_size: Int = 25,
) at "/" in Shell {
  live is_manager = await Server.account.is_manager()
  live overview = await Server.pipeline.overview()
  live found = await Server.pipeline.list(Query {
    search: @search,
    filter: @filter,
    sort: @sort,
    page: @page,
    page_size: @page_size,
  })

  live query = Query {
    search: @search,
    filter: @filter,
    sort: @sort,
    page: @page,
    page_size: @page_size,
  }

  live columns = [
    column("customer", "Customer", cell_class: "wrap"),
    column("salesperson", "Salesperson", options: @overview.salespeople),
    column("status", "Status", options: Status.all.map(it => FilterOption {
      value: it.name,
      label: it.label,
    })),
    column("discount", "Discount"),
    column("total", "Total"),
    column("changed_at", "Changed"),
  ].filter(it => @is_manager or it.field != "salesperson")
  live table = data_table.table(
    @found.rows,
    row => row.id,
    @columns,
    @query,
    default_sort: "-changed_at",
    server_total: @found.total,
    is_loading: @found.query != @query,
    on.query: (@search, @filter, @sort, @page, @page_size) = value.parts(),
  )

  <title>"Quotes"</title>
  <header>
    <h1>
      if @is_manager { "All quotes" } else { "Your quotes" }
    </h1>
    <a class="button primary" href="/quotes/new">"New quote"</a>
  </header>
  <Totals overview={@overview}/>
  <DataTable table={@table} label="Quotes" empty="There are no quotes yet.">
    view cell(row, field) { <QuoteCell row={row} field={field}/> }
  </DataTable>
}

view Totals(overview: Overview) {
  <dl class="stats">
    <Total label="Open" tally={overview.open}/>
    <Total label="Ready to send" tally={overview.ready}/>
    <Total label="Waiting for a manager" tally={overview.waiting}/>
    <Total label="Won" tally={overview.won}/>
  </dl>
}

view Total(label: Str, tally: Tally) {
  <div>
    <dt>{label}</dt>
    <dd>
      if tally.sum is some(sum) { {dollars(sum.total)} } else { "—" }
    </dd>
    <dd>
      {tally.count.with_noun("quote", "quotes")}
      if tally.sum is some(sum) { ", {percent(sum.discount())} off" }
    </dd>
  </div>
}

view QuoteCell(row: Summary, field: Str) {
  match field {
    "customer" => {
      <a class="row-link" href="/quotes/{row.id}"><strong>{row.customer}</strong></a>
      <div class="under">"{row.reference} · revision {row.revision}"</div>
    }
    "salesperson" => "{row.salesperson}"
    "status" => {
      <StatusBadge status={row.status}/>
      if row.is_waiting { <div class="under">"Waiting for a manager"</div> }
    }
    "discount" => {
      {percent(row.discount)}
      if row.ceiling is some(ceiling) { <div class="under">"ceiling {percent(ceiling)}"</div> }
    }
    "total" => "{dollars(row.total)}"
    else => <RelativeTime class="muted" at={row.changed_at} is_past={true}/>
  }
}
