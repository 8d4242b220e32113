// The price list.
import extra/data_table { DataTable, column }
import ../../share/money { dollars }
import ../../src/prices
import ./layout { Shell }

view PricesScreen() at "/" in Shell {
  live products = await Server.prices.list()
  live columns = [column("listing.name", "Product"), column("listing.price", "List price")]
  live table = data_table.table(@products, it => it.id, @columns, default_sort: "listing.name")

  <title>"Price list"</title>
  <h1>"Price list"</h1>
  <DataTable table={@table} label="Products" empty="There are no products yet.">
    view cell(product, field) {
      if field == "listing.price" {
        {dollars(product.listing.price)}
      } else {
        {product.listing.name}
      }
    }
  </DataTable>
}
