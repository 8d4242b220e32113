// The price list, and the dialogs in which a manager changes it.
import calls
import editing { Draft }
import icons { Icon }
import extra/data_table { DataTable, actions_column, column }
import widgets/menus { Menu, MenuItem }
import ../../share/listing { Billing, Listing }
import ../../share/money { dollars }
import ../../src/account
import ../../src/prices { Product }
import ./form_parts { Field, FormButtons, FormDialog }
import ./layout { Shell }

view PricesScreen() at "/prices" in Shell {
  live products = await Server.prices.list()
  live is_manager = await Server.account.is_manager()
  live columns = [
    column("listing.name", "Product"),
    column("listing.billing", "Billed"),
    column("listing.price", "List price"),
    actions_column("Actions"),
  ].filter(it => @is_manager or not it.is_actions)
  live table = data_table.table(@products, it => it.id, @columns, default_sort: "listing.name")
  var is_adding = false
  var edited_id: Text? = none

  <title>"Price list"</title>
  <header>
    <hgroup>
      <h1>"Price list"</h1>
      <p>"Every discount is measured against these prices."</p>
    </hgroup>
    if @is_manager {
      <button class="primary" on.click={@is_adding = true}>"New product"</button>
    }
  </header>
  <DataTable table={@table} label="Products" empty="There are no products yet.">
    view cell(product, field) {
      match field {
        "listing.name" => {
          <strong>{product.listing.name}</strong>
          if product.is_retired { " " <span class="badge">"Retired"</span> }
        }
        "listing.billing" => "{product.listing.basis()}"
        "listing.price" => "{dollars(product.listing.price)}"
        else => <ProductMenu product={product} on.change={@edited_id = product.id}/>
      }
    }
  </DataTable>
  if @is_adding { <NewProductDialog on.close={@is_adding = false}/> }
  if @products.first_where(it => it.id == @edited_id) is some(product) {
    <EditProductDialog product={product} on.close={@edited_id = none}/>
  }
}

view ProductMenu(product: Product, on.change) {
  live decision = calls.deciding_on(product)

  <Menu class="ghost icon" aria-label="Change {product.listing.name}">
    view label() { <Icon name={icons.ellipsis}/> }
    <MenuItem on.click={on.change()}>"Edit"</MenuItem>
    <MenuItem on.click={await Server.prices.set_retired(@decision.seen, not product.is_retired)}>
      if product.is_retired { "Bring back" } else { "Retire" }
    </MenuItem>
  </Menu>
}

view NewProductDialog(on.close) {
  var draft = Draft<Listing>.blank()

  <FormDialog title="Add a product" on.close={on.close()}>
    <form
      edits={edit @draft}
      key={1}
      on.submit={
        _ = await Server.prices.add(form)
        on.close()
      }
    >
      <ListingFields listing={edit @draft}/>
      <FormButtons submit="Add" on.cancel={on.close()}/>
    </form>
  </FormDialog>
}

view EditProductDialog(product: Product, on.close) {
  var draft = Draft.of(product.listing)

  <FormDialog title="Edit {product.listing.name}" on.close={on.close()}>
    <form
      edits={edit @draft}
      key={product.id}
      on.submit={
        await Server.prices.update(product.id, form)
        on.close()
      }
    >
      <ListingFields listing={edit @draft}/>
      <p class="muted">"Quotes that already have this product keep the price that they have."</p>
      <FormButtons submit="Save" on.cancel={on.close()}/>
    </form>
  </FormDialog>
}

view ListingFields(edit listing: Draft<Listing>) {
  <Field label="Name" value={edit @listing.name} required autocomplete="off"/>
  <div class="field-pair">
    <Field label="Price ($)" value={edit @listing.price} inputmode="decimal" required/>
    <Field label="For each" value={edit @listing.unit} placeholder="seat" required/>
  </div>
  <label>
    "Billing"
    <select value={edit @listing.billing}>
      for billing in Billing.all { <option value={billing.name}>{billing.label}</option> }
    </select>
  </label>
}
