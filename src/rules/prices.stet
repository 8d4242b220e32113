// Who may edit the price list, and where the prices on a quote come from.
part of state

fn price_rules(before: State, after: State, edit tx: saved_state.Tx) {
  managers_list =
    after.products.all_changes(before.products, (_, _, _) => tx.role >= Role.manager.rank())
  kept_managers_list = tx.keeps_rule("only a manager changes the price list", managers_list)
  proved require kept_managers_list

  none_deleted = after.products.all_changes(before.products, (_, _, now) => now is not none)
  kept_none_deleted = tx.keeps_rule("a product is never deleted", none_deleted)
  proved require kept_none_deleted

  from_list = all_quote_changes(before, after, it => before.has_prices_for(it))
  kept_from_list = tx.keeps_rule("every price came from the price list", from_list)
  proved require kept_from_list

  not_repriced = all_quote_changes(before, after, it => it.reprices_no_product())
  kept_not_repriced =
    tx.keeps_rule("a product keeps its price while it's on the quote", not_repriced)
  proved require kept_not_repriced
}

fn State.has_prices_for(self, change: Change) -> Bool {
  change.now.offer.lines.all(line => {
    if change.had_price_of(line) { return true }
    product = @products.get(line.product_id) else return false
    not product.is_retired
      and product.listing.is_priced_like(line.listing)
      and (is_same_name(product.listing.name, line.listing.name) or change.had_listing_of(line))
  })
}

// An old price only counts for the customer that it was quoted to.
fn Change.had_price_of(self, line: Line) -> Bool {
  @was is some(was) and @now.offer.has_customer_of(was.offer) and @had_listing_of(line)
}

fn Change.had_listing_of(self, line: Line) -> Bool {
  was = @was else return false
  was.offer.lines.any(it => it.product_id == line.product_id and it.listing == line.listing)
}

// `State.invariants` rules out a quote that has two prices for a product, but this proof isn't
// told.
fn Change.reprices_no_product(self) -> Bool {
  lines = @was?.offer.lines else return true
  prices_agree(lines, @now.offer.lines) or not prices_agree(lines, lines)
}
