// When a quote may be revised, and what a revision has to leave alone.
part of state

fn revision_rules(before: State, after: State, edit tx: saved_state.Tx) {
  numbered = all_quote_changes(before, after, it => it.numbers_its_offer())
  kept_numbered = tx.keeps_rule("only a changed offer gets a number, and it's the next", numbered)
  proved require kept_numbered

  differs = all_quote_changes(before, after, it => it.revises_something())
  kept_differs = tx.keeps_rule("a revision that changes nothing isn't saved", differs)
  proved require kept_differs

  same_limits = all_quote_changes(before, after, it => it.revision_keeps_limits())
  kept_same_limits = tx.keeps_rule("revising a quote never changes its limits", same_limits)
  proved require kept_same_limits

  same_customer = all_quote_changes(before, after, it => it.limits_keep_customer())
  kept_same_customer = tx.keeps_rule("limits stay with their customer", same_customer)
  proved require kept_same_customer

  only_open = all_quote_changes(before, after, it => it.leaves_closed_offer())
  kept_only_open = tx.keeps_rule("a closed quote isn't revised", only_open)
  proved require kept_only_open
}

// A number stands for one offer, both on a customer's copy and in each check for a stale screen.
fn Change.numbers_its_offer(self) -> Bool {
  was = @was else return @now.revision == 1
  i128(@now.revision) - was.revision == if @now.offer == was.offer { 0 } else { 1 }
}

fn Change.revises_something(self) -> Bool {
  was = @was else return true
  @now.revision == was.revision or not @now.offer.is_same_as(was.offer)
}

fn Change.revision_keeps_limits(self) -> Bool {
  was = @was else return true
  @now.offer == was.offer or @now.grant == was.grant
}

fn Change.limits_keep_customer(self) -> Bool {
  was = @was else return true
  was.grant is none or @now.offer.has_customer_of(was.offer)
}

fn Change.leaves_closed_offer(self) -> Bool {
  was = @was else return true
  was.stage is :draft | :sent or @now.offer == was.offer
}
