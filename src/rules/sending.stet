// What may be sent or won. The day that it's sent with has a rule in history.stet.
part of state

fn sending_rules(before: State, after: State, edit tx: saved_state.Tx, today: Date) {
  in_limits = all_quote_changes(
    before,
    after,
    it => it.goes_out_within_limits(is_behind(before, it.now.offer), today),
  )
  kept_in_limits = tx.keeps_rule("nothing goes out beyond its limits", in_limits)
  proved require kept_in_limits

  at_list = all_quote_changes(before, after, it => before.gives_nothing_unsigned(it))
  kept_at_list =
    tx.keeps_rule("nothing goes out under the list for longer than was signed", at_list)
  proved require kept_at_list

  standing = after.quotes.all_changes(before.quotes, (id, _, now) => {
    row = now else return true
    before.wins_what_stands(id, before.change_to(id, row), today)
  })

  kept_standing = tx.keeps_rule("only an offer that still stands is won", standing)
  proved require kept_standing
}

fn Change.goes_out_within_limits(self, is_behind: Bool, today: Date) -> Bool {
  match @now.stage {
    :sent => @offer_was_sent() or @now.verdict(is_behind, today) is :ready
    :won => @offer_was_sent() or @wins_earlier()
    :draft | :lost => true
  }
}

// This reads the price list itself and doesn't ask for a verdict, so it would notice a wrong one.
fn State.gives_nothing_unsigned(self, change: Change) -> Bool {
  Quote { offer: deal, stage, grant, .. } = change.now
  if stage is :draft | :lost or change.offer_was_sent() or change.wins_earlier() { return true }
  deadline = change.now.valid_until else return false
  if grant is some(signed) and deadline <= (signed.last_day else deadline) { return true }
  figures_of(deal).total == figures_of(deal).full_price and deal.lines.all(line => {
    listed = @products.get(line.product_id)?.listing else return true  // None is ever deleted.
    quoted = line.listing
    quoted.price >= listed.price
      and is_same_name(quoted.unit, listed.unit)
      and quoted.billing == listed.billing
  })
}

// Sending an offer again with another day is a new promise, so that doesn't count.
fn Change.offer_was_sent(self) -> Bool {
  @was_sent() and @was?.offer == @now.offer and @was?.valid_until == @now.valid_until
}

// `State.wins_what_stands` judges such a change, since that takes the history.
fn Change.wins_earlier(self) -> Bool { @now.stage is :won and @now.won_earlier is not none }

fn State.wins_what_stands(self, id: Text, change: Change, today: Date) -> Bool {
  if change.now.stage is not :won { return true }
  was = change.was else return false
  won = change.now.won_earlier
    else return was.stage is :sent and not has_passed(was.valid_until, today)
  won.offer.has_customer_of(was.offer)
    and @finds_revision(id, won)
    and @finds_standing_sending(id, won.number, today)
}

fn State.finds_revision(self, id: Text, revision: Revision) -> Bool {
  claim result == @has_event(id, :revised(revision))

  @any_entry(id, it => it.event == :revised(revision))
}

fn State.finds_standing_sending(self, id: Text, number: Int, today: Date) -> Bool {
  claim result == @has_standing_sending(id, number, today)

  @any_entry(id, it => it.event == :sent(number) and it.last_day is some(day) and today <= day)
}

fn State.any_entry(self, id: Text, fits: fn(Entry) -> Bool) -> Bool {
  @history.keys_in(:under(id)).any(key => @history.get(key) is some(row) and fits(contents(row)))
}
