// Who may change which parts of a quote.
part of state

fn permission_rules(before: State, after: State, edit tx: saved_state.Tx) {
  same_owner = after.quotes.all_changes(
    before.quotes,
    (_, was, now) => was is none or was?.owner == now?.owner,
  )
  kept_same_owner = tx.keeps_rule("a quote stays with whoever began it", same_owner)
  proved require kept_same_owner

  owners_work = all_quote_changes(before, after, it => it.is_owners_work(tx.user_id))
  kept_owners_work = tx.keeps_rule("only its salesperson works on a quote", owners_work)
  proved require kept_owners_work

  signed = all_quote_changes(before, after, it => it.limits_are_signed(tx.user_id, tx.role))
  kept_signed = tx.keeps_rule("only a manager sets limits, and never their own", signed)
  proved require kept_signed

  own_request = all_quote_changes(before, after, it => it.request_is_owners(tx.user_id, tx.role))
  kept_own_request = tx.keeps_rule("its salesperson asks, and a manager answers", own_request)
  proved require kept_own_request
}

fn Change.is_owners_work(self, user_id: Str) -> Bool {
  if user_id == @owner_id { return true }
  was = @was else return false
  @now.offer == was.offer and @now.revision == was.revision and @now.stage == was.stage
}

fn Change.limits_are_signed(self, user_id: Str, role: Int) -> Bool {
  @now.grant == @was?.grant
    or (role >= Role.manager.rank() and user_id != @owner_id and @now.grant?.manager_id == user_id)
}

// A manager's answer takes a request away, but they can't put words in the salesperson's mouth.
fn Change.request_is_owners(self, user_id: Str, role: Int) -> Bool {
  user_id == @owner_id
    or @now.request == @was?.request
    or (@now.request is none and role >= Role.manager.rank())
}
