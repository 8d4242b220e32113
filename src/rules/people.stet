// Names and invitations. These two rules are checked on every change, and aren't proved.
part of state

fn people_rules(before: State, after: State, edit tx: saved_state.Tx) {
  own_name = after.names.all_changes(before.names, (member_id, _, _) => member_id == tx.user_id)
  tx.guard_rule(
    "only a manager can set someone else's name",
    own_name or tx.role >= Role.manager.rank(),
  )

  own_invitation = after.inviters.all_changes(
    before.inviters,
    (_, _, now) => tx.role >= Role.manager.rank() and (now is none or now == tx.user_id),
  )
  tx.guard_rule("an invitation belongs to the manager who last changed it", own_invitation)
}
