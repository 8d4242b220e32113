// What a salesperson can rely on. The store's rules can't see a call, so they'd allow a server that
// saved something else. These functions make the real calls. They're proved, and never run.
import calls { Edit }
import server/backend { Tx, User }
import ../share/offer { Offer, prices_agree }
import ../share/pricing { figures_of }
import ../share/rewrite_laws { replaces_line, restates_line }
import ../share/proposal { Proposal, ProposedLine, proposal_for }
import ./drafting
import ./quote { Note }
import ./state { State }

// The arguments of `drafting.revise`. `shown` is what the editor began with.
pub data Revising { id: Text, shown: Proposal, typed: Proposal, note: Note }

pub fn a_revision_is_saved_as_typed(user: User, edit db: State, edit tx: Tx, call: Revising) {
  claim if succeeds {
    (old db).quote_at(call.id)?.offer is some(before)
      and db.quote_at(call.id)?.offer is some(after)
      and call.shown.describes(before)
      and call.typed.describes(after)
      and if prices_agree(before.lines, before.lines) { prices_agree(before.lines, after.lines) }
  }

  _ = drafting.revise(user, edit db, edit tx, call.id, Edit.of(call.shown, call.typed), call.note)
}

// `db` has any price list at all, so this covers a product that has since been repriced or retired.
pub fn a_split_or_a_swap_keeps_the_discount(
  user: User,
  edit db: State,
  edit tx: Tx,
  call: Revising,
  before: Offer,
  at: Size,
  parts: [ProposedLine],
) {
  proved require db.quote_at(call.id)?.offer == before
  proved require prices_agree(before.lines, before.lines)  // `State.invariants` keeps this true.
  proved require replaces_line(call.shown, call.typed, at, parts)
  proved require restates_line(before, call.shown, at, parts)
  claim if succeeds {
    db.quote_at(call.id)?.offer is some(after)
      and figures_of(after) == figures_of(before)
      and figures_of(after).discount() == figures_of(before).discount()
  }

  a_revision_is_saved_as_typed(user, edit db, edit tx, call)
  spec saved = db.quote_at(call.id)?.offer else never
  proof rewrite_laws.restating_a_line_changes_nothing(
    before, saved, call.shown, call.typed, at, parts,
  )
}
