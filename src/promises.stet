// What a salesperson can rely on. The store's rules can't see a call, so they'd allow a server that
// saved something else. These functions make the real calls. They're proved, and never run.
import calls { Edit }
import server/backend { Tx, User }
import ../share/proposal { Proposal, proposal_for }
import ./drafting
import ./quote { Note }
import ./state { State }

pub fn a_revision_is_saved_as_typed(
  user: User,
  edit db: State,
  edit tx: Tx,
  id: Text,
  shown: Proposal,
  typed: Proposal,
  note: Note,
) -> ProofOnly<Bool> fails nothing {
  claim result

  _ = drafting.revise(user, edit db, edit tx, id, Edit.of(shown, typed), note) catch _ {
    return proof_only(true)
  }

  proof_only(db.quote_at(id) is some(saved) and typed.describes(saved.offer))
}
