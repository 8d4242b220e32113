// The check for a stale screen, which sending, closing, reopening and Restore all begin with.
import calls { Seen }
import time { Date }
import server/backend { User }
import ../share/status { Stage }
import ./access { Opened }
import ./quote { Quote }
import ./state { State }

// How far a quote had got when its salesperson looked, so that they never send a revision unseen.
pub data Progress { key id: Text, revision: Int, stage: Stage, valid_until: Date?, reopenings: Int }

pub fn progress_of(opened: Opened) -> Progress {
  Quote { revision, stage, valid_until, reopenings, .. } = opened.quote
  Progress { id: opened.id, revision, stage, valid_until, reopenings }
}

pub fn open_as_seen(db: State, user: User, seen: Seen<Progress>) -> Opened {
  opened = access.open(db, user, seen.value.id, :work)
  seen.check_unchanged(progress_of(opened))
  opened
}
