// What becomes of a quote. Sending, winning and reopening are parts of this module, and not modules
// of their own, because a call's address has its module's name.
part sending, winning, reopening

import calls { Seen }
import time { Date }
import server/backend { Tx, User }
import ../share/days { day_at, day_text, days_from }
import ../share/deadlines { Window, window_on, won_offer_expired }
import ../share/limits { reasons }
import ../share/names { is_same_name }
import ../share/pricing { figures_of }
import ../share/revision { Revision }
import ./access { Opened }
import ./changes
import ./history
import ./old_prices { is_behind, products_behind, verdict_on }
import ./progress { Progress, open_as_seen }
import ./quote { Entry, Quote }
import ./state { State }

export mutation lose(user: User, edit db: State, edit tx: Tx, seen: Seen<Progress>) {
  var opened = open_as_seen(db, user, seen)
  changes.check_not_closed(opened)
  opened.quote.stage = :lost
  opened.quote.request = none
  changes.save(edit db, edit tx, opened, :lost)
}
