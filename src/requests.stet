// The requests for limits that a manager could answer.
import server/backend { Now, User }
import ../share/days { day_at }
import ./access
import ./pipeline { Summary, summary_of }
import ./quote { Request }
import ./state { State }

pub data Waiting { summary: Summary, request: Request }

export query list(user: User, db: State, now: Now) -> List<Waiting> {
  access.quotes_to_answer(db, user).filter_map(opened => {
    opened.quote.request.map(request => Waiting {
      summary: summary_of(db, opened, day_at(now)),
      request,
    })
  })
}

export query count(user: User, db: State) -> Int { access.quotes_to_answer(db, user).size }
