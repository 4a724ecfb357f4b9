// The evenings so far, newest first.
import time { Date }
import server/backend { Now, User }
import ./access
import ./calendar { open_evening }
import ./evening { Totals }
import ./state { State }

const page_size = 14

pub data PastEvening { key day: Date, totals: Totals }

// `older` is what to pass as `through` for the next page, if there is one.
pub data History { evenings: List<PastEvening> = [], older: Date? = none }

// An evening on which nobody reported is listed too, so that it can't pass for a good one.
export query page(user: User, db: State, now: Now, through: Date?) -> History {
  claim never uses access.numbers
  claim succeeds == access.belongs(db.register_on(open_evening(now)), user.id, user.role)

  (viewer, tonight) = (access.member(db, user, now), open_evening(now))
  first = db.registers.all().limit(1).keys().first() else return History {}
  var history = History {}, next = some(min(through else tonight, tonight))
  while next is some(day) and day >= first {
    if history.evenings.size == page_size { return History { ..history, older: day } }
    history.evenings.push(PastEvening { day, totals: evening.load(db, viewer, day).totals() })
    next = day.plus_days(-1)
  }

  history
}
