// Who may see and do what. Queries and mutations get their rows from these functions, and don't
// test the user themselves.
import server/backend { Staff }
import ./calendar { open_evening }
import ./register { Register }
import ./state { State }

pub fn register_to_keep(db: State, _: Staff, now: Moment) -> Register {
  db.register_on(open_evening(now))
}
