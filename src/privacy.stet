// Proves that no query about the cooperative tells an outsider anything, even by how it refuses.
// Nothing calls this code. Each function asks the same question of two States that may differ in
// any way, and claims that the answers are the same.
import time { Date }
import server/backend { User }
import ./board
import ./calendar { open_evening }
import ./counts
import ./history
import ./roles { Role }
import ./state { State }

type Outcome<T, E> = replied(T) | refused(E)

fn outcome<T, E>(ask: fn() -> T fails E) -> Outcome<T, E> {
  :replied(ask() catch refusal { return :refused(refusal) })
}

// Add each new query that doesn't take `Staff`.
pub fn someone_with_no_herd_learns_nothing(
  db: State,
  other: State,
  user: User,
  now: Moment,
  day: Date?,
  herd_id: Text,
) -> ProofOnly<Bool> fails nothing {
  claim result

  if has_a_place(db, user, now) or has_a_place(other, user, now) { return proof_only(true) }
  boards =
    (outcome(() => board.on(user, db, now, day)), outcome(() => board.on(user, other, now, day)))
  homes = (
    outcome(() => board.if_member(user, db, now)),
    outcome(() => board.if_member(user, other, now)),
  )
  pages = (
    outcome(() => history.page(user, db, now, day)),
    outcome(() => history.page(user, other, now, day)),
  )
  sheets = (
    outcome(() => counts.sheet(user, db, now, herd_id)),
    outcome(() => counts.sheet(user, other, now, herd_id)),
  )
  own = (
    outcome(() => counts.my_sheet(user, db, now)),
    outcome(() => counts.my_sheet(user, other, now)),
  )
  proof_only(
    identical(boards.0, boards.1)
      and identical(homes.0, homes.1)
      and identical(pages.0, pages.1)
      and identical(sheets.0, sheets.1)
      and identical(own.0, own.1)
  )
}

pub fn a_herder_learns_nothing_from_anothers_sheet(
  db: State,
  other: State,
  user: User,
  now: Moment,
  herd_id: Text,
) -> ProofOnly<Bool> fails nothing {
  claim result

  if not is_neighbor(db, user, now, herd_id) or not is_neighbor(other, user, now, herd_id) {
    return proof_only(true)
  }

  here = outcome(() => counts.sheet(user, db, now, herd_id))
  there = outcome(() => counts.sheet(user, other, now, herd_id))
  proof_only(identical(here, there))
}

// These don't ask access.stet, or a mistake there would change the rule along with the code.
fn has_a_place(db: State, user: User, now: Moment) -> Bool {
  user.role >= Role.coordinator.rank()
    or db.register_on(open_evening(now)).herds
      .any((_, herd) => herd.herder_id == some(user.id) and not herd.is_retired)
}

fn is_neighbor(db: State, user: User, now: Moment, herd_id: Str) -> Bool {
  user.role < Role.coordinator.rank()
    and has_a_place(db, user, now)
    and not db.register_on(open_evening(now)).is_herder(user.id, herd_id)
}
