// Who may see and do what. Queries and mutations get their rows from these functions, and don't
// test the user themselves.
import calls
import time { Date }
import server/backend { Staff, Tx, User }
import server/private_rows { Private }
import ../share/fleece { Color, Tally }
import ./calendar { open_evening }
import ./matching { Pairing }
import ./register { Herd, Register }
import ./roles { Role }
import ./state { Phone, Side, State }

// Someone who belongs to the cooperative, as a herder, a coordinator or both. Only this module can
// make one, so a query can't skip the test, or ask as someone else.
pub check Member {
  pub readonly id: Text,
  pub readonly herd_id: Text?,
  pub readonly is_coordinator: Bool,
}

// This is private, since it takes anyone's word for who is asking.
fn find_member(db: State, user_id: Str, rank: Int, now: Moment) -> Member? {
  claim (result is not none) == belongs(db.register_on(open_evening(now)), user_id, rank)
  claim if result is some(found) {
    is_just(db.register_on(open_evening(now)), found, user_id, rank)
  }

  herd_id = db.register_on(open_evening(now)).herd_of(user_id)
  is_coordinator = rank >= Role.coordinator.rank()
  if herd_id is none and not is_coordinator { return none }
  Member { id: user_id, herd_id, is_coordinator }
}

// This is none for someone who is still waiting to be given a herd.
pub fn if_member(db: State, user: User, now: Moment) -> Member? {
  claim (result is not none) == belongs(db.register_on(open_evening(now)), user.id, user.role)
  claim if result is some(found) {
    is_just(db.register_on(open_evening(now)), found, user.id, user.role)
  }

  find_member(db, user.id, user.role, now)
}

pub fn member(db: State, user: User, now: Moment) -> Member {
  claim succeeds == belongs(db.register_on(open_evening(now)), user.id, user.role)
  claim if succeeds {
    is_just(db.register_on(open_evening(now)), result, user.id, user.role)
  }

  if_member(db, user, now)
    else fail calls.forbidden("Ask the coordinator to give you a herd first.")
}

// The same for a mutation. It asks the transaction who is calling, as the rules do.
pub fn caller(db: State, tx: Tx) -> Member {
  claim succeeds == belongs(db.register_on(open_evening(tx.now)), tx.user_id, tx.role)
  claim if succeeds {
    is_just(db.register_on(open_evening(tx.now)), result, tx.user_id, tx.role)
  }

  find_member(db, tx.user_id, tx.role, tx.now)
    else fail calls.forbidden("Ask the coordinator to give you a herd first.")
}

pub fn coordinator(db: State, staff: Staff, now: Moment) -> Member {
  claim is_just(db.register_on(open_evening(now)), result, staff.id, staff.role)

  find_member(db, staff.id, staff.role, now) else panic("all staff are coordinators")
}

pub fn register_to_keep(db: State, _: Staff, now: Moment) -> Register {
  db.register_on(open_evening(now))
}

pub fn herd_to_count(db: State, viewer: Member, now: Moment, herd_id: Str) -> Herd {
  claim if succeeds {
    identical(db.register_on(open_evening(now)).herds.get(herd_id), some(result))
  }

  register = db.register_on(open_evening(now))
  if not viewer.is_coordinator and not register.is_herder(viewer.id, herd_id) {
    fail calls.forbidden("That isn't your herd.")
  }

  herd = register.herd(herd_id)
  if not herd.is_due_on(open_evening(now)) {
    fail calls.invalid("That herd has left the cooperative.")
  }

  herd
}

// Decides whether a member may answer for their herd on that evening. They may unless someone else
// was the last to keep it then, so a herder who had no account yet still can.
pub fn herd_answered_for(db: State, viewer: Member, day: Date) -> Text? {
  herd_id = try viewer.herd_id
  kept_by = db.last_keeper(day, herd_id)
  if kept_by is none or kept_by == viewer.id { herd_id } else { none }
}

// A coordinator's herd, if it wasn't hers when that evening opened. She may have given it to
// herself, so she can't confirm for it.
pub fn borrowed_herd(db: State, viewer: Member, day: Date) -> Text? {
  herd_id = try viewer.herd_id
  is_borrowed = viewer.is_coordinator and not db.register_before(day).is_herder(viewer.id, herd_id)
  if is_borrowed { herd_id } else { none }
}

// The side that this person may confirm for. A coordinator has no more say in that than anyone.
pub fn side_of(db: State, tx: Tx, day: Date, pairing: Pairing) -> Side {
  viewer = caller(db, tx)
  if borrowed_herd(db, viewer, day) is not none {
    fail calls.forbidden(
      "A coordinator can confirm only for a herd that was theirs when the evening opened."
    )
  }

  herd_id = herd_answered_for(db, viewer, day)
  if herd_id == pairing.owner_id { return :owner }
  if herd_id == pairing.finder_id { return :finder }
  fail calls.forbidden("Only the two herders can confirm a return.")
}

pub fn check_has_a_say(db: State, tx: Tx, day: Date, pairing: Pairing) {
  viewer = caller(db, tx)
  herd_id = herd_answered_for(db, viewer, day)
  if not viewer.is_coordinator and herd_id != pairing.owner_id and herd_id != pairing.finder_id {
    fail calls.forbidden("That's between two other herds.")
  }
}

pub fn check_open(day: Date, now: Moment) {
  if day != open_evening(now) {
    fail calls.invalid("That evening isn't open. Each one closes at 3 pm the next day.")
  }
}

// A herd is its family's savings, so its size is kept from the other herders.
pub fn numbers(viewer: Member, stored: Private<Tally>) -> Tally {
  claim succeeds == (viewer.is_coordinator or viewer.herd_id == some(stored.owner))
  claim if succeeds {
    every color: Color { result.of(color) == heads_in(stored, color) }
  }

  if not viewer.is_coordinator and viewer.herd_id != some(stored.owner) {
    fail calls.forbidden("That isn't your herd.")
  }

  copy (stored.read(private_rows.read_as(stored.owner)) else panic("that's its owner"))
}

pub fn own_phone(db: State, user: User) -> Phone {
  stored = db.phones.get(user.id) else return ""
  copy (stored.read(private_rows.read_as(user.id)) else panic("it's saved under its owner"))
}

// Any member may call a herder.
pub fn herders_phone(db: State, _: Member, herd: Herd) -> Phone {
  stored = db.phones.get(herd.herder_id else "") else return ""
  copy (stored.read(private_rows.read_as(stored.owner)) else panic("that's its owner"))
}

// ## What the claims mean

pub spec fn belongs(register: Register, user_id: Str, rank: Int) -> Bool {
  rank >= Role.coordinator.rank()
    or (any herd_id, _ in register.herds { register.is_herder(user_id, herd_id) })
}

pub spec fn heads_in(stored: Private<Tally>, color: Color) -> Int {
  stored.read(private_rows.read_as(stored.owner))?.of(color) else 0
}

// The member is that person, with no herd or role that isn't theirs.
spec fn is_just(register: Register, found: Member, user_id: Str, rank: Int) -> Bool {
  found.id == user_id
    and found.is_coordinator == (rank >= Role.coordinator.rank())
    and (found.herd_id is not some(herd_id) or register.is_herder(user_id, herd_id))
}
