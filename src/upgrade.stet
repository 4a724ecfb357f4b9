// The special cases for data that an old release saved. A cooperative that began on release 6 or
// later meets none of them. Its first start only saves the date, and an empty first opening.
//
// Throughout the code, a release is numbered by the last file that it had in saved/.
// - Before release 3, an evening held no numbers of its own, so a count may be all that has them.
//   That's why `counts.withdraw` holds them.
// - Before release 4, nothing carried over. An evening had no Opening, and a return no first match.
// - Before release 6, a return didn't save how many carried strays it began with, and a match could
//   pass over a likelier herd. Former keepers and completions weren't saved, and nor was who wrote
//   a note, which is therefore shown in nobody's name.
import time { Date }
import server/rules
import ./calendar { open_evening }
import ./carried_in_return
import ./carry { FirstMatch }
import ./evening { Saved }
import ./opening { Opening }
import ./roles { Role }
import ./state { Completion, Return, State, database }

// ## Before release 4

// Whether an evening that has no saved opening closed before anything carried over. It's shown as
// it was then, with no dates.
pub fn is_before_carrying(db: State, day: Date) -> Bool {
  db.openings.all().before(day).count() == 0
}

// What the first evening to have an opening opens with. Each one before it dropped its suggestions
// and rulings, so only the last one's are left.
pub fn first_opening(db: State, day: Date) -> Opening {
  var left = Opening {}, next = db.registers.all().limit(1).keys().first()
  while next is some(closed) and closed < day {
    left = opening.left_by(db, closed, Opening { holds: left.holds, runs: left.runs })
    next = closed.plus_days(1)
  }

  left
}

// A return that has no first match is taken to have been matched where its herds were counted.
pub fn guess_first_match(saved: Saved, begun: Return) -> FirstMatch {
  saved.match_of(begun.pairing)
}

// ## Before release 6

// A return that didn't save how many of its animals were carried strays is taken to be all of the
// kind that it began with. One that has no first match passes for carried.
pub fn guess_carried(begun: Return, day: Date) -> Int {
  if carried_in_return.began_with_any(begun, day) { begun.animals } else { 0 }
}

// Whether the evening closed before release 6. It then keeps the suggestions that its herders saw,
// and that the next one opened with, even where a likelier herd was passed over.
pub fn keeps_old_matches(db: State, day: Date) -> Bool {
  db.upgraded_on is not some(first) or day < first
}

// Fills in the former keepers and the completions, as far as the data tells. This is the open
// evening's first change too, if it has had none, so strays carry over from it.
pub fn run_once() {
  if database.state().upgraded_on is not none { return }
  database.change(rules.no_caller(), (db, tx) => {
    herders = tx.members.list().items.filter(it => it.role < Role.coordinator.rank())
    fill_in(edit db, open_evening(tx.now), herders.map(it => it.id))
  })
}

fn fill_in(edit db: State, tonight: Date, herder_ids: [Text]) {
  if db.upgraded_on is not none { return }
  for (key, user_id) in former_keepers(db, herder_ids) { db.former_keepers.put(key, user_id) }
  add_completions(edit db, tonight)
  db.upgraded_on = tonight
}

// Whatever was unfinished when the open evening opened, and is complete now, was completed on it.
fn add_completions(edit db: State, tonight: Date) {
  opened = db.openings.get(tonight) else return
  for share in opened.runs.values().flat_map(run => run.shares) {
    invariant every key: (Date, Text) {
      identical(db.completions.row(key), (old db).completions.row(key))
        or (key.0 == tonight
          and db.completions.row(key) is some(added)
          and db.returns.row((added.begun_on, key.1))?.is_complete() == true)
    }

    if db.returns.get((share.day, share.id))?.is_complete() == true {
      db.completions.put((tonight, share.id), Completion { begun_on: share.day })
    }
  }
}

// An ordinary herder who sent a herd's count was keeping it. Failing that, this goes by who had it
// as the evening opened, and then by whose name it was retired in.
fn former_keepers(db: State, herder_ids: [Text]) -> List<((Date, Text), Text)> {
  var found = List<((Date, Text), Text)>()
  for day in db.registers.all().keys() {
    (opened, closed) = (db.register_before(day), db.register_on(day))
    for id, herd in closed.herds {
      if not herd.is_due_on(day) or closed.keeper_of(id) is not none { continue }
      sender = db.counts.get((day, id))?.sender_id
      keeper =
        herder_ids.first_where(it => it == sender) else opened.keeper_of(id) else herd.herder_id
      if keeper is some(user_id) { found.push(((day, id), user_id)) }
    }
  }

  found
}
