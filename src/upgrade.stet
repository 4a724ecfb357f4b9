// Fills in what earlier releases didn't save, as far as their data tells.
import time { Date }
import server/rules
import ./calendar { open_evening }
import ./roles { Role }
import ./state { Completion, State, database }

// This is the open evening's first change too, if it has had none, so strays carry over from it.
pub fn run_once() {
  if database.state().upgraded_on is not none { return }
  database.change(rules.no_caller(), (db, tx) => {
    herders = tx.members.list().items.filter(it => it.role < Role.coordinator.rank())
    fill_in(edit db, open_evening(tx.now), herders.map(it => it.id))
  })
}

fn fill_in(edit db: State, tonight: Date, herder_ids: [Text]) {
  if db.upgraded_on is not none { return }
  for (key, user_id) in former_keepers(db, herder_ids) { db.former_keepers.put(key, user_id) }
  add_completions(edit db, tonight)
  db.upgraded_on = tonight
}

// Whatever was unfinished when the open evening opened, and is complete now, was completed on it.
fn add_completions(edit db: State, tonight: Date) {
  opening = db.openings.get(tonight) else return
  for share in opening.runs.values().flat_map(run => run.shares) {
    invariant every key: (Date, Text) {
      identical(db.completions.row(key), (old db).completions.row(key))
        or (key.0 == tonight
          and db.completions.row(key) is some(added)
          and db.returns.row((added.begun_on, key.1))?.is_complete() == true)
    }

    if db.returns.get((share.day, share.id))?.is_complete() == true {
      db.completions.put((tonight, share.id), Completion { begun_on: share.day })
    }
  }
}

// An ordinary herder who sent a herd's count was keeping it. Failing that, this goes by who had it
// as the evening opened, and then by whose name it was retired in.
fn former_keepers(db: State, herder_ids: [Text]) -> List<((Date, Text), Text)> {
  var found = List<((Date, Text), Text)>()
  for day in db.registers.all().keys() {
    (opened, closed) = (db.register_before(day), db.register_on(day))
    for id, herd in closed.herds {
      if not herd.is_due_on(day) or closed.keeper_of(id) is not none { continue }
      sender = db.counts.get((day, id))?.sender_id
      keeper =
        herder_ids.first_where(it => it == sender) else opened.keeper_of(id) else herd.herder_id
      if keeper is some(user_id) { found.push(((day, id), user_id)) }
    }
  }

  found
}
