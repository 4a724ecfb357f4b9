// Ruling out a suggestion, when the extras turn out not to be the missing animals.
import calls { Seen }
import time { Date }
import server/backend { Tx }
import ./access
import ./evening
import ./reckoning { Lead }
import ./state { Dismissal, State }

// These extras are offered to other shortages instead, unless the finder goes on to count more.
export mutation rule_out(edit db: State, edit tx: Tx, day: Date, seen: Seen<Lead>) {
  viewer = access.caller(db, tx)
  pairing = seen.value.pairing
  access.check_has_a_say(db, tx, day, pairing)
  access.check_open(day, tx.now)
  seen.check_unchanged(evening.load(db, viewer, day).lead_for(pairing))
  db.dismissals.insert((day, tx.new_id()), Dismissal { pairing, by_id: tx.user_id })
}

export mutation restore(edit db: State, edit tx: Tx, day: Date, id: Text) {
  _ = access.caller(db, tx)
  access.check_open(day, tx.now)
  saved = db.dismissals.get((day, id)) else fail calls.not_found("That has been undone already.")
  access.check_has_a_say(db, tx, day, saved.pairing)
  db.dismissals.remove((day, id))
}
