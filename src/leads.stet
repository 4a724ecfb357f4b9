// Ruling out a suggestion, when the extras turn out not to be the missing animals.
//
// A suggestion was once called a lead. The word is left in this file's name, which is part of its
// calls' addresses, and in one field of the board's JSON. To change either would stop the pages
// that are open when a release goes out.
import calls { Seen }
import time { Date }
import server/backend { Tx }
import ./access
import ./evening
import ./reckoning { Suggestion }
import ./rulings
import ./state { Ruling, State, Undoing }

// These extras are offered to other shortages instead, unless the finder goes on to count more.
export mutation rule_out(edit db: State, edit tx: Tx, day: Date, seen: Seen<Suggestion>) {
  viewer = access.caller(db, tx)
  pairing = seen.value.pairing
  access.check_has_a_say(db, tx, day, pairing)
  access.check_open(day, tx.now)
  seen.check_unchanged(evening.load(db, viewer, day).suggestion_for(pairing))
  db.rulings.insert((day, tx.new_id()), Ruling { pairing, by_id: tx.user_id })
}

export mutation restore(edit db: State, edit tx: Tx, day: Date, id: Text) {
  _ = access.caller(db, tx)
  access.check_open(day, tx.now)
  saved = evening.saved_on(db, day)
  pairing = db.rulings.get((day, id))?.pairing
    else rulings.carried(saved).first_where(it => it.id == id)?.pairing
    else fail calls.not_found("That has been undone already.")
  access.check_has_a_say(db, tx, day, pairing)
  db.rulings.remove((day, id))

  // An earlier ruling goes too, even if a count has ended it, since that count may be corrected.
  earlier = saved.opening?.rulings.first_where(it => it.pairing == pairing) else return
  if not db.undoings.has((day, earlier.id)) {
    db.undoings.insert((day, earlier.id), Undoing { pairing, by_id: tx.user_id })
  }
}
