// Recording that strays have gone home, which takes the word of both herders.
import calls { Seen }
import time { Date }
import server/backend { Tx }
import ./access
import ./account
import ./calendar { open_evening }
import ./carried_in_return
import ./evening
import ./matching { Animals, Pairing }
import ./promises
import ./reckoning { Suggestion }
import ./state { CallOff, Completion, Return, Side, Standing, State }

// A return as it's shown. Each name is that of the person who confirmed for that side, and is only
// for reading: the page goes by `standing`.
pub data Handover {
  key id: Text,
  day: Date,
  pairing: Pairing,
  animals: Animals,
  standing: Standing,
  owner_name: Text?,
  finder_name: Text?,
}

pub fn shown(db: State, day: Date, id: Str, saved: Return) -> Handover {
  claim result.id == id and promises.shows_return(saved, result)

  Handover {
    id,
    day,
    pairing: saved.pairing,
    animals: saved.animals,
    standing: saved.standing(),
    owner_name: saved.owner_word.map(user_id => account.name_of(db, user_id)),
    finder_name: saved.finder_word.map(user_id => account.name_of(db, user_id)),
  }
}

// Gives the first herder's word that some or all of a suggestion's animals have gone home.
export mutation begin(
  edit db: State,
  edit tx: Tx,
  day: Date,
  seen: Seen<Suggestion>,
  animals: Animals,
) {
  viewer = access.caller(db, tx)
  pairing = seen.value.pairing
  side = access.side_of(db, tx, day, pairing)
  access.check_open(day, tx.now)

  // Two herders who are standing together may both press at once.
  if awaiting(db, day, pairing, side) is some((id, theirs)) {
    if theirs.animals != animals {
      fail calls.invalid(
        "The other herder has just confirmed a different number. Answer that first."
      )
    }

    return give_word(edit db, tx, day, id)
  }

  tonight = evening.load(db, viewer, day)
  suggestion = tonight.suggestion_for(pairing)
  seen.check_unchanged(suggestion)
  if animals > suggestion.animals { fail calls.invalid("That's more than were suggested.") }
  first_match = tonight.strays_of(suggestion).first_match
  carried = carried_in_return.when_begun(tonight.carried, pairing, animals)
  owner_word: Text? = if side is :owner { tx.user_id } else { none }
  finder_word: Text? = if side is :finder { tx.user_id } else { none }
  begun = Return { pairing, animals, owner_word, finder_word, first_match, carried }
  db.returns.insert((day, tx.new_id()), begun)
}

// Gives the second herder's word, which may come after the evening has closed.
export mutation confirm(edit db: State, edit tx: Tx, seen: Seen<Handover>) {
  _ = access.caller(db, tx)
  (day, id) = (seen.value.day, seen.value.id)
  seen.check_unchanged(shown(db, day, id, find(db, day, id)))
  give_word(edit db, tx, day, id)
}

// Gives this herder's word for another number. The other's was for the old one, so they're asked
// again. `typed` is text so that a blank or a fraction is refused with the range too.
export mutation correct(edit db: State, edit tx: Tx, seen: Seen<Handover>, typed: Text) {
  claim if fails { identical(db, old db) }
  claim changes_only(old db, db, (seen.value.day, seen.value.id))
  claim if succeeds {
    is_corrected(old db, db, (seen.value.day, seen.value.id), typed)
  }

  viewer = access.caller(db, tx)
  (day, id) = (seen.value.day, seen.value.id)
  saved = find(db, day, id)
  side = access.side_of(db, tx, day, saved.pairing)
  access.check_open(day, tx.now)
  check_unfinished(saved)
  seen.check_unchanged(shown(db, day, id, saved))

  tonight = evening.load(db, viewer, day)
  animals = number_up_to(saved.animals + tonight.suggested_for(saved.pairing), typed)
  if animals == saved.animals { return }
  carried = carried_in_return.when_corrected(tonight.carried, saved, day, animals)
  corrected = match side {
    :owner => Return { ..saved, animals, carried, owner_word: tx.user_id, finder_word: none }
    :finder => Return { ..saved, animals, carried, owner_word: none, finder_word: tx.user_id }
  }

  db.returns.put((day, id), corrected)
}

fn number_up_to(most: Int, typed: Str) -> Animals {
  if typed.trim().to_int() is some(number) and 1 <= number <= most { return Animals(number) }
  fail calls.invalid(`It must be a whole number from 1 to {most}.`, field: "typed")
    .with_value("most", "{most}")
}

// Takes back one's own word, or disputes the other's. The animals are then matched afresh, and
// those that it holds on a later evening become a carried suggestion.
export mutation call_off(edit db: State, edit tx: Tx, seen: Seen<Handover>) {
  _ = access.caller(db, tx)
  (day, id) = (seen.value.day, seen.value.id)
  saved = find(db, day, id)
  access.check_has_a_say(db, tx, day, saved.pairing)
  check_unfinished(saved)
  seen.check_unchanged(shown(db, day, id, saved))
  db.returns.remove((day, id))
  tonight = open_evening(tx.now)
  if day != tonight { db.call_offs.put((tonight, id), CallOff { begun_on: day }) }
}

fn find(db: State, day: Date, id: Str) -> Return {
  db.returns.get((day, id)) else fail calls.not_found("That return has been called off.")
}

fn check_unfinished(saved: Return) {
  if saved.is_complete() {
    fail calls.invalid("Both herders have confirmed that already.")
  }
}

// The return for this pairing that lacks only this side's word, and its id.
fn awaiting(db: State, day: Date, pairing: Pairing, side: Side) -> (Text, Return)? {
  for (key, saved) in db.returns.all().under(day).to_list() {
    if saved.pairing == pairing and saved.word_of(side) is none { return (key.1, saved) }
  }

  none
}

fn give_word(edit db: State, tx: Tx, day: Date, id: Str) {
  (saved, user_id) = (find(db, day, id), tx.user_id)
  side = access.side_of(db, tx, day, saved.pairing)

  // This also stops someone who has since been given the other herd from speaking for both.
  if saved.word_of(side) is not none
      or saved.owner_word == user_id
      or saved.finder_word == user_id {
    fail calls.invalid("You've confirmed already. The other herder has to as well.")
  }

  confirmed = match side {
    :owner => Return { ..saved, owner_word: user_id }
    :finder => Return { ..saved, finder_word: user_id }
  }

  db.returns.put((day, id), confirmed)
  tonight = open_evening(tx.now)
  if day != tonight {
    db.completions.put((tonight, id), Completion { begun_on: day })
  }
}

// ## What the claims mean

// No count has changed, nor any other return, nor anything else that's saved.
spec fn changes_only(before: State, after: State, key: (Date, Text)) -> Bool {
  identical(after, State { ..before, returns: after.returns })
    and (every other: (Date, Text) {
      other == key or identical(after.returns.row(other), before.returns.row(other))
    })
}

// It's for the number that was typed, between the same herds, and doesn't count as returned yet.
spec fn is_corrected(before: State, after: State, key: (Date, Text), typed: Str) -> Bool {
  (some(was), some(now)) = (before.returns.row(key), after.returns.row(key)) else return false
  now.pairing == was.pairing
    and typed.trim().to_int() == some(Int(now.animals))
    and not promises.both_have_confirmed(now)
    and (now.animals != was.animals or identical(after, before))
    and (now.animals <= was.animals
      or promises.may_be_suggested(evening.saved_on(before, key.0), Suggestion {
        pairing: was.pairing,
        animals: Animals(now.animals - was.animals),
      }))
}
