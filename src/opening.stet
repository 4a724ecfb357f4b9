// What an evening opens with, which is whatever the one before it left unsettled. It's saved along
// with the evening's first change, so nothing that happens later can alter it, and no reply has to
// go back over more than one evening.
import time { Date }
import ../share/fleece { Color }
import ./carry { Hold, Strays }
import ./evening { Evening, Saved }
import ./matching { Pairing }
import ./promises
import ./rulings { CarriedRuling }
import ./runs { Run }
import ./state { State }
import ./upgrade

pub data Opening {
  holds: List<Hold> = [],
  suggestions: List<Strays> = [],
  rulings: List<CarriedRuling> = [],
  runs: Map<(Text, Color), Run> = Map(),  // by herd and color
}

pub fn Opening.has_strays(self, pairing: Pairing) -> Bool {
  @suggestions.any(it => it.pairing == pairing) or @holds.any(it => it.strays.pairing == pairing)
}

// This is none only for an evening that closed before release 4, or before the cooperative began.
pub fn of(db: State, day: Date) -> Opening? {
  claim if db.openings.row(day) is some(kept) { identical(result, some(kept)) }

  if db.openings.get(day) is some(saved) { return saved }
  if upgrade.is_before_carrying(db, day) { return none }

  // Nothing was changed on this evening, so it opened as the next one that had a change did.
  db.openings.all().after(day).limit(1).values().first() else worked_out(db, day)
}

// This is only right until the first change on that evening, or a later one.
pub fn worked_out(db: State, day: Date) -> Opening {
  earlier = db.openings.all().before(day).reversed().limit(1).to_list()
  (last_day, last) = earlier.first() else return upgrade.first_opening(db, day)
  left_by(db, last_day, last)
}

pub fn left_by(db: State, day: Date, opening: Opening) -> Opening {
  claim every strays in result.suggestions {
    promises.may_carry(evening.saved_with(db, day, opening), strays)
  }

  // Each of the evening's own returns that lacks a confirmation holds all its animals on the next.
  claim every id: Text {
    if db.returns.row((day, id)) is some(begun)
        and not promises.both_have_confirmed(begun)
        and both_stay(evening.saved_with(db, day, opening), begun.pairing) {
      any hold in result.holds {
        hold.id == id
          and hold.strays.pairing == begun.pairing
          and hold.strays.animals == begun.animals
      }
    }
  }

  closed = evening.work_out(evening.saved_with(db, day, opening))
  left = runs.left_by(db, closed)
  Opening {
    holds: unfinished(db, closed).filter(it => both_stay(closed.saved, it.strays.pairing)),
    suggestions: standing(closed).filter(it => both_stay(closed.saved, it.pairing)),
    rulings: rulings.left_by(closed.saved, left).filter(it => both_stay(closed.saved, it.pairing)),
    runs: left,
  }
}

fn standing(closed: Evening) -> List<Strays> {
  claim every strays in result { promises.may_carry(closed.saved, strays) }

  closed.reckoning.suggestions.map(suggestion => closed.strays_of(suggestion)) + closed.carried.kept
}

fn unfinished(db: State, closed: Evening) -> List<Hold> {
  closed.in_returns.filter(it => db.returns.get((it.day, it.id))?.is_complete() == false)
}

fn both_stay(saved: Saved, pairing: Pairing) -> Bool {
  [pairing.owner_id, pairing.finder_id].all(id => saved.register.herds.get(id)?.is_retired == false)
}
