// Gathers what's saved about one evening, and totals it.
part proofs/evening

import calls
import time { Date }
import ../share/fleece { Color }
import ./access { Member }
import ./carry { Carried, FirstMatch, Hold, Strays }
import ./matching { Gap, Pairing }
import ./opening { Opening }
import ./promises
import ./reckoning { Counted, Direction, Facts, Reckoning, Silent, Suggestion, Taken }
import ./register { Register }
import ./rulings
import ./state { CallOff, Completion, Count, Return, Ruling, State, Undoing, rows_on }
import ./upgrade

// All that an evening is worked out from.
pub data Saved {
  day: Date,
  register: Register,
  counts: Map<Text, Count>,          // by herd
  likely_pastures: Map<Text, Text>,  // by silent herd
  returns: Map<Text, Return>,        // by id
  rulings: Map<Text, Ruling>,
  opening: Opening?,                   // which every evening has from release 4 on
  call_offs: Map<Text, CallOff>,       // by the id of the earlier return
  completions: Map<Text, Completion>,  // likewise
  undoings: Map<Text, Undoing>,
  favors_likelier: Bool,  // in new matches, as every evening does from release 6 on
}

pub type Evening {
  pub readonly saved: Saved,
  pub readonly carried: Carried,
  pub readonly facts: Facts,
  pub readonly reckoning: Reckoning,
  pub readonly in_returns: List<Hold>,  // both the earlier ones and its own
}
  claim are_the_facts(@saved, @facts)
  claim identical(@carried, carry.share_out(@saved)) and carry.is_shared_out(@saved, @carried)
  claim promises.are_kept(@saved, @reckoning)
  claim lists_own_returns(@saved, @in_returns)

// Every member may see every evening, and nobody else may see any.
pub fn load(db: State, _: Member, day: Date) -> Evening {
  claim succeeds
  claim if succeeds { identical(result.saved, saved_on(db, day)) }

  work_out(saved_on(db, day))
}

pub fn work_out(take saved: Saved) -> Evening {
  claim identical(result.saved, old saved)

  carried = carry.share_out(saved)
  facts = saved.facts(carried)
  var reckoned = reckoning.reckon(facts, saved.favors_likelier)
  spec afresh = reckoned
  reckoned.held = carried.held
  reckoned.suggestions = carry.join(carried.suggested, reckoned.suggestions)
  proof each_animal_is_listed_once(saved, carried, facts, afresh, reckoned)
  proof held_animals_are_not_offered(saved, carried, reckoned)
  proof just_the_matches_are_suggested(saved, carried, facts, afresh, reckoned)
  proof carried_strays_are_suggested(saved, carried, afresh, reckoned)
  proof silent_herds_are_waited_for(saved, facts, afresh)
  in_returns = carried.held + saved.own_returns()
  Evening { saved, carried, facts, reckoning: reckoned, in_returns }
}

pub fn saved_on(db: State, day: Date) -> Saved {
  claim identical(result, saved_with(db, day, opening.of(db, day)))

  saved_with(db, day, opening.of(db, day))
}

pub fn saved_with(db: State, day: Date, take opened_with: Opening?) -> Saved {
  claim succeeds
  claim if succeeds {
    result.day == day
      and identical(result.register, db.register_on(day))
      and identical(result.opening, opened_with)
  }

  claim if succeeds {
    every id: Text {
      identical(result.counts.get(id), db.counts.row((day, id)))
        and identical(result.returns.get(id), db.returns.row((day, id)))
        and identical(result.rulings.get(id), db.rulings.row((day, id)))
        and identical(result.call_offs.get(id), db.call_offs.row((day, id)))
        and identical(result.completions.get(id), db.completions.row((day, id)))
        and identical(result.undoings.get(id), db.undoings.row((day, id)))
    }
  }

  claim if succeeds {
    every id, likely in result.likely_pastures {
      if db.likely_pasture(result.register, id, day) returns found { likely == found }
    }
  }

  (register, counts) = (db.register_on(day), rows_on(db.counts, day))
  var likely_pastures = Map<Text, Text>()
  for id, herd in register.herds {
    if herd.is_due_on(day) and not counts.has(id) {
      likely_pastures[id] = db.likely_pasture(register, id, day)
    }
  }

  Saved {
    day,
    register,
    counts,
    likely_pastures,
    returns: db.returns_on(day),
    rulings: rows_on(db.rulings, day),
    opening: opened_with,
    call_offs: rows_on(db.call_offs, day),
    completions: rows_on(db.completions, day),
    undoings: rows_on(db.undoings, day),
    favors_likelier: not upgrade.keeps_old_matches(db, day),
  }
}

pub fn Saved.has_reported(self, herd_id: Str) -> Bool {
  @counts.has(herd_id) and @register.herds.has(herd_id)
}

fn Saved.facts(self, carried: Carried) -> Facts {
  proved require carry.is_shared_out(self, carried)
  claim are_the_facts(self, result) and identical(result.taken, carried.taken)

  var counted = List<Counted>(), silent = List<Silent>()
  for herd_id, herd in @register.herds {
    invariant every it in counted { is_as_counted(self, it) and not _rest.has(it.herd_id) }
    invariant every it in silent { is_as_placed(self, it) and not _rest.has(it.herd_id) }
    invariant counted.all_distinct(it => it.herd_id) and silent.all_distinct(it => it.herd_id)
    invariant every id, _ in @register.herds {
      if @counts.has(id) and not _rest.has(id) {
        any it in counted { it.herd_id == id }
      }
    }

    invariant every id, _ in @register.herds {
      if promises.is_silent(self, id) and not _rest.has(id) {
        any it in silent { it.herd_id == id }
      }
    }

    invariant counted.size + _rest.keys().count(id => @counts.has(id))
      == @register.herds.keys().count(id => @counts.has(id))
    invariant silent.size + _rest.keys().count(id => promises.is_silent(self, id))
      == @register.herds.keys().count(id => promises.is_silent(self, id))

    if @counts.get(herd_id) is some(count) {
      counted.push(Counted {
        herd_id,
        pasture_id: count.pasture_id,
        differences: count.differences,
      })
    } else if herd.is_due_on(@day) {
      likely = @likely_pastures.get(herd_id) else panic("every silent herd has been placed")
      silent.push(Silent { herd_id, pasture_ids: [likely, herd.home_id] })
    }
  }

  Facts {
    counted,
    silent,
    borders: @register.borders,
    taken: carried.taken,
    ruled_out: rulings.ruled_out(self),
    awaited: carried.awaited,
  }
}

// A suggestion, with when and where it was first matched.
pub fn Evening.strays_of(self, suggestion: Suggestion) -> Strays {
  claim if @reckoning.suggestions.has(suggestion) { promises.may_carry(@saved, result) }
  claim result.pairing == suggestion.pairing and result.animals == suggestion.animals

  earlier = @carried.suggested.first_where(it => it.pairing == suggestion.pairing)?.first_match
  first_match = earlier else @saved.match_of(suggestion.pairing)
  strays = Strays { pairing: suggestion.pairing, animals: suggestion.animals, first_match }
  prove if @reckoning.suggestions.has(suggestion) { promises.may_carry(@saved, strays) } by {
    if @reckoning.suggestions.has(suggestion) {
      a_suggestion_may_carry(@saved, @reckoning, suggestion, strays)
    }
  }

  strays
}

fn Saved.own_returns(self) -> List<Hold> {
  claim lists_own_returns(self, result)

  @returns.map((id, begun) => {
    Return { pairing, animals, .. } = begun
    first_match = begun.first_match else upgrade.guess_first_match(self, begun)
    Hold { day: @day, id, strays: Strays { pairing, animals, first_match } }
  })
}

// The first match of a pair that's new on this evening.
pub fn Saved.match_of(self, pairing: Pairing) -> FirstMatch {
  FirstMatch {
    day: @day,
    owner_pasture: @grazed_by(pairing.owner_id),
    finder_pasture: @grazed_by(pairing.finder_id),
  }
}

fn Saved.grazed_by(self, herd_id: Str) -> Text {
  @register.pasture_name(@counts.get(herd_id)?.pasture_id else panic("a matched herd has a count"))
}

pub fn Evening.suggestion_for(self, pairing: Pairing) -> Suggestion {
  claim if succeeds {
    promises.could_be_same(@saved, pairing)
      or (promises.are_short_and_over(@saved, pairing)
        and @saved.opening?.has_strays(pairing) == true)
  }

  suggestion = @reckoning.suggestions.first_where(it => it.pairing == pairing)
  copy (suggestion
    else fail calls.invalid("That's no longer suggested, since something has changed."))
}

pub fn Evening.suggested_for(self, pairing: Pairing) -> Int {
  claim result == 0 or any suggestion in @reckoning.suggestions {
    suggestion.pairing == pairing and suggestion.animals == result
  }

  claim result == 0
    or promises.could_be_same(@saved, pairing)
    or @saved.opening?.has_strays(pairing) == true

  @reckoning.suggestions.first_where(it => it.pairing == pairing)?.animals else 0
}

// `missing` is taken straight from the counts, and the figures after it add up to it.
pub data Totals {
  herds: Int,
  reported: Int,
  missing: Int,
  returned: Int,
  half_confirmed: Int,
  in_earlier_returns: Int,
  suggested: Int,
  waiting: Int,
  unexplained: Int,
}

pub fn Evening.totals(self) -> Totals {
  claim promises.are_the_figures(@saved, @reckoning, result)

  proof the_figures_add_up(@saved, @facts, @reckoning)
  totals = Totals {
    herds: @facts.counted.size + @facts.silent.size,
    reported: @facts.counted.size,
    missing: @facts.counted.sum(
      herd => Color.all.sum(color => max(0, -Int(herd.differences.of(color))))
    ),
    returned: @saved.returns.values().filter(it => it.is_complete()).sum(it => Int(it.animals)),
    half_confirmed: @saved.returns.values()
      .filter(it => not it.is_complete())
      .sum(it => Int(it.animals)),
    in_earlier_returns: @reckoning.held.sum(
      it => if @saved.has_reported(it.strays.pairing.owner_id) { Int(it.strays.animals) } else { 0 }
    ),
    suggested: @reckoning.suggestions.sum(suggestion => Int(suggestion.animals)),
    waiting: @reckoning.waiting.sum(loss => Int(loss.animals)),
    unexplained: @reckoning.unexplained.sum(loss => Int(loss.animals)),
  }

  prove totals.missing == short_in(@facts.counted)
  prove totals.returned + totals.half_confirmed == @saved.returns.values().sum(it => it.animals)
  prove promises.counts_the_animals(@saved, @reckoning, totals)
  totals
}

// ## What the claims mean

spec fn lists_own_returns(saved: Saved, holds: [Hold]) -> Bool {
  every id, begun in saved.returns {
    any hold in holds {
      (hold.day, hold.id) == (saved.day, id)
        and hold.strays.pairing == begun.pairing
        and hold.strays.animals == begun.animals
    }
  }
}

spec fn are_the_facts(saved: Saved, facts: Facts) -> Bool {
  are_the_counted(saved, facts.counted)
    and are_the_silent(saved, facts.silent)
    and identical(facts.borders, saved.register.borders)
    and (every pairing: Pairing {
      facts.ruled_out.has(pairing) == promises.is_ruled_out(saved, pairing)
        and facts.awaited.has(pairing) == promises.is_awaited(saved, pairing)
    })
}

// Each herd that has reported is listed once, and no other.
spec fn are_the_counted(saved: Saved, counted: [Counted]) -> Bool {
  counted.all_distinct(herd => herd.herd_id)
    and counted.size == saved.register.herds.keys().count(id => saved.counts.has(id))
    and (every herd in counted { is_as_counted(saved, herd) })
    and (every id, _ in saved.register.herds {
      if saved.counts.has(id) {
        any herd in counted { herd.herd_id == id }
      }
    })
}

spec fn is_as_counted(saved: Saved, herd: Counted) -> Bool {
  saved.register.herds.has(herd.herd_id)
    and saved.counts.get(herd.herd_id) is some(count)
    and herd.pasture_id == count.pasture_id
    and herd.differences == count.differences
}

// The same for those that haven't.
spec fn are_the_silent(saved: Saved, silent: [Silent]) -> Bool {
  silent.all_distinct(herd => herd.herd_id)
    and silent.size == saved.register.herds.keys().count(id => promises.is_silent(saved, id))
    and (every herd in silent { is_as_placed(saved, herd) })
    and (every id, _ in saved.register.herds {
      if promises.is_silent(saved, id) {
        any herd in silent { herd.herd_id == id }
      }
    })
}

spec fn is_as_placed(saved: Saved, herd: Silent) -> Bool {
  promises.is_silent(saved, herd.herd_id)
    and herd.pasture_ids.size == 2
    and saved.likely_pastures.get(herd.herd_id) == some(herd.pasture_ids[0])
    and saved.register.herds.get(herd.herd_id)?.home_id == some(herd.pasture_ids[1])
}
