// Gives the strays from earlier evenings their turn at an evening's animals, which comes after its
// own returns and before any new match.
part proofs/carry

import time { Date }
import extra/text_order
import ../share/fleece { Color, Heads }
import ./carried_in_return
import ./evening { Saved }
import ./matching { Animals, Pairing }
import ./promises { being_returned, carried_over, in_holds }
import ./reckoning { Direction, Suggestion, Taken, in_suggestions, in_taken, is_about, off_by }
import ./rulings

// When two herds were near enough to be matched, and the names that their pastures had then.
pub data FirstMatch { day: Date, owner_pasture: Text, finder_pasture: Text }

// The animals of a suggestion or of a return, with their first match.
pub data Strays { pairing: Pairing, animals: Animals, first_match: FirstMatch }

pub fn Strays.suggestion(self) -> Suggestion { Suggestion { pairing: @pairing, animals: @animals } }

fn Strays.taken(self) -> Taken { Taken { pairing: @pairing, animals: @animals } }

// The animals that an unfinished return holds. `day` and `id` are its key.
pub data Hold { day: Date, id: Text, strays: Strays }

// What the evening's counts still show of those that it opened with.
pub data Carried {
  held: List<Hold> = [],
  suggested: List<Strays> = [],
  kept: List<Strays> = [],      // while a herd is silent. These reserve nothing.
  awaited: List<Pairing> = [],  // the suggestions whose finder is silent
  taken: List<Taken>,           // all that no new match may have
}

// How many of this pair's suggested animals are carried strays.
pub fn Carried.on_offer(self, pairing: Pairing) -> Heads {
  @suggested.first_where(it => it.pairing == pairing)?.animals else 0
}

pub fn share_out(saved: Saved) -> Carried {
  claim is_shared_out(saved, result)

  var taken = in_own_returns(saved)
  prove every herd_id: Text {
    every color: Color {
      every direction: Direction {
        in_taken(taken, herd_id, color, direction)
          == being_returned(saved.returns.values(), herd_id, color, direction)
      }
    }
  }

  held = take_holds(saved, edit taken)
  open = open_suggestions(saved)
  (suggested, kept) = take_suggestions(saved, open, edit taken)
  awaited = open.map(it => it.pairing).filter(it => not saved.has_reported(it.finder_id))
  Carried { held, suggested, kept, awaited, taken }
}

// What the earlier returns hold. No ruling has any bearing on that.
pub fn still_held(saved: Saved) -> List<Hold> {
  var taken = in_own_returns(saved)
  take_holds(saved, edit taken)
}

fn in_own_returns(saved: Saved) -> List<Taken> {
  saved.returns.values().map(it => Taken { pairing: it.pairing, animals: it.animals })
}

fn take_holds(saved: Saved, edit taken: List<Taken>) -> List<Hold> {
  claim takes_holds(saved, old taken, taken, result)
  claim promises.lists_just_the_holds(saved, result)
  claim every hold: Hold {
    if promises.is_standing(saved, hold) {
      result.has(hold) or is_used_up(saved, taken, hold.strays.pairing)
    }
  }

  var held = List<Hold>()
  in_turn = holds(saved)
  for at, hold in in_turn {
    invariant takes_holds(saved, old taken, taken, held)
    invariant promises.lists_just_the_holds(saved, held)
    invariant every done in in_turn[..at] {
      held.has(done) or is_used_up(saved, taken, done.strays.pairing)
    }

    shown = still_shown(saved, taken, hold.strays) else continue
    taken.push(shown.taken())
    held.push(Hold { ..hold, strays: shown })
  }

  held
}

// Returns those that are suggested, and those that are only kept.
fn take_suggestions(
  saved: Saved,
  open: [Strays],
  edit taken: List<Taken>,
) -> (List<Strays>, List<Strays>) {
  proved require open.all_distinct(it => it.pairing)
  proved require every it in open { it.animals <= carried_over(saved, it.pairing) }
  claim takes_suggestions(saved, old taken, taken, result.0)
  claim are_suggested(saved, result.0)
  claim every it in result.1 { has_carried(saved, it) }
  claim every it in open {
    has_had_its_turn(saved, taken, result.0, it.pairing, it.animals)
  }

  var suggested = List<Strays>(), kept = List<Strays>()
  for at, strays in open {
    invariant takes_suggestions(saved, old taken, taken, suggested)
    invariant are_suggested(saved, suggested)
    invariant every it in suggested {
      any done in open[..at] { done.pairing == it.pairing }
    }

    invariant every it in kept { has_carried(saved, it) }
    invariant every it in open[..at] {
      has_had_its_turn(saved, taken, suggested, it.pairing, it.animals)
    }

    shown = still_shown(saved, taken, strays) else continue
    if saved.has_reported(shown.pairing.owner_id) and saved.has_reported(shown.pairing.finder_id) {
      taken.push(shown.taken())
      suggested.push(shown)
    } else {
      kept.push(shown)
    }
  }

  (suggested, kept)
}

// The earlier returns, in the order of their turns. One that's confirmed tonight still has its
// turn.
fn holds(saved: Saved) -> List<Hold> {
  claim every hold: Hold { result.has(hold) == promises.is_standing(saved, hold) }

  opening = saved.opening else return []
  standing = opening.holds.filter(it => not saved.call_offs.has(it.id))
  standing.sorted_by(it => (it.day, by_name(saved, it.strays.pairing), it.id[..]))
}

// The suggestions that have carried over and haven't been answered, in the order of their turns.
// There's one for each pair and color.
fn open_suggestions(saved: Saved) -> List<Strays> {
  claim result.all_distinct(it => it.pairing)
  claim every it in result { it.animals == carried_over(saved, it.pairing) }
  claim every pairing: Pairing {
    if carried_over(saved, pairing) > 0 {
      any it in result { it.pairing == pairing }
    }
  }

  all = offered_again(saved).sorted_by(it => (it.first_match.day, by_name(saved, it.pairing)))
  barred = rulings.ruled_out(saved)
  var open = List<Strays>()
  prove every pairing: Pairing {
    barred.has(pairing)
      or carried_over(saved, pairing) == of_pair(all, pairing) - begun_from(saved, pairing)
      or saved.opening is none
  }

  prove every pairing: Pairing {
    if carried_over(saved, pairing) > 0 {
      any it in all { it.pairing == pairing }
    }
  }

  for at, strays in all {
    invariant every done in all[..at] {
      carried_over(saved, done.pairing) <= 0 or any it in open { it.pairing == done.pairing }
    }

    Strays { pairing, first_match, .. } = strays
    if barred.has(pairing) or open.any(it => it.pairing == pairing) { continue }
    animals = of_pair(all, pairing) - begun_from(saved, pairing)
    if animals > 0 { open.push(Strays { pairing, animals, first_match }) }
  }

  open
}

// The suggestions that the evening opened with, and what each return that it called off had held.
fn offered_again(saved: Saved) -> List<Strays> {
  claim saved.opening is not none or result.is_empty()
  claim if saved.opening is some(opened) {
    every pairing: Pairing {
      of_pair(result, pairing)
        == of_pair(opened.suggestions, pairing)
          + opened.holds.sum(it => if it.strays.pairing == pairing and saved.call_offs.has(it.id) {
            it.strays.animals
          } else {
            0
          })
    }
  }

  opening = saved.opening else return []
  opening.suggestions + opening.holds.filter(it => saved.call_offs.has(it.id)).map(it => it.strays)
}

fn of_pair(all: [Strays], pairing: Pairing) -> Int {
  all.sum(it => if it.pairing == pairing { Int(it.animals) } else { 0 })
}

// How many of a carried suggestion's animals have gone into this evening's returns.
fn begun_from(saved: Saved, pairing: Pairing) -> Int {
  saved.returns.values()
    .sum(it => if it.pairing == pairing { carried_in_return.of(it, saved.day) } else { 0 })
}

fn by_name(saved: Saved, pairing: Pairing) -> (Text, Text) {
  (name_key(saved, pairing.owner_id), name_key(saved, pairing.finder_id))
}

fn name_key(saved: Saved, herd_id: Str) -> Text {
  text_order.sort_key(saved.register.herds.get(herd_id)?.name else panic("no herd is deleted"))
}

// These strays, shrunk to what each count has left. Silence shrinks nothing.
fn still_shown(saved: Saved, taken: [Taken], strays: Strays) -> Strays? {
  claim if result is some(shown) {
    identical(shown, Strays { ..strays, animals: shown.animals })
      and shown.animals <= strays.animals
      and has_room(saved, taken, strays.pairing, shown.animals)
  }

  claim result == strays or not has_room(saved, taken, strays.pairing, (result?.animals else 0) + 1)

  missing = left_in_count(saved, taken, strays.pairing, :short) else strays.animals
  extras = left_in_count(saved, taken, strays.pairing, :over) else strays.animals
  Strays { ..strays, animals: try Animals.of(min(strays.animals, min(missing, extras))) }
}

// What the owner is still short of, or the finder still has extra.
fn left_in_count(saved: Saved, taken: [Taken], pairing: Pairing, direction: Direction) -> Int? {
  herd_id = if direction is :short { pairing.owner_id } else { pairing.finder_id }
  difference = Int((try saved.counts.get(herd_id)).differences.of(pairing.color))
  counted = if direction is :short { -difference } else { difference }
  counted - reckoning.taken_from(taken, herd_id, pairing.color, direction)
}

// A new match joins the carried suggestion for the same pair and color.
pub fn join(suggested: [Strays], new_matches: [Suggestion]) -> List<Suggestion> {
  proved require suggested.all_distinct(it => it.pairing)
  claim are_joined(suggested, new_matches, result)

  var suggestions = suggested.map(it => it.suggestion())
  for done, suggestion in new_matches {
    invariant are_joined(suggested, new_matches[..done], suggestions)

    if suggestions.find_where(it => it.pairing == suggestion.pairing) is some(at) {
      suggestions[at].animals += suggestion.animals
    } else {
      suggestions.push(suggestion)
    }
  }

  suggestions
}
