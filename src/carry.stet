// Gives the strays from earlier evenings their turn at an evening's animals, which comes after its
// own returns and before any new match.
import time { Date }
import extra/text_order
import ./evening { Saved }
import ./matching { Animals, Pairing }
import ./reckoning { Direction, Lead }

// When two herds were near enough to be matched, and the names that their pastures had then.
pub data FirstMatch { day: Date, owner_pasture: Text, finder_pasture: Text }

pub data Strays { pairing: Pairing, animals: Animals, first_match: FirstMatch }

pub fn Strays.lead(self) -> Lead { Lead { pairing: @pairing, animals: @animals } }

// The animals that an unfinished return holds. `day` and `id` are its key.
pub data Hold { day: Date, id: Text, strays: Strays }

// A lead that was ruled out on an earlier evening. `extras` is what its finder was last left with.
pub data Ruling { id: Text, pairing: Pairing, by_id: Text, extras: Animals }

// What the evening's counts still show of those that it opened with.
pub data Carried {
  held: List<Hold> = [],
  suggested: List<Strays> = [],
  kept: List<Strays> = [],  // while a herd is silent. These reserve nothing.
  taken: List<Lead>,        // all that no new match may have
}

// The earlier rulings that still stand, unless the same has been ruled again on this evening.
pub fn rulings(saved: Saved) -> List<Ruling> {
  opening = saved.opening else return []
  opening.rulings.filter(ruling => {
    Pairing { finder_id, color, .. } = ruling.pairing
    (saved.counts.get(finder_id) is not some(count)
        or 0 < count.differences.of(color) <= ruling.extras)
      and not saved.undone.any((_, it) => it.pairing == ruling.pairing)
      and not saved.dismissals.any((_, it) => it.pairing == ruling.pairing)
  })
}

pub fn ruled_out(saved: Saved) -> List<Pairing> {
  saved.dismissals.values().map(it => it.pairing) + rulings(saved).map(it => it.pairing)
}

pub fn share_out(saved: Saved) -> Carried {
  var carried = Carried {
    taken: saved.returns.values().map(it => Lead { pairing: it.pairing, animals: it.animals }),
  }

  for hold in holds(saved) {
    shown = still_shown(saved, carried.taken, hold.strays) else continue
    carried.taken.push(shown.lead())
    carried.held.push(Hold { ..hold, strays: shown })
  }

  for strays in suggestions(saved) {
    shown = still_shown(saved, carried.taken, strays) else continue
    if saved.has_reported(shown.pairing.owner_id) and saved.has_reported(shown.pairing.finder_id) {
      carried.taken.push(shown.lead())
      carried.suggested.push(shown)
    } else {
      carried.kept.push(shown)
    }
  }

  carried
}

// The earlier returns, in the order of their turns. One that's confirmed tonight still has its
// turn.
fn holds(saved: Saved) -> List<Hold> {
  opening = saved.opening else return []
  standing = opening.holds.filter(it => not saved.call_offs.has(it.id))
  standing.sorted_by(it => (it.day, by_name(saved, it.strays.pairing), it.id[..]))
}

// The suggestions that have carried over and haven't been answered, in the order of their turns.
// There's one for a pair and color, which includes what any return that's called off had held.
fn suggestions(saved: Saved) -> List<Strays> {
  opening = saved.opening else return []
  let_go = opening.holds.filter(it => saved.call_offs.has(it.id)).map(it => it.strays)
  all = (opening.suggestions + let_go).sorted_by(
    it => (it.first_match.day, by_name(saved, it.pairing))
  )
  barred = ruled_out(saved)
  var open = List<Strays>()
  for Strays { pairing, first_match, .. } in all {
    if barred.has(pairing) or open.any(it => it.pairing == pairing) { continue }
    animals = all.sum(it => if it.pairing == pairing { Int(it.animals) } else { 0 })
      - begun_from(saved, pairing)
    if animals > 0 { open.push(Strays { pairing, animals, first_match }) }
  }

  open
}

// How many of a carried suggestion's animals have gone into this evening's returns.
fn begun_from(saved: Saved, pairing: Pairing) -> Int {
  saved.returns.values().sum(it => if it.pairing == pairing and it.first_match?.day != saved.day {
    Int(it.animals)
  } else {
    0
  })
}

fn by_name(saved: Saved, pairing: Pairing) -> (Text, Text) {
  (name_key(saved, pairing.owner_id), name_key(saved, pairing.finder_id))
}

fn name_key(saved: Saved, herd_id: Str) -> Text {
  text_order.sort_key(saved.register.herds.get(herd_id)?.name else panic("no herd is deleted"))
}

// These strays, shrunk to what each count has left. Silence shrinks nothing.
fn still_shown(saved: Saved, taken: [Lead], strays: Strays) -> Strays? {
  missing = left_in_count(saved, taken, strays.pairing, :short) else strays.animals
  extras = left_in_count(saved, taken, strays.pairing, :over) else strays.animals
  Strays { ..strays, animals: try Animals.of(min(strays.animals, min(missing, extras))) }
}

// What the owner is still short of, or the finder still has extra.
fn left_in_count(saved: Saved, taken: [Lead], pairing: Pairing, direction: Direction) -> Int? {
  herd_id = if direction is :short { pairing.owner_id } else { pairing.finder_id }
  difference = Int((try saved.counts.get(herd_id)).differences.of(pairing.color))
  counted = if direction is :short { -difference } else { difference }
  counted - reckoning.spoken_for_by(taken, herd_id, pairing.color, direction)
}

// A new match joins the carried suggestion for the same pair and color.
pub fn join(suggested: [Strays], new_matches: [Lead]) -> List<Lead> {
  var leads = suggested.map(it => it.lead())
  for lead in new_matches {
    if leads.find_where(it => it.pairing == lead.pairing) is some(at) {
      leads[at].animals += lead.animals
    } else {
      leads.push(lead)
    }
  }

  leads
}
