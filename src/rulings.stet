// Which rulings stand on an evening. Its own always do, since counts.stet removes any that a count
// ends. One from an earlier evening stands until its finder has extras that nobody has looked at.
import ../share/fleece { Color }
import ./carry
import ./evening { Saved }
import ./matching { Animals, Pairing }
import ./promises
import ./runs { Run }
import ./state { Ruling }

// A Ruling that an evening opened with. `extras` is what its finder had left at that time.
pub data CarriedRuling { id: Text, pairing: Pairing, by_id: Text, extras: Animals }

// The pairs that can't be suggested.
pub fn ruled_out(saved: Saved) -> List<Pairing> {
  claim every pairing: Pairing { result.has(pairing) == promises.is_ruled_out(saved, pairing) }

  saved.rulings.values().map(it => it.pairing) + carried(saved).map(it => it.pairing)
}

// The earlier rulings that still stand, unless the same has been ruled again on this evening.
pub fn carried(saved: Saved) -> List<CarriedRuling> {
  opening = saved.opening else return []
  gone = gone_home(saved)
  opening.rulings.filter(ruling => {
    Pairing { finder_id, color, .. } = ruling.pairing
    (saved.counts.get(finder_id) is not some(count)
        or 0 < count.differences.of(color) <= ruling.extras - (gone.get((finder_id, color)) else 0))
      and not saved.undoings.any((_, it) => it.pairing == ruling.pairing)
      and not saved.rulings.any((_, it) => it.pairing == ruling.pairing)
  })
}

// By herd and color, how many of the animals that it was last left with are in returns that were
// completed on this evening, and that no longer hold them.
pub fn gone_home(saved: Saved) -> Map<(Text, Color), Int> {
  opening = saved.opening else return Map()
  if saved.completions.is_empty() { return Map() }

  // `carry.share_out` finds these too, but it has to know first what's ruled out.
  held = Map.of(carry.still_held(saved), it => (it.id, Int(it.strays.animals)))
  var gone = Map<(Text, Color), Int>()
  for key, run in opening.runs {
    returned = run.shares.filter(it => saved.completions.has(it.id))
    gone[key] = returned.sum(it => it.animals - (held.get(it.id) else 0))
  }

  gone
}

// The rulings that a closed evening leaves for the next, which are those whose finders it left with
// extras.
pub fn left_by(closed: Saved, left: Map<(Text, Color), Run>) -> List<CarriedRuling> {
  var lasting = carried(closed).filter_map(it => {
    CarriedRuling { ..it, extras: try finders_extras(left, it.pairing) }
  })

  for id, Ruling { pairing, by_id } in closed.rulings {
    extras = finders_extras(left, pairing) else continue
    lasting.push(CarriedRuling { id, pairing, by_id, extras })
  }

  lasting
}

fn finders_extras(left: Map<(Text, Color), Run>, pairing: Pairing) -> Animals? {
  run = try left.get((pairing.finder_id, pairing.color))
  if run.direction is :over { run.animals } else { none }
}
