// How many of a return's animals are carried strays, and not new matches. Only those use up what
// the evening opened with. `day` is always the evening on which the return began.
import time { Date }
import ../share/fleece { Heads }
import ./carry { Carried }
import ./matching { Animals, Pairing }
import ./state { Return }
import ./upgrade

pub fn of(begun: Return, day: Date) -> Int {
  if begun.carried is some(carried) { carried } else { upgrade.guess_carried(begun, day) }
}

// A return keeps its suggestion's first match, which is of its own evening unless that had carried.
pub fn began_with_any(begun: Return, day: Date) -> Bool { begun.first_match?.day != day }

// A suggestion gives up its carried strays first.
pub fn when_begun(carried: Carried, pairing: Pairing, animals: Animals) -> Heads {
  Heads(min(animals, carried.on_offer(pairing)))
}

// It does so for a correction too. A return gives up last the kind that it began with.
pub fn when_corrected(carried: Carried, begun: Return, day: Date, animals: Animals) -> Heads {
  (had, added) = (of(begun, day), animals - begun.animals)
  if added > 0 {
    return Heads(had + min(added, carried.on_offer(begun.pairing)))
  }

  Heads(if began_with_any(begun, day) { min(had, animals) } else { max(0, had + added) })
}
