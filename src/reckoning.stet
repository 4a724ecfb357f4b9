// Works out what one evening's counts add up to.
import ../share/fleece { Color, Differences }
import ./matching { Animals, Gap, Pairing, Problem }
import ./register { Border, are_near }

pub data Counted { herd_id: Text, pasture_id: Text, differences: Differences }

// A herd that hasn't reported, and the pastures where it may be, with the likeliest first.
pub data Silent { herd_id: Text, pasture_ids: List<Text> }

// A suggestion that two herders talk, since one may have this many of the other's animals.
pub data Lead { pairing: Pairing, animals: Animals }

pub data Facts {
  counted: List<Counted>,
  silent: List<Silent>,
  borders: List<Border>,
  spoken_for: List<Lead>,  // the animals of each return that either herder has confirmed
  ruled_out: List<Pairing>,
}

pub data Reckoning {
  leads: List<Lead>,
  waiting: List<Gap>,      // missing, but a silent neighbor may have them
  unexplained: List<Gap>,  // missing, though every neighbor has reported
  unclaimed: List<Gap>,    // extras that nobody nearby is missing
}

pub fn reckon(facts: Facts) -> Reckoning {
  claim every loss in result.unexplained { not has_silent_neighbor(facts, loss.pasture_id) }
  claim every loss in result.waiting { has_silent_neighbor(facts, loss.pasture_id) }

  // A silent herd is never said to be short, or to have another's animals.
  claim every lead in result.leads { is_borne_out(facts, lead.pairing) }

  (shortages, extras) = (facts.gaps(:short), facts.gaps(:over))
  matched = matching.match_up(Problem {
    shortages,
    extras,
    borders: facts.borders,
    ruled_out: facts.ruled_out,
  })

  losses = what_is_left(shortages, matched.missing)
  Reckoning {
    leads: matched.offers.map(offer => Lead {
      pairing: matching.pairing(shortages[offer.shortage], extras[offer.extra]),
      animals: offer.animals,
    }),
    waiting: losses.filter(loss => not loss.silent_neighbors.is_empty()),
    unexplained: losses.filter(loss => loss.silent_neighbors.is_empty()),
    unclaimed: what_is_left(extras, matched.spare),
  }
}

type Direction = short | over

fn Facts.gaps(self, direction: Direction) -> List<Gap> {
  claim every gap in result { is_from_count(self, gap, direction) }

  var gaps = List<Gap>()
  for herd in @counted {
    invariant every gap in gaps { is_from_count(self, gap, direction) }

    silent_neighbors = @silent_near(herd.pasture_id)
    for color in Color.all {
      difference = Int(herd.differences.of(color))
      counted = if direction is :short { -difference } else { difference }
      animals = Animals.of(counted - @spoken_for_by(herd.herd_id, color, direction)) else continue
      gaps.push(Gap {
        herd_id: herd.herd_id,
        pasture_id: herd.pasture_id,
        color,
        animals,
        silent_neighbors,
      })
    }
  }

  gaps
}

fn Facts.spoken_for_by(self, herd_id: Str, color: Color, direction: Direction) -> Int {
  claim result >= 0

  @spoken_for.sum(it => {
    party = if direction is :short { it.pairing.owner_id } else { it.pairing.finder_id }
    if party == herd_id and it.pairing.color == color { Int(it.animals) } else { 0 }
  })
}

fn Facts.silent_near(self, pasture_id: Str) -> List<Text> {
  claim result.is_empty() != has_silent_neighbor(self, pasture_id)

  @silent
    .filter(herd => herd.pasture_ids.any(theirs => are_near(@borders, pasture_id, theirs)))
    .map(herd => herd.herd_id)
}

fn what_is_left(gaps: [Gap], left: [Int]) -> List<Gap> {
  claim every rest in result {
    any gap in gaps {
      gap.pasture_id == rest.pasture_id and gap.silent_neighbors == rest.silent_neighbors
    }
  }

  var remaining = List<Gap>()
  for at, gap in gaps {
    if Animals.of(left[at]) is some(animals) { remaining.push(Gap { ..gap, animals }) }
  }

  remaining
}

// ## What the claims mean

spec fn has_silent_neighbor(facts: Facts, pasture_id: Str) -> Bool {
  any herd in facts.silent {
    any theirs in herd.pasture_ids { are_near(facts.borders, pasture_id, theirs) }
  }
}

spec fn is_from_count(facts: Facts, gap: Gap, direction: Direction) -> Bool {
  gap.silent_neighbors.is_empty() != has_silent_neighbor(facts, gap.pasture_id)
    and (any herd in facts.counted {
      herd.herd_id == gap.herd_id
        and herd.pasture_id == gap.pasture_id
        and (if direction is :short {
          herd.differences.of(gap.color) < 0
        } else {
          herd.differences.of(gap.color) > 0
        })
    })
}

// One herd reported that it's short of this color, and another nearby that it has too many.
spec fn is_borne_out(facts: Facts, pairing: Pairing) -> Bool {
  any owner in facts.counted {
    any finder in facts.counted {
      owner.herd_id == pairing.owner_id
        and finder.herd_id == pairing.finder_id
        and owner.differences.of(pairing.color) < 0
        and finder.differences.of(pairing.color) > 0
        and are_near(facts.borders, owner.pasture_id, finder.pasture_id)
    }
  }
}
