// Works out what one evening's counts add up to.
part proofs/reckoning

import json { Json }
import ../share/fleece { Color, Differences }
import ./carry { Hold }
import ./matching { Animals, Gap, Offer, Pairing, Problem }
import ./register { Border, are_near }

pub data Counted { herd_id: Text, pasture_id: Text, differences: Differences }

// A herd that hasn't reported, and the pastures where it may be, with the likeliest first.
pub data Silent { herd_id: Text, pasture_ids: List<Text> }

pub fn Silent.may_be_near(self, borders: [Border], pasture_id: Str) -> Bool {
  @pasture_ids.any(theirs => are_near(borders, pasture_id, theirs))
}

// Two herders should talk, since one may have this many of the other's animals.
pub data Suggestion { pairing: Pairing, animals: Animals }

// Animals that no new match may have, since they're in a return or in a carried suggestion.
pub data Taken { pairing: Pairing, animals: Animals }

pub data Facts {
  counted: List<Counted>,
  silent: List<Silent>,
  borders: List<Border>,
  taken: List<Taken>,
  ruled_out: List<Pairing>,
  awaited: List<Pairing>,  // the carried suggestions whose finder is silent
}

pub data Reckoning {
  held: List<Hold> = [],  // in a return from an earlier evening
  suggestions: List<Suggestion>,
  waiting: List<Gap>,      // missing, but a silent neighbor may have them
  unexplained: List<Gap>,  // missing, though every neighbor has reported
  unclaimed: List<Gap>,    // extras that nobody nearby is missing
}

pub Reckoning is Json { suggestions as "leads" }  // leads.stet says why.

pub fn reckon(facts: Facts, favors_likelier: Bool) -> Reckoning {
  claim lists_each_animal_once(facts, result)
  claim suggests_what_it_may(facts, result)
  claim leaves_no_match_unsuggested(facts, result)
  claim tells_losses_apart(facts, result)

  (shortages, extras) = (facts.gaps(:short), facts.gaps(:over))
  problem = Problem { shortages, extras, borders: facts.borders, ruled_out: facts.ruled_out }
  matched = if favors_likelier {
    matching.match_up(problem)
  } else {
    matching.explain_most(problem)
  }

  suggestions = matched.offers.map(offer => Suggestion {
    pairing: matching.pairing(shortages[offer.shortage], extras[offer.extra]),
    animals: offer.animals,
  })

  losses = what_is_left(shortages, matched.missing)
  unclaimed = what_is_left(extras, matched.spare)

  // The matching accounts for each gap by its place in a list, and the claims go by herd.
  prove every herd_id: Text {
    every color: Color {
      in_suggestions(suggestions, herd_id, color, :short) + in_gaps(losses, herd_id, color)
          == in_gaps(shortages, herd_id, color)
        and in_suggestions(suggestions, herd_id, color, :over) + in_gaps(unclaimed, herd_id, color)
          == in_gaps(extras, herd_id, color)
    }
  } by {
    none_is_lost(shortages, matched.missing, matched.offers, suggestions, herd_id, color, :short)
    none_is_lost(extras, matched.spare, matched.offers, suggestions, herd_id, color, :over)
  }

  prove every lost, shortage in shortages {
    every found, extra in extras {
      matched.missing[lost] == 0
        or matched.spare[found] == 0
        or not might_be(facts, shortage, extra)
    }
  }

  waiting = losses.filter(loss => not loss.silent_neighbors.is_empty())
  unexplained = losses.filter(loss => loss.silent_neighbors.is_empty())
  prove every herd_id: Text {
    every color: Color {
      in_gaps(waiting, herd_id, color) + in_gaps(unexplained, herd_id, color)
        == in_gaps(losses, herd_id, color)
    }
  }

  Reckoning { suggestions, waiting, unexplained, unclaimed }
}

pub type Direction = short | over

fn Facts.gaps(self, direction: Direction) -> List<Gap> {
  claim every herd_id: Text {
    every color: Color {
      in_gaps(result, herd_id, color) == @left_open(herd_id, color, direction)
    }
  }

  claim every gap in result { is_from_count(self, gap, direction) }

  var gaps = List<Gap>()
  for at, herd in @counted {
    invariant every herd_id: Text {
      every color: Color {
        in_gaps(gaps, herd_id, color) == @counted[..at].sum(it => if it.herd_id == herd_id {
          @left_of(it, color, direction)
        } else {
          0
        })
      }
    }

    gaps.append(@gaps_of(herd, direction))
  }

  gaps
}

fn Facts.gaps_of(self, herd: Counted, direction: Direction) -> List<Gap> {
  claim every gap in result { is_gap_of(self, herd, gap, direction) }
  claim every herd_id: Text {
    every color: Color {
      in_gaps(result, herd_id, color)
        == if herd.herd_id == herd_id { @left_of(herd, color, direction) } else { 0 }
    }
  }

  var gaps = List<Gap>()
  nearby = @silent_near(herd.pasture_id)
  for at, color in Color.all {
    invariant every herd_id: Text {
      every done: Color {
        in_gaps(gaps, herd_id, done)
          == if herd.herd_id == herd_id and Int(done) < at {
            @left_of(herd, done, direction)
          } else {
            0
          }
      }
    }

    difference = Int(herd.differences.of(color))
    counted = if direction is :short { -difference } else { difference }
    animals = Animals.of(counted - taken_from(@taken, herd.herd_id, color, direction)) else continue
    gaps.push(Gap {
      herd_id: herd.herd_id,
      pasture_id: herd.pasture_id,
      color,
      animals,
      silent_neighbors: if direction is :short {
        @waited_on(nearby, herd.herd_id, color)
      } else {
        nearby
      },
    })
  }

  gaps
}

pub fn taken_from(taken: [Taken], herd_id: Str, color: Color, direction: Direction) -> Int {
  claim result == in_taken(taken, herd_id, color, direction) and result >= 0

  taken.sum(it => {
    party = if direction is :short { it.pairing.owner_id } else { it.pairing.finder_id }
    if party == herd_id and it.pairing.color == color { Int(it.animals) } else { 0 }
  })
}

fn Facts.silent_near(self, pasture_id: Str) -> List<Text> {
  claim result.is_empty() != has_silent_neighbor(self, pasture_id)

  @silent.filter(herd => herd.may_be_near(@borders, pasture_id)).map(herd => herd.herd_id)
}

// A shortage also waits on a silent herd that was found to have its color, wherever that is now.
fn Facts.waited_on(self, nearby: [Text], herd_id: Str, color: Color) -> List<Text> {
  claim result.is_empty() == (nearby.is_empty() and not awaits_finder(self, herd_id, color))

  finders =
    @awaited.filter(it => it.owner_id == herd_id and it.color == color).map(it => it.finder_id)
  nearby + finders.filter(id => not nearby.has(id))
}

fn what_is_left(gaps: [Gap], left: [Int]) -> List<Gap> {
  proved require left.size == gaps.size and every at, gap in gaps { 0 <= left[at] <= gap.animals }
  claim every rest in result {
    any at in 0..gaps.size {
      left[at] > 0 and identical(rest, Gap { ..gaps[at], animals: rest.animals })
    }
  }

  claim every herd_id: Text {
    every color: Color {
      in_gaps(result, herd_id, color) == left_in(gaps, left, gaps.size, herd_id, color)
    }
  }

  var remaining = List<Gap>()
  for at, gap in gaps {
    invariant every herd_id: Text {
      every color: Color {
        in_gaps(remaining, herd_id, color) == left_in(gaps, left, at, herd_id, color)
      }
    }

    if Animals.of(left[at]) is some(animals) { remaining.push(Gap { ..gap, animals }) }
  }

  remaining
}

// ## What the claims mean

// Each missing animal that isn't being returned is listed once, and so is each extra.
pub spec fn lists_each_animal_once(facts: Facts, reckoning: Reckoning) -> Bool {
  every herd_id: Text {
    every color: Color {
      reckoning.lists(herd_id, color, :short) == facts.left_open(herd_id, color, :short)
        and reckoning.lists(herd_id, color, :over) == facts.left_open(herd_id, color, :over)
    }
  }
}

// A silent herd is never said to be short, or to have another's animals.
pub spec fn suggests_what_it_may(facts: Facts, reckoning: Reckoning) -> Bool {
  every suggestion in reckoning.suggestions {
    is_borne_out(facts, suggestion.pairing) and not facts.ruled_out.has(suggestion.pairing)
  }
}

// No animal is left missing while a matching extra nearby is offered to nobody.
pub spec fn leaves_no_match_unsuggested(facts: Facts, reckoning: Reckoning) -> Bool {
  every extra in reckoning.unclaimed {
    (every loss in reckoning.waiting { not might_be(facts, loss, extra) })
      and (every loss in reckoning.unexplained { not might_be(facts, loss, extra) })
  }
}

spec fn might_be(facts: Facts, loss: Gap, extra: Gap) -> Bool {
  loss.color == extra.color
    and are_near(facts.borders, loss.pasture_id, extra.pasture_id)
    and not facts.ruled_out.has(Pairing {
      owner_id: loss.herd_id,
      finder_id: extra.herd_id,
      color: loss.color,
    })
}

// Each is listed where its herd was counted, and only waits if a neighbor or its finder is silent.
pub spec fn tells_losses_apart(facts: Facts, reckoning: Reckoning) -> Bool {
  (every loss in reckoning.unexplained {
    is_from_count(facts, loss, :short) and not has_hope(facts, loss, :short)
  })
    and (every loss in reckoning.waiting {
      is_from_count(facts, loss, :short) and has_hope(facts, loss, :short)
    })
    and (every extra in reckoning.unclaimed { is_from_count(facts, extra, :over) })
}

// How many of a herd's missing animals of one color are listed, or how many of its extras.
pub spec fn Reckoning.lists(self, herd_id: Str, color: Color, direction: Direction) -> Int {
  in_suggestions(@suggestions, herd_id, color, direction) + match direction {
    :short => in_gaps(@waiting, herd_id, color) + in_gaps(@unexplained, herd_id, color)
    :over => in_gaps(@unclaimed, herd_id, color)
  }
}

// How many it was short, or had extra, less those that are being returned.
pub spec fn Facts.left_open(self, herd_id: Str, color: Color, direction: Direction) -> Int {
  @counted.sum(herd => if herd.herd_id == herd_id { @left_of(herd, color, direction) } else { 0 })
}

pub spec fn Facts.left_of(self, herd: Counted, color: Color, direction: Direction) -> Int {
  being_returned = in_taken(@taken, herd.herd_id, color, direction)
  max(0, off_by(herd.differences, color, direction) - being_returned)
}

pub spec fn off_by(differences: Differences, color: Color, direction: Direction) -> Int {
  max(0, if direction is :short { -differences.of(color) } else { differences.of(color) })
}

pub spec fn in_suggestions(
  suggestions: [Suggestion],
  herd_id: Str,
  color: Color,
  direction: Direction,
) -> Int {
  suggestions.sum(suggestion => if is_about(suggestion.pairing, herd_id, color, direction) {
    suggestion.animals
  } else {
    0
  })
}

pub spec fn in_taken(taken: [Taken], herd_id: Str, color: Color, direction: Direction) -> Int {
  taken.sum(it => if is_about(it.pairing, herd_id, color, direction) { it.animals } else { 0 })
}

pub spec fn is_about(pairing: Pairing, herd_id: Str, color: Color, direction: Direction) -> Bool {
  pairing.color == color and match direction {
    :short => pairing.owner_id == herd_id
    :over => pairing.finder_id == herd_id
  }
}

pub spec fn in_gaps(gaps: [Gap], herd_id: Str, color: Color) -> Int {
  gaps.sum(gap => if gap.herd_id == herd_id and gap.color == color { gap.animals } else { 0 })
}

pub spec fn has_hope(facts: Facts, gap: Gap, direction: Direction) -> Bool {
  has_silent_neighbor(facts, gap.pasture_id)
    or (direction is :short and awaits_finder(facts, gap.herd_id, gap.color))
}

pub spec fn awaits_finder(facts: Facts, herd_id: Str, color: Color) -> Bool {
  any pairing in facts.awaited { pairing.owner_id == herd_id and pairing.color == color }
}

pub spec fn has_silent_neighbor(facts: Facts, pasture_id: Str) -> Bool {
  any herd in facts.silent {
    any theirs in herd.pasture_ids { are_near(facts.borders, pasture_id, theirs) }
  }
}

spec fn is_from_count(facts: Facts, gap: Gap, direction: Direction) -> Bool {
  any herd in facts.counted { is_gap_of(facts, herd, gap, direction) }
}

spec fn is_gap_of(facts: Facts, herd: Counted, gap: Gap, direction: Direction) -> Bool {
  gap.herd_id == herd.herd_id
    and gap.pasture_id == herd.pasture_id
    and off_by(herd.differences, gap.color, direction) > 0
    and gap.silent_neighbors.is_empty() != has_hope(facts, gap, direction)
}

// One herd reported that it's short of this color, and another nearby that it has too many.
spec fn is_borne_out(facts: Facts, pairing: Pairing) -> Bool {
  any owner in facts.counted {
    any finder in facts.counted {
      owner.herd_id == pairing.owner_id
        and finder.herd_id == pairing.finder_id
        and owner.differences.of(pairing.color) < 0
        and finder.differences.of(pairing.color) > 0
        and are_near(facts.borders, owner.pasture_id, finder.pasture_id)
    }
  }
}
