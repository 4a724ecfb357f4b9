// Sets shortages against extras. The claims here are the brief's first rule.
//
// New matches explain as many animals as they can. Where extras are scarce, they go to the likelier
// herd, and `doubts` alone says which that is. `trial_order` only settles what those two leave
// open.
import ../share/fleece { Color }
import ./planning { Link }
import ./register { Border, are_near }

pub type Animals = Int where 1 <= it <= 9_999, "Enter a number from 1 to 9,999."

// The animals of one color that a herd is short of, or has too many of. `silent_neighbors` are the
// herds that haven't reported, and are nearby or were suggested for it on an earlier evening.
pub data Gap {
  herd_id: Text,
  pasture_id: Text,
  color: Color,
  animals: Animals,
  silent_neighbors: List<Text> = [],
}

// The herd that's short of a color, and the herd that may have found those animals.
pub data Pairing { owner_id: Text, finder_id: Text, color: Color }

pub fn Pairing.concerns(self, herd_id: Str, color: Color) -> Bool {
  @color == color and (@owner_id == herd_id or @finder_id == herd_id)
}

pub data Problem {
  shortages: List<Gap>,
  extras: List<Gap>,
  borders: List<Border>,
  ruled_out: List<Pairing> = [],
}

// `shortage` and `extra` are places in the problem's lists.
pub data Offer { shortage: Size, extra: Size, animals: Animals }

// `missing` and `spare` are what's left of each shortage, and of each extra.
pub data Matching { offers: List<Offer>, missing: List<Int>, spare: List<Int> }

pub fn match_up(problem: Problem) -> Matching {
  claim is_fair(problem, result)

  // No animal is left missing while a matching extra nearby is offered to nobody.
  claim every shortage in 0..problem.shortages.size { is_served(problem, result, shortage) }

  // No extra goes to one herd while a likelier one could have it, and is left short.
  claim every offer in result.offers { passes_nobody_over(problem, result, offer) }

  var matching = explain_most(problem)
  matching.favor_likelier(problem)
  matching
}

pub fn pairing(lost: Gap, found: Gap) -> Pairing {
  Pairing { owner_id: lost.herd_id, finder_id: found.herd_id, color: lost.color }
}

fn Problem.may_pair(self, shortage: Size, extra: Size) -> Bool {
  (lost, found) = (@shortages[shortage], @extras[extra])
  lost.color == found.color
    and are_near(@borders, lost.pasture_id, found.pasture_id)
    and not @ruled_out.has(pairing(lost, found))
}

// ## The rule for which herd is likelier

// The reasons to think that these aren't the same animals, with the weightiest first. Of two
// shortages, the likelier is the one whose doubts compare lower.
fn doubts(lost: Gap, found: Gap) -> (Bool, Bool, Bool) {
  (has_other_hope(lost), grazed_elsewhere(lost, found), size_difference(lost, found) > 0)
}

// A herd that hasn't reported may still turn out to have them.
fn has_other_hope(lost: Gap) -> Bool { not lost.silent_neighbors.is_empty() }

// Herds on one pasture mix most easily.
fn grazed_elsewhere(lost: Gap, found: Gap) -> Bool { lost.pasture_id != found.pasture_id }

// Three short and three over is a better sign than three short and one over.
fn size_difference(lost: Gap, found: Gap) -> Int { (Int(lost.animals) - found.animals).abs() }

// ## First, as many as can be are explained

// To explain more, this may pass over a likelier herd. Before release 6, it was the only step.
pub fn explain_most(problem: Problem) -> Matching {
  claim is_fair(problem, result)
  claim every shortage in 0..problem.shortages.size { is_served(problem, result, shortage) }

  var matching = Matching {
    offers: [],
    missing: problem.shortages.map(gap => Int(gap.animals)),
    spare: problem.extras.map(gap => Int(gap.animals)),
  }

  links = trial_order(problem)
  goes_first = problem.shortages.map(lost => not has_other_hope(lost))
  planned = planning.share_out(links, matching.missing, matching.spare, goes_first)
  for at, link in links {
    matching.offer(problem, link.shortage, link.extra, planned[at])
  }

  // A good plan leaves nothing to add, but the claims don't have to trust it.
  for shortage in 0..problem.shortages.size {
    invariant every earlier in 0..shortage { is_served(problem, matching, earlier) }

    matching.top_up(problem, shortage)
  }

  matching
}

// The order in which the plan tries the pairs. It follows the rule, and then breaks ties by how
// close the sizes are, and by the order of the lists. Closed evenings are worked out afresh
// whenever they're read, so any change here would change how they came out.
fn trial_order(problem: Problem) -> List<Link> {
  var links = List<Link>()
  for shortage in 0..problem.shortages.size {
    for extra in 0..problem.extras.size {
      if problem.may_pair(shortage, extra) { links.push(Link { shortage, extra }) }
    }
  }

  links.sort_by(link => {
    (lost, found) = (problem.shortages[link.shortage], problem.extras[link.extra])
    (grazed_elsewhere(lost, found), size_difference(lost, found))
  })

  links
}

// Offers up to `most` animals, or as many as the rules allow, which may be none.
fn Matching.offer(edit self, problem: Problem, shortage: Size, extra: Size, most: Int) {
  proved require is_fair(problem, self)
  claim is_fair(problem, self) and only_shrank(old self, self)
  claim if could_be_same(problem, shortage, extra) and most >= (old @missing)[shortage] {
    @missing[shortage] == 0 or @spare[extra] == 0
  }

  animals = Animals.of(min(most, min(@missing[shortage], @spare[extra]))) else return
  if not problem.may_pair(shortage, extra) { return }
  if @offers.find_where(it => it.shortage == shortage and it.extra == extra) is some(at) {
    @offers[at].animals += animals
  } else {
    @offers.push(Offer { shortage, extra, animals })
  }

  @missing[shortage] -= animals
  @spare[extra] -= animals
}

fn Matching.top_up(edit self, problem: Problem, shortage: Size) {
  proved require is_fair(problem, self) and shortage < problem.shortages.size
  claim is_fair(problem, self)
    and is_served(problem, self, shortage)
    and only_shrank(old self, self)

  for extra in 0..problem.extras.size { @offer(problem, shortage, extra, @missing[shortage]) }
}

// ## Then no likelier herd is left passed over

// Each round gives some extras a likelier herd and takes none back, so this ends.
fn Matching.favor_likelier(edit self, problem: Problem) {
  proved require is_fair(problem, self)
  proved require every shortage in 0..problem.shortages.size { is_served(problem, self, shortage) }
  claim is_fair(problem, self)
  claim every shortage in 0..problem.shortages.size { is_served(problem, self, shortage) }
  claim every offer in @offers { passes_nobody_over(problem, self, offer) }

  while @passed_over(problem) is some((at, likelier)) {
    invariant every shortage in 0..problem.shortages.size { is_served(problem, self, shortage) }

    @give_way(problem, at, likelier)
  }
}

// The place of an offer, and a likelier shortage that could have its extras and is left short.
fn Matching.passed_over(self, problem: Problem) -> (Size, Size)? {
  proved require is_fair(problem, self)
  claim match result {
    some((at, other)) => at < @offers.size
      and other < @missing.size
      and is_passed_over(problem, self, @offers[at], other)
    none => every offer in @offers { passes_nobody_over(problem, self, offer) }
  }

  for other, left in @missing {
    invariant every offer in @offers {
      every done in 0..other { not is_passed_over(problem, self, offer, done) }
    }

    if left == 0 { continue }
    at = @offers.find_where(it => problem.prefers(other, it)) else continue
    return (at, other)
  }

  none
}

// Whether this shortage could have the offer's extras, and is likelier than the one that does.
fn Problem.prefers(self, shortage: Size, offer: Offer) -> Bool {
  found = @extras[offer.extra]
  @shortages[shortage].color == found.color
    and doubts(@shortages[shortage], found) < doubts(@shortages[offer.shortage], found)
    and @may_pair(shortage, offer.extra)
}

// Moves as much of an offer as the likelier shortage still lacks.
fn Matching.give_way(edit self, problem: Problem, at: Size, likelier: Size) {
  proved require is_fair(problem, self) and at < @offers.size and likelier < @missing.size
  proved require is_passed_over(problem, self, @offers[at], likelier)
  proved require every shortage in 0..@missing.size { is_served(problem, self, shortage) }
  claim is_fair(problem, self)
  claim every shortage in 0..@missing.size { is_served(problem, self, shortage) }

  Offer { shortage, extra, animals } = copy @offers[at]
  moved = min(animals, @missing[likelier])
  if moved == animals { _ = @offers.remove(at) } else { @offers[at].animals -= moved }
  @missing[shortage] += moved
  @spare[extra] += moved
  @offer(problem, likelier, extra, moved)
  @top_up(problem, shortage)
}

// ## What the claims mean

spec fn is_fair(problem: Problem, matching: Matching) -> Bool {
  Matching { offers, missing, spare } = matching
  missing.size == problem.shortages.size
    and spare.size == problem.extras.size
    and (every offer in offers { could_be_same(problem, offer.shortage, offer.extra) })
    // Each extra animal is offered once, or is spare.
    and (every at, gap in problem.extras {
      spare[at] >= 0
        and spare[at] + offers.sum(offer => if offer.extra == at { offer.animals } else { 0 })
          == gap.animals
    })
    // Each missing animal is offered one extra, or is still missing.
    and (every at, gap in problem.shortages {
      missing[at] >= 0
        and missing[at] + offers.sum(offer => if offer.shortage == at { offer.animals } else { 0 })
          == gap.animals
    })
}

// This says again what `may_pair` does, from the brief, so that a slip in that isn't shared.
spec fn could_be_same(problem: Problem, shortage: Int, extra: Int) -> Bool {
  lost = problem.shortages.get(shortage) else return false
  found = problem.extras.get(extra) else return false
  adjoin = any border in problem.borders {
    (border.first, border.second) == (lost.pasture_id, found.pasture_id)
      or (border.first, border.second) == (found.pasture_id, lost.pasture_id)
  }

  is_ruled_out = any it in problem.ruled_out {
    it.owner_id == lost.herd_id and it.finder_id == found.herd_id and it.color == lost.color
  }

  lost.color == found.color and (lost.pasture_id == found.pasture_id or adjoin) and not is_ruled_out
}

// Nothing more can be offered to this shortage.
spec fn is_served(problem: Problem, matching: Matching, shortage: Int) -> Bool {
  matching.missing[shortage] == 0
    or (every extra in 0..problem.extras.size {
      matching.spare[extra] == 0 or not could_be_same(problem, shortage, extra)
    })
}

spec fn passes_nobody_over(problem: Problem, matching: Matching, offer: Offer) -> Bool {
  every other in 0..problem.shortages.size { not is_passed_over(problem, matching, offer, other) }
}

spec fn is_passed_over(problem: Problem, matching: Matching, offer: Offer, other: Int) -> Bool {
  matching.missing[other] > 0
    and could_be_same(problem, other, offer.extra)
    and is_likelier(
      problem.shortages[other],
      problem.shortages[offer.shortage],
      problem.extras[offer.extra],
    )
}

// First a herd with no silent one to hope for, then the same pasture, and then the same size.
spec fn is_likelier(one: Gap, other: Gap, found: Gap) -> Bool {
  if one.silent_neighbors.is_empty() != other.silent_neighbors.is_empty() {
    one.silent_neighbors.is_empty()
  } else if (one.pasture_id == found.pasture_id) != (other.pasture_id == found.pasture_id) {
    one.pasture_id == found.pasture_id
  } else {
    one.animals == found.animals and other.animals != found.animals
  }
}

spec fn only_shrank(before: Matching, after: Matching) -> Bool {
  (every at, left in after.missing { left <= before.missing[at] })
    and (every at, left in after.spare { left <= before.spare[at] })
}
