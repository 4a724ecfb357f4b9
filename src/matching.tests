import random

// The pastures are in a line, so that 1 adjoins 2, which adjoins 3, which adjoins 4.
const line: List<Border> = [
  Border { first: "1", second: "2" },
  Border { first: "2", second: "3" },
  Border { first: "3", second: "4" },
]

fn white(herd_id: Str, pasture: Int, animals: Animals) -> Gap {
  Gap { herd_id, pasture_id: "{pasture}", color: :white, animals }
}

// Each offer is written as its owner, its finder and its number, as in "a<x3".
fn offers(shortages: List<Gap>, extras: List<Gap>, ruled_out: List<Pairing> = []) -> List<Text> {
  matching = match_up(Problem { shortages, extras, borders: line, ruled_out })
  written = matching.offers.map(offer => {
    "{shortages[offer.shortage].herd_id}<{extras[offer.extra].herd_id}{offer.animals}"
  })

  written.sorted()
}

test "an extra is offered on its own pasture and the adjoining ones, and no further" {
  expect offers([white("a", each(1, 2, 3), 3)], [white("x", 2, 3)]) == ["a<x3"]
  expect offers([white("a", 4, 3)], [white("x", 2, 3)]).is_empty()
}

test "an extra of another color isn't offered" {
  expect offers([white("a", 1, 3)], [Gap { ..white("x", 1, 3), color: :fawn }]).is_empty()
}

test "three extras aren't offered to two herds that are each three short" {
  expect offers([white("a", 1, 3), white("b", 3, 3)], [white("x", 2, 3)]) == ["a<x3"]
}

test "a shortage can be made up from several neighbors" {
  expect offers([white("a", 2, 4)], [white("x", 1, 1), white("y", 3, 2)]) == ["a<x1", "a<y2"]
}

test "the same pasture comes first, and then the same number" {
  expect offers([white("a", 2, 3)], [white("x", 1, 3), white("y", 2, 5)]) == ["a<y3"]
  expect offers([white("a", 2, 3)], [white("x", 1, 1), white("y", 3, 3)]) == ["a<y3"]
}

test "of two herds that are as likely, the closer in size comes first, and then the first listed" {
  expect offers([white("a", 1, 6), white("b", 3, 4)], [white("x", 2, 3)]) == ["b<x3"]
  expect offers([white("a", 1, 4), white("b", 3, 4)], [white("x", 2, 3)]) == ["a<x3"]
}

test "the likeliest match gives way if that accounts for more animals" {
  expect offers([white("a", 2, 2), white("b", 1, 2)], [white("x", 2, 2), white("y", 3, 2)])
    == ["a<y2", "b<x2"]
}

test "a scarce extra goes to the herd that has no silent neighbor to hope for" {
  hopeful = Gap { ..white("a", 2, 1), silent_neighbors: ["s"] }
  expect offers([hopeful, white("b", 1, 1)], [white("x", 2, 1)]) == ["b<x1"]
}

test "extras that one owner has ruled out go to the next" {
  not_mine = Pairing { owner_id: "a", finder_id: "x", color: :white }
  expect offers([white("a", 2, 3), white("b", 3, 3)], [white("x", 2, 3)], [not_mine]) == ["b<x3"]
}

// ## Against a slow model

type Pasture = Int where 1 <= it <= 4
type Few = Int where 1 <= it <= 3

// Tries every way of giving each missing animal an extra, or none. Both are given by their
// pastures.
fn most_explained(lost: [Int], found: [Int]) -> Int {
  pasture = lost.first() else return 0
  var best = most_explained(lost[1..], found)
  for nearby in pasture - 1..=pasture + 1 {
    at = found.find(nearby) else continue
    var rest: List<Int> = copy found
    _ = rest.remove(at)
    best = max(best, 1 + most_explained(lost[1..], rest))
  }

  best
}

fn one_by_one(gaps: [Gap]) -> List<Int> {
  gaps.flat_map(gap => List.filled(gap.animals, gap.pasture_id.to_int() else never))
}

test "as many animals are accounted for as can be, and so are those with no other hope" (
  short: [(Pasture, Few, Bool); 4],
  over: [(Pasture, Few); 3],
) {
  shortages = short.map(((pasture, animals, has_hope)) => Gap {
    ..white("owner", pasture, animals),
    silent_neighbors: if has_hope { ["s"] } else { [] },
  })

  extras = over.map(((pasture, animals)) => white("finder", pasture, animals))
  made = match_up(Problem { shortages, extras, borders: line }).offers
  expect made.sum(offer => Int(offer.animals))
    == most_explained(one_by_one(shortages), one_by_one(extras))

  hopeless = shortages.filter(gap => gap.silent_neighbors.is_empty())
  to_hopeless = made.filter(offer => shortages[offer.shortage].silent_neighbors.is_empty())
  expect to_hopeless.sum(offer => Int(offer.animals))
    == most_explained(one_by_one(hopeless), one_by_one(extras))
  expect Set.of(made.map(offer => (offer.shortage, offer.extra))).size == made.size
}

// Higher is likelier.
fn score(lost: Gap, found: Gap) -> Int {
  (if lost.silent_neighbors.is_empty() { 4 } else { 0 })
    + (if lost.pasture_id == found.pasture_id { 2 } else { 0 })
    + (if lost.animals == found.animals { 1 } else { 0 })
}

// It takes five herds or more to go wrong, and then seldom does, so each run draws many evenings.
test "no extra goes to one herd while a likelier one could have it, and is left short" (seed: u32) {
  var draws = random.new(seed)
  for _ in 0..50 {
    shortages = List.filled_by(5, _ => Gap {
      ..white("owner", 1 + draws.below(4), 1 + draws.below(3)),
      silent_neighbors: if draws.below(5) == 0 { ["s"] } else { [] },
    })

    extras = List.filled_by(3, _ => white("finder", 1 + draws.below(4), 1 + draws.below(3)))
    made = match_up(Problem { shortages, extras, borders: line })
    expect made.offers.sum(offer => Int(offer.animals))
      == most_explained(one_by_one(shortages), one_by_one(extras))
    expect Set.of(made.offers.map(offer => (offer.shortage, offer.extra))).size == made.offers.size
    for Offer { shortage, extra, .. } in made.offers {
      for at, other in shortages {
        if made.missing[at] > 0 and are_near(line, other.pasture_id, extras[extra].pasture_id) {
          expect score(other, extras[extra]) <= score(shortages[shortage], extras[extra])
        }
      }
    }
  }
}
