// The matching accounts for each gap by its place in a list. These lemmas turn that into an account
// of each herd's animals.
part of reckoning

// What's left of one herd's gaps of one color, among the first `count` gaps.
spec fn left_in(gaps: [Gap], left: [Int], count: Int, herd_id: Str, color: Color) -> Int {
  if count <= 0 or count > gaps.size or count > left.size { return 0 }
  is_theirs = gaps[count - 1].herd_id == herd_id and gaps[count - 1].color == color
  left_in(gaps, left, count - 1, herd_id, color) + if is_theirs { left[count - 1] } else { 0 }
}

spec fn place(offer: Offer, direction: Direction) -> Int {
  if direction is :short { offer.shortage } else { offer.extra }
}

spec fn offered_at(offers: [Offer], at: Int, direction: Direction) -> Int {
  offers.sum(offer => if place(offer, direction) == at { offer.animals } else { 0 })
}

// What's offered for one herd's gaps of one color, among the first `count` gaps.
spec fn offered_in(
  gaps: [Gap],
  offers: [Offer],
  count: Int,
  herd_id: Str,
  color: Color,
  direction: Direction,
) -> Int {
  offers.sum(offer => {
    at = place(offer, direction)
    is_theirs =
      at < count and gaps.get(at) is some(gap) and gap.herd_id == herd_id and gap.color == color
    if is_theirs { offer.animals } else { 0 }
  })
}

proof fn first_gaps_add_up(
  gaps: [Gap],
  left: [Int],
  offers: [Offer],
  count: Int,
  herd_id: Str,
  color: Color,
  direction: Direction,
) {
  require 0 <= count <= gaps.size and left.size == gaps.size
  require every at, gap in gaps { left[at] + offered_at(offers, at, direction) == gap.animals }
  claim offered_in(gaps, offers, count, herd_id, color, direction)
      + left_in(gaps, left, count, herd_id, color)
    == in_gaps(gaps[..count], herd_id, color)

  if count > 0 {
    first_gaps_add_up(gaps, left, offers, count - 1, herd_id, color, direction)
  }
}

spec fn are_suggestions_of(
  gaps: [Gap],
  offers: [Offer],
  suggestions: [Suggestion],
  direction: Direction,
) -> Bool {
  suggestions.size == offers.size
    and (every at, offer in offers {
      gaps.get(place(offer, direction)) is some(gap)
        and is_about(suggestions[at].pairing, gap.herd_id, gap.color, direction)
        and suggestions[at].animals == offer.animals
    })
}

proof fn none_is_lost(
  gaps: [Gap],
  left: [Int],
  offers: [Offer],
  suggestions: [Suggestion],
  herd_id: Str,
  color: Color,
  direction: Direction,
) {
  require left.size == gaps.size and are_suggestions_of(gaps, offers, suggestions, direction)
  require every at, gap in gaps { left[at] + offered_at(offers, at, direction) == gap.animals }
  claim in_suggestions(suggestions, herd_id, color, direction)
      + left_in(gaps, left, gaps.size, herd_id, color)
    == in_gaps(gaps, herd_id, color)

  first_gaps_add_up(gaps, left, offers, gaps.size, herd_id, color, direction)
}
