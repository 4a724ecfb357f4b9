// What the claims in carry.stet mean.
part of carry

pub spec fn is_shared_out(saved: Saved, carried: Carried) -> Bool {
  accounts_for_each(saved, carried)
    and are_suggested(saved, carried.suggested)
    and (every it in carried.kept { has_carried(saved, it) })
    and promises.lists_just_the_holds(saved, carried.held)
    and holds_go_first(saved, carried.held)
    and suggests_each(saved, carried)
    and (every pairing: Pairing {
      carried.awaited.has(pairing) == promises.is_awaited(saved, pairing)
    })
}

// What's taken is what's in returns and suggestions, and what has carried over fits in the counts.
pub spec fn accounts_for_each(saved: Saved, carried: Carried) -> Bool {
  every herd_id: Text {
    every color: Color {
      every direction: Direction {
        own = being_returned(saved.returns.values(), herd_id, color, direction)
        earlier = in_holds(carried.held, herd_id, color, direction)
          + in_strays(carried.suggested, herd_id, color, direction)
        in_taken(carried.taken, herd_id, color, direction) == own + earlier
          and (earlier == 0 or fits(saved, herd_id, color, direction, own + earlier))
      }
    }
  }
}

pub spec fn holds_go_first(saved: Saved, held: [Hold]) -> Bool {
  every hold: Hold {
    if promises.is_standing(saved, hold) {
      Pairing { owner_id, finder_id, color } = hold.strays.pairing
      held.has(hold)
        or is_all_in_returns(saved, held, owner_id, color, :short)
        or is_all_in_returns(saved, held, finder_id, color, :over)
    }
  }
}

pub spec fn is_all_in_returns(
  saved: Saved,
  held: [Hold],
  herd_id: Str,
  color: Color,
  direction: Direction,
) -> Bool {
  own = being_returned(saved.returns.values(), herd_id, color, direction)
  not fits(saved, herd_id, color, direction, own + in_holds(held, herd_id, color, direction) + 1)
}

pub spec fn suggests_each(saved: Saved, carried: Carried) -> Bool {
  every pairing: Pairing {
    carried_over(saved, pairing) <= 0
      or has_had_its_turn(
        saved,
        carried.taken,
        carried.suggested,
        pairing,
        carried_over(saved, pairing),
      )
  }
}

spec fn has_had_its_turn(
  saved: Saved,
  taken: [Taken],
  suggested: [Strays],
  pairing: Pairing,
  animals: Int,
) -> Bool {
  not promises.has_reported(saved, pairing.owner_id)
    or not promises.has_reported(saved, pairing.finder_id)
    or is_used_up(saved, taken, pairing)
    or (any it in suggested { it.pairing == pairing and it.animals == animals })
}

pub spec fn are_suggested(saved: Saved, suggested: [Strays]) -> Bool {
  suggested.all_distinct(it => it.pairing)
    and (every it in suggested {
      has_carried(saved, it)
        and promises.has_reported(saved, it.pairing.owner_id)
        and promises.has_reported(saved, it.pairing.finder_id)
    })
}

pub spec fn has_carried(saved: Saved, strays: Strays) -> Bool {
  strays.animals <= carried_over(saved, strays.pairing)
    and promises.is_shown_by_counts(saved, strays)
}

// Whether the herd's count shows this many, if it has one.
pub spec fn fits(
  saved: Saved,
  herd_id: Str,
  color: Color,
  direction: Direction,
  animals: Int,
) -> Bool {
  saved.counts.get(herd_id) is not some(count)
    or animals <= off_by(count.differences, color, direction)
}

spec fn has_room(saved: Saved, taken: [Taken], pairing: Pairing, animals: Int) -> Bool {
  Pairing { owner_id, finder_id, color } = pairing
  fits(saved, owner_id, color, :short, in_taken(taken, owner_id, color, :short) + animals)
    and fits(saved, finder_id, color, :over, in_taken(taken, finder_id, color, :over) + animals)
}

spec fn is_used_up(saved: Saved, taken: [Taken], pairing: Pairing) -> Bool {
  not has_room(saved, taken, pairing, 1)
}

spec fn takes_holds(saved: Saved, before: [Taken], after: [Taken], held: [Hold]) -> Bool {
  every herd_id: Text {
    every color: Color {
      every direction: Direction {
        takes(
          saved,
          before,
          after,
          herd_id,
          color,
          direction,
          in_holds(held, herd_id, color, direction),
        )
      }
    }
  }
}

spec fn takes_suggestions(
  saved: Saved,
  before: [Taken],
  after: [Taken],
  suggested: [Strays],
) -> Bool {
  every herd_id: Text {
    every color: Color {
      every direction: Direction {
        takes(
          saved,
          before,
          after,
          herd_id,
          color,
          direction,
          in_strays(suggested, herd_id, color, direction),
        )
      }
    }
  }
}

spec fn takes(
  saved: Saved,
  before: [Taken],
  after: [Taken],
  herd_id: Str,
  color: Color,
  direction: Direction,
  animals: Int,
) -> Bool {
  total = in_taken(after, herd_id, color, direction)
  total == in_taken(before, herd_id, color, direction) + animals
    and (animals == 0 or fits(saved, herd_id, color, direction, total))
}

pub spec fn in_strays(all: [Strays], herd_id: Str, color: Color, direction: Direction) -> Int {
  all.sum(it => if is_about(it.pairing, herd_id, color, direction) { it.animals } else { 0 })
}

// No animal is lost or added, and a suggestion is larger than what was carried only by a new match.
pub spec fn are_joined(
  suggested: [Strays],
  new_matches: [Suggestion],
  suggestions: [Suggestion],
) -> Bool {
  suggestions.all_distinct(it => it.pairing)
    and suggestions.size >= suggested.size
    and (every at, it in suggested {
      suggestions[at].pairing == it.pairing and suggestions[at].animals >= it.animals
    })
    and (every suggestion in suggestions {
      (any it in new_matches { it.pairing == suggestion.pairing })
        or (any it in suggested {
          it.pairing == suggestion.pairing and it.animals == suggestion.animals
        })
    })
    and (every herd_id: Text {
      every color: Color {
        every direction: Direction {
          in_suggestions(suggestions, herd_id, color, direction)
            == in_strays(suggested, herd_id, color, direction)
              + in_suggestions(new_matches, herd_id, color, direction)
        }
      }
    })
}
