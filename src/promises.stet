// The brief's rules, as they're claimed of an evening. They speak only of what's saved and what's
// shown, so that they share no slip with the code that lies between the two.
import time { Date }
import ../share/fleece { Color }
import ./board { Board, HerdLine }
import ./carry { Hold, Strays }
import ./evening { Saved, Totals }
import ./matching { Gap, Pairing }
import ./reckoning { Direction, Reckoning, Suggestion, in_gaps, is_about, off_by }
import ./register { are_near }
import ./returns { Handover }
import ./rulings { CarriedRuling }
import ./state { Count, Return }

// All that's below, of what's sent to the page.
pub spec fn shows_evening(saved: Saved, board: Board) -> Bool {
  are_kept(saved, board.reckoning)
    and shows_herds(saved, board.herds)
    and shows_returns(saved.returns.values(), board.returns)
    and are_the_figures(saved, board.reckoning, board.totals)
}

pub spec fn are_kept(saved: Saved, shown: Reckoning) -> Bool {
  lists_each_animal_once(saved, shown)
    and suggests_just_the_matches(saved, shown)
    and waits_for_silent_herds(saved, shown)
    and lists_just_the_holds(saved, shown.held)
    and offers_nothing_that_is_held(saved, shown)
    and suggests_what_has_carried(saved, shown)
}

// ## An extra animal is offered against only one shortage

// None that's being returned is offered again, and none is left out. A silent herd has none.
pub spec fn lists_each_animal_once(saved: Saved, shown: Reckoning) -> Bool {
  every herd_id: Text {
    every color: Color {
      every direction: Direction {
        shown.lists(herd_id, color, direction)
            + (if has_reported(saved, herd_id) {
              in_holds(shown.held, herd_id, color, direction)
            } else {
              0
            })
          == left_to_list(saved, herd_id, color, direction)
      }
    }
  }
}

pub spec fn has_reported(saved: Saved, herd_id: Str) -> Bool {
  saved.register.herds.has(herd_id) and saved.counts.has(herd_id)
}

pub spec fn in_holds(held: [Hold], herd_id: Str, color: Color, direction: Direction) -> Int {
  held.sum(it => if is_about(it.strays.pairing, herd_id, color, direction) {
    it.strays.animals
  } else {
    0
  })
}

pub spec fn left_to_list(saved: Saved, herd_id: Str, color: Color, direction: Direction) -> Int {
  count = saved.counts.get(herd_id) else return 0
  if not saved.register.herds.has(herd_id) { return 0 }
  max(
    0,
    off_by(count.differences, color, direction)
      - being_returned(saved.returns.values(), herd_id, color, direction),
  )
}

pub spec fn being_returned(
  begun: [Return],
  herd_id: Str,
  color: Color,
  direction: Direction,
) -> Int {
  begun.sum(it => if is_about(it.pairing, herd_id, color, direction) { it.animals } else { 0 })
}

// ## An animal that a return holds is never offered again

// The earlier returns that the evening opened with, and that weren't called off on it.
pub spec fn is_standing(saved: Saved, hold: Hold) -> Bool {
  saved.opening is some(opening) and opening.holds.has(hold) and not saved.call_offs.has(hold.id)
}

// What's listed as held came from the evening before, and hasn't grown.
pub spec fn lists_just_the_holds(saved: Saved, held: [Hold]) -> Bool {
  every shown in held {
    saved.opening is some(opening) and any hold in opening.holds {
      is_standing(saved, hold)
        and (shown.day, shown.id, shown.strays.pairing) == (hold.day, hold.id, hold.strays.pairing)
        and shown.strays.animals <= hold.strays.animals
    }
  }
}

// Each holds all that it did, or else one of its herds has no animals left but those in returns.
pub spec fn offers_nothing_that_is_held(saved: Saved, shown: Reckoning) -> Bool {
  every hold: Hold {
    if is_standing(saved, hold) {
      Pairing { owner_id, finder_id, color } = hold.strays.pairing
      shown.held.has(hold)
        or (saved.counts.has(owner_id) and shown.lists(owner_id, color, :short) == 0)
        or (saved.counts.has(finder_id) and shown.lists(finder_id, color, :over) == 0)
    }
  }
}

// ## It's of the same color, from the same or an adjoining pasture, or else it has carried over

// Whatever is suggested could be so, and no loss is listed beside an extra that could be it.
pub spec fn suggests_just_the_matches(saved: Saved, shown: Reckoning) -> Bool {
  shown.suggestions.all_distinct(suggestion => suggestion.pairing)
    and (every suggestion in shown.suggestions { may_be_suggested(saved, suggestion) })
    and (every extra in shown.unclaimed {
      is_where_counted(saved, extra)
        and (every loss in shown.waiting { is_no_match(saved, loss, extra) })
        and (every loss in shown.unexplained { is_no_match(saved, loss, extra) })
    })
}

// Once both herds report, it's suggested in full, or else one of them has nothing left unmatched.
pub spec fn suggests_what_has_carried(saved: Saved, shown: Reckoning) -> Bool {
  every pairing: Pairing {
    Pairing { owner_id, finder_id, color } = pairing
    animals = carried_over(saved, pairing)
    if animals > 0 and has_reported(saved, owner_id) and has_reported(saved, finder_id) {
      (any suggestion in shown.suggestions {
        suggestion.pairing == pairing and suggestion.animals >= animals
      })
        or in_gaps(shown.waiting, owner_id, color) + in_gaps(shown.unexplained, owner_id, color)
          == 0
        or in_gaps(shown.unclaimed, finder_id, color) == 0
    }
  }
}

pub spec fn may_be_suggested(saved: Saved, suggestion: Suggestion) -> Bool {
  could_be_same(saved, suggestion.pairing)
    or (are_short_and_over(saved, suggestion.pairing)
      and suggestion.animals <= carried_over(saved, suggestion.pairing))
}

pub spec fn could_be_same(saved: Saved, pairing: Pairing) -> Bool {
  owner = saved.counts.get(pairing.owner_id) else return false
  finder = saved.counts.get(pairing.finder_id) else return false
  are_short_and_over(saved, pairing)
    and are_near(saved.register.borders, owner.pasture_id, finder.pasture_id)
    and not is_ruled_out(saved, pairing)
}

pub spec fn are_short_and_over(saved: Saved, pairing: Pairing) -> Bool {
  owner = saved.counts.get(pairing.owner_id) else return false
  finder = saved.counts.get(pairing.finder_id) else return false
  owner.differences.of(pairing.color) < 0 and finder.differences.of(pairing.color) > 0
}

// What the evening opened with for this pair, as a suggestion or in a return that's now called off,
// less what has gone from there into its own returns.
pub spec fn carried_over(saved: Saved, pairing: Pairing) -> Int {
  opening = saved.opening else return 0
  if is_ruled_out(saved, pairing) { return 0 }
  opening.suggestions.sum(it => if it.pairing == pairing { it.animals } else { 0 })
    + opening.holds.sum(it => if it.strays.pairing == pairing and saved.call_offs.has(it.id) {
      it.strays.animals
    } else {
      0
    })
    - saved.returns.values()
      .sum(it => if it.pairing == pairing { taken_from_carried(it, saved.day) } else { 0 })
}

// `carried` is none only in a return from before release 6.
pub spec fn taken_from_carried(it: Return, day: Date) -> Int {
  match it.carried {
    some(carried) => carried
    none => if it.first_match?.day == day { 0 } else { it.animals }
  }
}

pub spec fn is_ruled_out(saved: Saved, pairing: Pairing) -> Bool {
  (any _, ruling in saved.rulings { ruling.pairing == pairing })
    or (saved.opening is some(opening)
      and (every _, undoing in saved.undoings { undoing.pairing != pairing })
      and (any ruling in opening.rulings {
        ruling.pairing == pairing and covers_the_extras(saved, ruling)
      }))
}

// Its finder is silent, or has extras and none that are new. `gone_home` is only tested.
pub spec fn covers_the_extras(saved: Saved, ruling: CarriedRuling) -> Bool {
  opaque

  Pairing { finder_id, color, .. } = ruling.pairing
  count = saved.counts.get(finder_id) else return true
  gone = rulings.gone_home(saved).get((finder_id, color)) else 0
  1 <= off_by(count.differences, color, :over) <= ruling.extras - gone
}

// What's suggested on the next evening is still shown by this one's counts, and is either matched
// on it or no more than it opened with.
pub spec fn may_carry(saved: Saved, strays: Strays) -> Bool {
  is_shown_by_counts(saved, strays)
    and (could_be_same(saved, strays.pairing)
      or strays.animals <= carried_over(saved, strays.pairing))
}

pub spec fn is_shown_by_counts(saved: Saved, strays: Strays) -> Bool {
  Pairing { owner_id, finder_id, color } = strays.pairing
  (saved.counts.get(owner_id) is not some(owner)
      or strays.animals <= off_by(owner.differences, color, :short))
    and (saved.counts.get(finder_id) is not some(finder)
      or strays.animals <= off_by(finder.differences, color, :over))
}

spec fn is_no_match(saved: Saved, loss: Gap, extra: Gap) -> Bool {
  pairing = Pairing { owner_id: loss.herd_id, finder_id: extra.herd_id, color: loss.color }
  loss.color != extra.color or not could_be_same(saved, pairing)
}

pub spec fn is_where_counted(saved: Saved, gap: Gap) -> Bool {
  saved.counts.get(gap.herd_id) is some(count) and count.pasture_id == gap.pasture_id
}

// ## A herd that hasn't reported is never assumed complete

// A loss is never unexplained beside a silent herd, or while its finder is silent. No other waits.
pub spec fn waits_for_silent_herds(saved: Saved, shown: Reckoning) -> Bool {
  (every loss in shown.unexplained {
    is_where_counted(saved, loss) and not may_be_cleared_up(saved, loss)
  })
    and (every loss in shown.waiting {
      is_where_counted(saved, loss) and may_be_cleared_up(saved, loss)
    })
}

pub spec fn may_be_cleared_up(saved: Saved, loss: Gap) -> Bool {
  has_silent_neighbor(saved, loss.pasture_id)
    or (any pairing: Pairing {
      pairing.owner_id == loss.herd_id
        and pairing.color == loss.color
        and is_awaited(saved, pairing)
    })
}

pub spec fn is_awaited(saved: Saved, pairing: Pairing) -> Bool {
  carried_over(saved, pairing) > 0 and not has_reported(saved, pairing.finder_id)
}

pub spec fn has_silent_neighbor(saved: Saved, pasture_id: Str) -> Bool {
  borders = saved.register.borders
  any herd_id, herd in saved.register.herds {
    is_silent(saved, herd_id)
      and (are_near(borders, pasture_id, herd.home_id)
        or (saved.likely_pastures.get(herd_id) is some(likely)
          and are_near(borders, pasture_id, likely)))
  }
}

pub spec fn is_silent(saved: Saved, herd_id: Str) -> Bool {
  saved.register.herds.get(herd_id) is some(herd)
    and herd.is_due_on(saved.day)
    and not saved.counts.has(herd_id)
}

// Each herd is listed once, with its own count. One that has none is listed as silent.
pub spec fn shows_herds(saved: Saved, lines: [HerdLine]) -> Bool {
  lines.all_distinct(line => line.id)
    and (every line in lines { shows_herd(saved, line) })
    and (every id, herd in saved.register.herds {
      if saved.counts.has(id) or herd.is_due_on(saved.day) {
        any line in lines { line.id == id }
      }
    })
}

pub spec fn shows_herd(saved: Saved, line: HerdLine) -> Bool {
  count = saved.counts.get(line.id) else return is_silent(saved, line.id) and line.reported is none
  line.pasture_id == count.pasture_id and line.reported?.differences == some(count.differences)
}

// ## A stray counts as returned only when both herders confirm it

// The State's rules say that each word is the id of that herd's own herder.
pub spec fn both_have_confirmed(it: Return) -> Bool {
  it.owner_word is some(owner) and it.finder_word is some(finder) and owner != finder
}

pub spec fn shows_returns(begun: [Return], shown: [Handover]) -> Bool {
  shown.size == begun.size and (every at, it in begun { shows_return(it, shown[at]) })
}

pub spec fn shows_return(it: Return, shown: Handover) -> Bool {
  shown.pairing == it.pairing
    and shown.animals == it.animals
    and (shown.owner_name is none) == (it.owner_word is none)
    and (shown.finder_name is none) == (it.finder_word is none)
    and match shown.standing {
      :returned => both_have_confirmed(it)
      :awaiting(:owner) => it.owner_word is none
      :awaiting(:finder) => it.finder_word is none
    }
}

// ## The figures

pub spec fn are_the_figures(saved: Saved, shown: Reckoning, totals: Totals) -> Bool {
  counts_the_herds(saved, totals)
    and counts_the_animals(saved, shown, totals)
    and adds_up(saved, totals)
}

// So the page can't say that every herd has reported while one is silent.
pub spec fn counts_the_herds(saved: Saved, totals: Totals) -> Bool {
  herd_ids = saved.register.herds.keys()
  totals.reported == herd_ids.count(id => saved.counts.has(id))
    and totals.herds == totals.reported + herd_ids.count(id => is_silent(saved, id))
}

pub spec fn counts_the_animals(saved: Saved, shown: Reckoning, totals: Totals) -> Bool {
  begun = saved.returns.values()
  totals.returned == begun.sum(it => if both_have_confirmed(it) { it.animals } else { 0 })
    and totals.half_confirmed
      == begun.sum(it => if both_have_confirmed(it) { 0 } else { it.animals })
    and totals.in_earlier_returns
      == shown.held.sum(it => if has_reported(saved, it.strays.pairing.owner_id) {
        it.strays.animals
      } else {
        0
      })
    and totals.suggested == shown.suggestions.sum(suggestion => suggestion.animals)
    and totals.waiting == shown.waiting.sum(loss => loss.animals)
    and totals.unexplained == shown.unexplained.sum(loss => loss.animals)
}

// Every missing animal is in exactly one figure. What this supposes is checked on every save.
pub spec fn adds_up(saved: Saved, totals: Totals) -> Bool {
  if returns_are_covered(saved) {
    totals.missing
      == totals.returned
        + totals.half_confirmed
        + totals.in_earlier_returns
        + totals.suggested
        + totals.waiting
        + totals.unexplained
  } else {
    true
  }
}

pub spec fn returns_are_covered(saved: Saved) -> Bool {
  (every herd_id, _ in saved.counts { saved.register.herds.has(herd_id) })
    and (every herd_id: Text {
      covers(saved.counts.get(herd_id), saved.returns.values(), herd_id)
    })
}

// The herd got back no more than it was short, and handed over no more than it had extra.
pub spec fn covers(count: Count?, begun: [Return], herd_id: Str) -> Bool {
  every color: Color {
    covers_color(count, begun, herd_id, color, :short)
      and covers_color(count, begun, herd_id, color, :over)
  }
}

pub spec fn covers_color(
  count: Count?,
  begun: [Return],
  herd_id: Str,
  color: Color,
  direction: Direction,
) -> Bool {
  being_returned(begun, herd_id, color, direction)
    <= if count is some(it) { off_by(it.differences, color, direction) } else { 0 }
}
