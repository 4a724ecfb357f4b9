// The brief's rules, as they're claimed of an evening. They speak only of what's saved and what's
// shown, so that they share no slip with the code that lies between the two.
import ../share/fleece { Color }
import ./board { Board, HerdLine }
import ./evening { Saved, Totals }
import ./matching { Gap, Pairing }
import ./reckoning { Direction, Reckoning, is_about, off_by }
import ./register { are_near }
import ./returns { Handover }
import ./state { Count, Return }

// All that's below, of what's sent to the page.
pub spec fn shows_evening(saved: Saved, board: Board) -> Bool {
  are_kept(saved, board.reckoning)
    and shows_herds(saved, board.herds)
    and shows_returns(saved.returns.values(), board.returns)
    and are_the_figures(saved, board.reckoning, board.totals)
}

pub spec fn are_kept(saved: Saved, shown: Reckoning) -> Bool {
  lists_each_animal_once(saved, shown)
    and suggests_just_the_matches(saved, shown)
    and waits_for_silent_herds(saved, shown)
}

// ## An extra animal is offered against only one shortage

// None that's being returned is offered again, and none is left out. A silent herd has none.
pub spec fn lists_each_animal_once(saved: Saved, shown: Reckoning) -> Bool {
  every herd_id: Text {
    every color: Color {
      every direction: Direction {
        shown.lists(herd_id, color, direction) == left_to_list(saved, herd_id, color, direction)
      }
    }
  }
}

pub spec fn left_to_list(saved: Saved, herd_id: Str, color: Color, direction: Direction) -> Int {
  count = saved.counts.get(herd_id) else return 0
  if not saved.register.herds.has(herd_id) { return 0 }
  max(
    0,
    off_by(count.differences, color, direction)
      - being_returned(saved.returns.values(), herd_id, color, direction),
  )
}

pub spec fn being_returned(
  begun: [Return],
  herd_id: Str,
  color: Color,
  direction: Direction,
) -> Int {
  begun.sum(it => if is_about(it.pairing, herd_id, color, direction) { it.animals } else { 0 })
}

// ## It's of the same color, from the same or an adjoining pasture

// Whatever is suggested could be so, and no loss is listed beside an extra that could be it.
pub spec fn suggests_just_the_matches(saved: Saved, shown: Reckoning) -> Bool {
  (every lead in shown.leads { could_be_same(saved, lead.pairing) })
    and (every extra in shown.unclaimed {
      is_where_counted(saved, extra)
        and (every loss in shown.waiting { is_no_match(saved, loss, extra) })
        and (every loss in shown.unexplained { is_no_match(saved, loss, extra) })
    })
}

pub spec fn could_be_same(saved: Saved, pairing: Pairing) -> Bool {
  owner = saved.counts.get(pairing.owner_id) else return false
  finder = saved.counts.get(pairing.finder_id) else return false
  owner.differences.of(pairing.color) < 0
    and finder.differences.of(pairing.color) > 0
    and are_near(saved.register.borders, owner.pasture_id, finder.pasture_id)
    and (every _, dismissal in saved.dismissals { dismissal.pairing != pairing })
}

spec fn is_no_match(saved: Saved, loss: Gap, extra: Gap) -> Bool {
  pairing = Pairing { owner_id: loss.herd_id, finder_id: extra.herd_id, color: loss.color }
  loss.color != extra.color or not could_be_same(saved, pairing)
}

pub spec fn is_where_counted(saved: Saved, gap: Gap) -> Bool {
  saved.counts.get(gap.herd_id) is some(count) and count.pasture_id == gap.pasture_id
}

// ## A herd that hasn't reported is never assumed complete

// A loss beside a silent herd is never unexplained, and no other is left waiting.
pub spec fn waits_for_silent_herds(saved: Saved, shown: Reckoning) -> Bool {
  (every loss in shown.unexplained {
    is_where_counted(saved, loss) and not has_silent_neighbor(saved, loss.pasture_id)
  })
    and (every loss in shown.waiting {
      is_where_counted(saved, loss) and has_silent_neighbor(saved, loss.pasture_id)
    })
}

pub spec fn has_silent_neighbor(saved: Saved, pasture_id: Str) -> Bool {
  borders = saved.register.borders
  any herd_id, herd in saved.register.herds {
    is_silent(saved, herd_id)
      and (are_near(borders, pasture_id, herd.home_id)
        or (saved.likely_pastures.get(herd_id) is some(likely)
          and are_near(borders, pasture_id, likely)))
  }
}

pub spec fn is_silent(saved: Saved, herd_id: Str) -> Bool {
  saved.register.herds.get(herd_id) is some(herd)
    and herd.is_due_on(saved.day)
    and not saved.counts.has(herd_id)
}

// Each herd is listed once, with its own count. One that has none is listed as silent.
pub spec fn shows_herds(saved: Saved, lines: [HerdLine]) -> Bool {
  lines.all_distinct(line => line.id)
    and (every line in lines { shows_herd(saved, line) })
    and (every id, herd in saved.register.herds {
      if saved.counts.has(id) or herd.is_due_on(saved.day) {
        any line in lines { line.id == id }
      }
    })
}

pub spec fn shows_herd(saved: Saved, line: HerdLine) -> Bool {
  count = saved.counts.get(line.id) else return is_silent(saved, line.id) and line.reported is none
  line.pasture_id == count.pasture_id and line.reported?.differences == some(count.differences)
}

// ## A stray counts as returned only when both herders confirm it

// The State's rules say that each word is the id of that herd's own herder.
pub spec fn both_have_confirmed(it: Return) -> Bool {
  it.owner_word is some(owner) and it.finder_word is some(finder) and owner != finder
}

pub spec fn shows_returns(begun: [Return], shown: [Handover]) -> Bool {
  shown.size == begun.size and (every at, it in begun { shows_return(it, shown[at]) })
}

pub spec fn shows_return(it: Return, shown: Handover) -> Bool {
  shown.pairing == it.pairing
    and shown.animals == it.animals
    and (shown.owner_name is none) == (it.owner_word is none)
    and (shown.finder_name is none) == (it.finder_word is none)
    and match shown.standing {
      :returned => both_have_confirmed(it)
      :awaiting(:owner) => it.owner_word is none
      :awaiting(:finder) => it.finder_word is none
    }
}

// ## The figures

pub spec fn are_the_figures(saved: Saved, shown: Reckoning, totals: Totals) -> Bool {
  counts_the_herds(saved, totals)
    and counts_the_animals(saved, shown, totals)
    and adds_up(saved, totals)
}

// So the page can't say that every herd has reported while one is silent.
pub spec fn counts_the_herds(saved: Saved, totals: Totals) -> Bool {
  herd_ids = saved.register.herds.keys()
  totals.reported == herd_ids.count(id => saved.counts.has(id))
    and totals.herds == totals.reported + herd_ids.count(id => is_silent(saved, id))
}

pub spec fn counts_the_animals(saved: Saved, shown: Reckoning, totals: Totals) -> Bool {
  begun = saved.returns.values()
  totals.returned == begun.sum(it => if both_have_confirmed(it) { it.animals } else { 0 })
    and totals.half_confirmed
      == begun.sum(it => if both_have_confirmed(it) { 0 } else { it.animals })
    and totals.suggested == shown.leads.sum(lead => lead.animals)
    and totals.waiting == shown.waiting.sum(loss => loss.animals)
    and totals.unexplained == shown.unexplained.sum(loss => loss.animals)
}

// Every missing animal is in exactly one figure. What this supposes is checked on every save.
pub spec fn adds_up(saved: Saved, totals: Totals) -> Bool {
  if returns_are_covered(saved) {
    totals.missing
      == totals.returned
        + totals.half_confirmed
        + totals.suggested
        + totals.waiting
        + totals.unexplained
  } else {
    true
  }
}

pub spec fn returns_are_covered(saved: Saved) -> Bool {
  (every herd_id, _ in saved.counts { saved.register.herds.has(herd_id) })
    and (every herd_id: Text {
      covers(saved.counts.get(herd_id), saved.returns.values(), herd_id)
    })
}

// The herd got back no more than it was short, and handed over no more than it had extra.
pub spec fn covers(count: Count?, begun: [Return], herd_id: Str) -> Bool {
  every color: Color {
    covers_color(count, begun, herd_id, color, :short)
      and covers_color(count, begun, herd_id, color, :over)
  }
}

pub spec fn covers_color(
  count: Count?,
  begun: [Return],
  herd_id: Str,
  color: Color,
  direction: Direction,
) -> Bool {
  being_returned(begun, herd_id, color, direction)
    <= if count is some(it) { off_by(it.differences, color, direction) } else { 0 }
}
