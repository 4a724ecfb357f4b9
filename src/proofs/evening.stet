// What's proved of a reckoning speaks of the facts that it was given. These lemmas say the same of
// the saved rows.
part of evening

// `afresh` has only the new matches, and `shown` has what has carried over too.
spec fn is_put_together(carried: Carried, afresh: Reckoning, shown: Reckoning) -> Bool {
  identical(shown, Reckoning { ..afresh, held: carried.held, suggestions: shown.suggestions })
    and carry.are_joined(carried.suggested, afresh.suggestions, shown.suggestions)
}

proof fn each_animal_is_listed_once(
  saved: Saved,
  carried: Carried,
  facts: Facts,
  afresh: Reckoning,
  shown: Reckoning,
) {
  require are_the_facts(saved, facts) and reckoning.lists_each_animal_once(facts, afresh)
  require carry.accounts_for_each(saved, carried) and carry.are_suggested(saved, carried.suggested)
  require identical(facts.taken, carried.taken) and is_put_together(carried, afresh, shown)
  claim promises.lists_each_animal_once(saved, shown)

  prove every herd_id: Text {
    every color: Color {
      every direction: Direction {
        shown.lists(herd_id, color, direction)
            + (if promises.has_reported(saved, herd_id) {
              promises.in_holds(shown.held, herd_id, color, direction)
            } else {
              0
            })
          == promises.left_to_list(saved, herd_id, color, direction)
      }
    }
  } by {
    counted_once(facts, facts.counted, herd_id, color, direction)
    prove afresh.lists(herd_id, color, direction) == facts.left_open(herd_id, color, direction)
    prove shown.lists(herd_id, color, direction)
      == afresh.lists(herd_id, color, direction)
        + carry.in_strays(carried.suggested, herd_id, color, direction)
    if promises.has_reported(saved, herd_id) {
      prove saved.counts.get(herd_id) is some(count)
        and facts.left_open(herd_id, color, direction) == max(
          0,
          reckoning.off_by(count.differences, color, direction)
            - reckoning.in_taken(carried.taken, herd_id, color, direction),
        )
    } else {
      prove facts.left_open(herd_id, color, direction) == 0
      prove every it in carried.suggested {
        not reckoning.is_about(it.pairing, herd_id, color, direction)
      }

      prove carry.in_strays(carried.suggested, herd_id, color, direction) == 0
    }
  }
}

proof fn held_animals_are_not_offered(saved: Saved, carried: Carried, shown: Reckoning) {
  require promises.lists_each_animal_once(saved, shown)
  require carry.holds_go_first(saved, carried.held) and identical(shown.held, carried.held)
  claim promises.offers_nothing_that_is_held(saved, shown)
}

proof fn carried_strays_are_suggested(
  saved: Saved,
  carried: Carried,
  afresh: Reckoning,
  shown: Reckoning,
) {
  require promises.lists_each_animal_once(saved, shown) and is_put_together(carried, afresh, shown)
  require carry.accounts_for_each(saved, carried) and carry.suggests_each(saved, carried)
  claim promises.suggests_what_has_carried(saved, shown)

  prove every herd_id: Text {
    every color: Color {
      every direction: Direction {
        taken = reckoning.in_taken(carried.taken, herd_id, color, direction)
        not promises.has_reported(saved, herd_id)
          or carry.fits(saved, herd_id, color, direction, taken + 1)
          or shown.lists(herd_id, color, direction)
            == reckoning.in_suggestions(shown.suggestions, herd_id, color, direction)
      }
    }
  }
}

proof fn counted_once(
  facts: Facts,
  counted: [Counted],
  herd_id: Str,
  color: Color,
  direction: Direction,
) {
  require counted.all_distinct(herd => herd.herd_id)

  spec left = counted.sum(herd => if herd.herd_id == herd_id {
    facts.left_of(herd, color, direction)
  } else {
    0
  })

  claim every herd in counted {
    if herd.herd_id == herd_id { left == facts.left_of(herd, color, direction) }
  }

  claim if (every herd in counted { herd.herd_id != herd_id }) { left == 0 }

  if counted.size > 0 {
    counted_once(facts, counted[..counted.size - 1], herd_id, color, direction)
  }
}

proof fn just_the_matches_are_suggested(
  saved: Saved,
  carried: Carried,
  facts: Facts,
  afresh: Reckoning,
  shown: Reckoning,
) {
  require are_the_facts(saved, facts)
  require carry.are_suggested(saved, carried.suggested) and is_put_together(carried, afresh, shown)
  require reckoning.suggests_what_it_may(facts, afresh)
  require reckoning.leaves_no_match_unsuggested(facts, afresh)
  require reckoning.tells_losses_apart(facts, afresh)
  claim promises.suggests_just_the_matches(saved, shown)

  prove every suggestion in afresh.suggestions { promises.could_be_same(saved, suggestion.pairing) }
  prove every loss in shown.waiting { promises.is_where_counted(saved, loss) }
  prove every loss in shown.unexplained { promises.is_where_counted(saved, loss) }
}

proof fn silent_herds_are_waited_for(saved: Saved, facts: Facts, shown: Reckoning) {
  require are_the_facts(saved, facts) and reckoning.tells_losses_apart(facts, shown)
  claim promises.waits_for_silent_herds(saved, shown)
}

// The counts show all of a suggestion's animals, since each is listed once.
pub proof fn a_suggestion_may_carry(
  saved: Saved,
  shown: Reckoning,
  suggestion: Suggestion,
  strays: Strays,
) {
  require promises.lists_each_animal_once(saved, shown)
    and promises.suggests_just_the_matches(saved, shown)
  require shown.suggestions.has(suggestion)
    and strays.pairing == suggestion.pairing
    and strays.animals == suggestion.animals
  claim promises.may_carry(saved, strays)

  Pairing { owner_id, finder_id, color } = suggestion.pairing
  prove suggestion.animals
    <= reckoning.in_suggestions(shown.suggestions, owner_id, color, :short)
    <= shown.lists(owner_id, color, :short)
  prove suggestion.animals
    <= reckoning.in_suggestions(shown.suggestions, finder_id, color, :over)
    <= shown.lists(finder_id, color, :over)
  prove shown.lists(owner_id, color, :short)
    <= promises.left_to_list(saved, owner_id, color, :short)
  prove shown.lists(finder_id, color, :over)
    <= promises.left_to_list(saved, finder_id, color, :over)
}

// ## The figures add up, since each herd's do

spec fn is_among(herds: [Counted], herd_id: Str) -> Bool {
  herds.any(herd => herd.herd_id == herd_id)
}

spec fn owed_to(herds: [Counted], taken: [Taken]) -> Int {
  taken.sum(it => if is_among(herds, it.pairing.owner_id) { it.animals } else { 0 })
}

spec fn lost_by(herds: [Counted], gaps: [Gap]) -> Int {
  gaps.sum(gap => if is_among(herds, gap.herd_id) { gap.animals } else { 0 })
}

spec fn short_in(herds: [Counted]) -> Int {
  herds.sum(herd => Color.all.sum(color => max(0, -Int(herd.differences.of(color)))))
}

spec fn begun(saved: Saved) -> [Taken] {
  saved.returns.values().map(it => Taken { pairing: it.pairing, animals: it.animals })
}

spec fn held(shown: Reckoning) -> [Taken] {
  shown.held.map(it => Taken { pairing: it.strays.pairing, animals: it.strays.animals })
}

spec fn suggested(shown: Reckoning) -> [Taken] {
  shown.suggestions.map(it => Taken { pairing: it.pairing, animals: it.animals })
}

spec fn placed(herds: [Counted], saved: Saved, shown: Reckoning) -> Int {
  owed_to(herds, begun(saved))
    + owed_to(herds, held(shown))
    + owed_to(herds, suggested(shown))
    + lost_by(herds, shown.waiting)
    + lost_by(herds, shown.unexplained)
}

proof fn one_more_owner(earlier: [Counted], herds: [Counted], herd_id: Str, taken: [Taken]) {
  require not is_among(earlier, herd_id)
  require every id: Text {
    is_among(herds, id) == (is_among(earlier, id) or id == herd_id)
  }

  claim owed_to(herds, taken)
    == owed_to(earlier, taken)
      + Color.all.sum(color => reckoning.in_taken(taken, herd_id, color, :short))

  if taken.size > 0 {
    one_more_owner(earlier, herds, herd_id, taken[..taken.size - 1])
  }
}

proof fn one_more_loser(earlier: [Counted], herds: [Counted], herd_id: Str, gaps: [Gap]) {
  require not is_among(earlier, herd_id)
  require every id: Text {
    is_among(herds, id) == (is_among(earlier, id) or id == herd_id)
  }

  claim lost_by(herds, gaps)
    == lost_by(earlier, gaps) + Color.all.sum(color => reckoning.in_gaps(gaps, herd_id, color))

  if gaps.size > 0 {
    one_more_loser(earlier, herds, herd_id, gaps[..gaps.size - 1])
  }
}

spec fn is_all_placed(herd: Counted, saved: Saved, shown: Reckoning) -> Bool {
  every color: Color {
    reckoning.in_taken(begun(saved), herd.herd_id, color, :short)
        + reckoning.in_taken(held(shown), herd.herd_id, color, :short)
        + reckoning.in_taken(suggested(shown), herd.herd_id, color, :short)
        + reckoning.in_gaps(shown.waiting, herd.herd_id, color)
        + reckoning.in_gaps(shown.unexplained, herd.herd_id, color)
      == max(0, -Int(herd.differences.of(color)))
  }
}

proof fn herds_add_up(herds: [Counted], saved: Saved, shown: Reckoning) {
  require herds.all_distinct(herd => herd.herd_id)
  require every herd in herds { is_all_placed(herd, saved, shown) }
  claim short_in(herds) == placed(herds, saved, shown)

  if herds.size > 0 {
    (earlier, last) = (herds[..herds.size - 1], herds[herds.size - 1])
    herds_add_up(earlier, saved, shown)

    one_more_owner(earlier, herds, last.herd_id, begun(saved))
    one_more_owner(earlier, herds, last.herd_id, held(shown))
    one_more_owner(earlier, herds, last.herd_id, suggested(shown))
    one_more_loser(earlier, herds, last.herd_id, shown.waiting)
    one_more_loser(earlier, herds, last.herd_id, shown.unexplained)
  }
}

proof fn the_figures_add_up(saved: Saved, facts: Facts, shown: Reckoning) {
  require are_the_facts(saved, facts) and promises.are_kept(saved, shown)
  claim if promises.returns_are_covered(saved) {
    short_in(facts.counted)
      == saved.returns.values().sum(it => it.animals)
        + shown.held.sum(it => if promises.has_reported(saved, it.strays.pairing.owner_id) {
          it.strays.animals
        } else {
          0
        })
        + shown.suggestions.sum(suggestion => suggestion.animals)
        + shown.waiting.sum(loss => loss.animals)
        + shown.unexplained.sum(loss => loss.animals)
  }

  if promises.returns_are_covered(saved) {
    prove every herd in facts.counted { is_all_placed(herd, saved, shown) } by {
      prove every color: Color {
        reckoning.in_taken(begun(saved), herd.herd_id, color, :short)
            == promises.being_returned(saved.returns.values(), herd.herd_id, color, :short)
          and reckoning.in_taken(held(shown), herd.herd_id, color, :short)
            == promises.in_holds(shown.held, herd.herd_id, color, :short)
          and reckoning.in_taken(suggested(shown), herd.herd_id, color, :short)
            == reckoning.in_suggestions(shown.suggestions, herd.herd_id, color, :short)
      }

      prove promises.covers(saved.counts.get(herd.herd_id), saved.returns.values(), herd.herd_id)
    }

    herds_add_up(facts.counted, saved, shown)
    prove every it in begun(saved) { is_among(facts.counted, it.pairing.owner_id) } by {
      prove reckoning.in_taken(begun(saved), it.pairing.owner_id, it.pairing.color, :short) > 0
      prove promises.being_returned(
        saved.returns.values(),
        it.pairing.owner_id,
        it.pairing.color,
        :short,
      ) > 0
      prove promises.covers(
        saved.counts.get(it.pairing.owner_id),
        saved.returns.values(),
        it.pairing.owner_id,
      )
      prove saved.counts.has(it.pairing.owner_id)
    }

    prove every suggestion in shown.suggestions {
      is_among(facts.counted, suggestion.pairing.owner_id)
    }

    prove every loss in shown.waiting { is_among(facts.counted, loss.herd_id) }
    prove every loss in shown.unexplained { is_among(facts.counted, loss.herd_id) }
    prove owed_to(facts.counted, begun(saved)) == saved.returns.values().sum(it => it.animals)
    prove every id: Text {
      is_among(facts.counted, id) == promises.has_reported(saved, id)
    }

    prove owed_to(facts.counted, held(shown))
      == shown.held.sum(it => if promises.has_reported(saved, it.strays.pairing.owner_id) {
        it.strays.animals
      } else {
        0
      })

    prove owed_to(facts.counted, suggested(shown))
      == shown.suggestions.sum(suggestion => suggestion.animals)
    prove lost_by(facts.counted, shown.waiting) == shown.waiting.sum(loss => loss.animals)
    prove lost_by(facts.counted, shown.unexplained) == shown.unexplained.sum(loss => loss.animals)
  }
}
