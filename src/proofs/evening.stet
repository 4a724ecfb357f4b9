// What's proved of a reckoning speaks of the facts that it was given. These lemmas say the same of
// the saved rows.
part of evening

proof fn each_animal_is_listed_once(saved: Saved, facts: Facts, shown: Reckoning) {
  require are_the_facts(saved, facts) and reckoning.lists_each_animal_once(facts, shown)
  claim promises.lists_each_animal_once(saved, shown)

  prove every herd_id: Text {
    every color: Color {
      every direction: Direction {
        shown.lists(herd_id, color, direction)
          == promises.left_to_list(saved, herd_id, color, direction)
      }
    }
  } by {
    counted_once(facts, facts.counted, herd_id, color, direction)
    prove reckoning.in_leads(facts.spoken_for, herd_id, color, direction)
      == promises.being_returned(saved.returns.values(), herd_id, color, direction)
  }
}

proof fn counted_once(
  facts: Facts,
  counted: [Counted],
  herd_id: Str,
  color: Color,
  direction: Direction,
) {
  require counted.all_distinct(herd => herd.herd_id)

  spec left = counted.sum(herd => if herd.herd_id == herd_id {
    facts.left_of(herd, color, direction)
  } else {
    0
  })

  claim every herd in counted {
    if herd.herd_id == herd_id { left == facts.left_of(herd, color, direction) }
  }

  claim if (every herd in counted { herd.herd_id != herd_id }) { left == 0 }

  if counted.size > 0 {
    counted_once(facts, counted[..counted.size - 1], herd_id, color, direction)
  }
}

proof fn just_the_matches_are_suggested(saved: Saved, facts: Facts, shown: Reckoning) {
  require are_the_facts(saved, facts)
  require reckoning.suggests_what_it_may(facts, shown)
  require reckoning.leaves_no_match_unsuggested(facts, shown)
  require reckoning.tells_losses_apart(facts, shown)
  claim promises.suggests_just_the_matches(saved, shown)

  prove every loss in shown.waiting { promises.is_where_counted(saved, loss) }
  prove every loss in shown.unexplained { promises.is_where_counted(saved, loss) }
}

proof fn silent_herds_are_waited_for(saved: Saved, facts: Facts, shown: Reckoning) {
  require are_the_facts(saved, facts) and reckoning.tells_losses_apart(facts, shown)
  claim promises.waits_for_silent_herds(saved, shown)
}

// ## The figures add up, since each herd's do

spec fn is_among(herds: [Counted], herd_id: Str) -> Bool {
  herds.any(herd => herd.herd_id == herd_id)
}

spec fn owed_to(herds: [Counted], leads: [Lead]) -> Int {
  leads.sum(lead => if is_among(herds, lead.pairing.owner_id) { lead.animals } else { 0 })
}

spec fn lost_by(herds: [Counted], gaps: [Gap]) -> Int {
  gaps.sum(gap => if is_among(herds, gap.herd_id) { gap.animals } else { 0 })
}

spec fn short_in(herds: [Counted]) -> Int {
  herds.sum(herd => Color.all.sum(color => max(0, -Int(herd.differences.of(color)))))
}

spec fn placed(herds: [Counted], facts: Facts, shown: Reckoning) -> Int {
  owed_to(herds, facts.spoken_for)
    + owed_to(herds, shown.leads)
    + lost_by(herds, shown.waiting)
    + lost_by(herds, shown.unexplained)
}

proof fn one_more_owner(earlier: [Counted], herds: [Counted], herd_id: Str, leads: [Lead]) {
  require not is_among(earlier, herd_id)
  require every id: Text {
    is_among(herds, id) == (is_among(earlier, id) or id == herd_id)
  }

  claim owed_to(herds, leads)
    == owed_to(earlier, leads)
      + Color.all.sum(color => reckoning.in_leads(leads, herd_id, color, :short))

  if leads.size > 0 {
    one_more_owner(earlier, herds, herd_id, leads[..leads.size - 1])
  }
}

proof fn one_more_loser(earlier: [Counted], herds: [Counted], herd_id: Str, gaps: [Gap]) {
  require not is_among(earlier, herd_id)
  require every id: Text {
    is_among(herds, id) == (is_among(earlier, id) or id == herd_id)
  }

  claim lost_by(herds, gaps)
    == lost_by(earlier, gaps) + Color.all.sum(color => reckoning.in_gaps(gaps, herd_id, color))

  if gaps.size > 0 {
    one_more_loser(earlier, herds, herd_id, gaps[..gaps.size - 1])
  }
}

spec fn is_all_placed(herd: Counted, facts: Facts, shown: Reckoning) -> Bool {
  every color: Color {
    reckoning.in_leads(facts.spoken_for, herd.herd_id, color, :short)
        + shown.lists(herd.herd_id, color, :short)
      == max(0, -Int(herd.differences.of(color)))
  }
}

proof fn herds_add_up(herds: [Counted], facts: Facts, shown: Reckoning) {
  require herds.all_distinct(herd => herd.herd_id)
  require every herd in herds { is_all_placed(herd, facts, shown) }
  claim short_in(herds) == placed(herds, facts, shown)

  if herds.size > 0 {
    (earlier, last) = (herds[..herds.size - 1], herds[herds.size - 1])
    herds_add_up(earlier, facts, shown)

    one_more_owner(earlier, herds, last.herd_id, facts.spoken_for)
    one_more_owner(earlier, herds, last.herd_id, shown.leads)
    one_more_loser(earlier, herds, last.herd_id, shown.waiting)
    one_more_loser(earlier, herds, last.herd_id, shown.unexplained)
  }
}

proof fn the_figures_add_up(saved: Saved, facts: Facts, shown: Reckoning) {
  require are_the_facts(saved, facts) and promises.are_kept(saved, shown)
  claim if promises.returns_are_covered(saved) {
    short_in(facts.counted)
      == saved.returns.values().sum(it => it.animals)
        + shown.leads.sum(lead => lead.animals)
        + shown.waiting.sum(loss => loss.animals)
        + shown.unexplained.sum(loss => loss.animals)
  }

  if promises.returns_are_covered(saved) {
    prove every herd in facts.counted { is_all_placed(herd, facts, shown) } by {
      prove every color: Color {
        reckoning.in_leads(facts.spoken_for, herd.herd_id, color, :short)
          == promises.being_returned(saved.returns.values(), herd.herd_id, color, :short)
      }

      prove promises.covers(saved.counts.get(herd.herd_id), saved.returns.values(), herd.herd_id)
    }

    herds_add_up(facts.counted, facts, shown)
    prove every lead in facts.spoken_for { is_among(facts.counted, lead.pairing.owner_id) } by {
      prove reckoning.in_leads(facts.spoken_for, lead.pairing.owner_id, lead.pairing.color, :short)
        > 0
      prove promises.being_returned(
        saved.returns.values(),
        lead.pairing.owner_id,
        lead.pairing.color,
        :short,
      ) > 0
      prove promises.covers(
        saved.counts.get(lead.pairing.owner_id),
        saved.returns.values(),
        lead.pairing.owner_id,
      )
      prove saved.counts.has(lead.pairing.owner_id)
    }

    prove every lead in shown.leads { is_among(facts.counted, lead.pairing.owner_id) }
    prove every loss in shown.waiting { is_among(facts.counted, loss.herd_id) }
    prove every loss in shown.unexplained { is_among(facts.counted, loss.herd_id) }
    prove owed_to(facts.counted, facts.spoken_for) == saved.returns.values().sum(it => it.animals)
    prove owed_to(facts.counted, shown.leads) == shown.leads.sum(lead => lead.animals)
    prove lost_by(facts.counted, shown.waiting) == shown.waiting.sum(loss => loss.animals)
    prove lost_by(facts.counted, shown.unexplained) == shown.unexplained.sum(loss => loss.animals)
  }
}
