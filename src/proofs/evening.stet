// What's proved of a reckoning speaks of the facts that it was given. These lemmas say the same of
// the saved rows.
part of evening

proof fn each_animal_is_listed_once(saved: Saved, facts: Facts, shown: Reckoning) {
  require are_the_facts(saved, facts) and reckoning.lists_each_animal_once(facts, shown)
  claim promises.lists_each_animal_once(saved, shown)

  prove every herd_id: Text {
    every color: Color {
      every direction: Direction {
        shown.lists(herd_id, color, direction)
          == promises.left_to_list(saved, herd_id, color, direction)
      }
    }
  } by {
    counted_once(facts, facts.counted, herd_id, color, direction)
    prove reckoning.in_leads(facts.spoken_for, herd_id, color, direction)
      == promises.being_returned(saved, herd_id, color, direction)
    prove shown.lists(herd_id, color, direction) == facts.left_open(herd_id, color, direction)
  }
}

proof fn counted_once(
  facts: Facts,
  counted: [Counted],
  herd_id: Str,
  color: Color,
  direction: Direction,
) {
  require counted.all_distinct(herd => herd.herd_id)

  spec left = counted.sum(herd => if herd.herd_id == herd_id {
    facts.left_of(herd, color, direction)
  } else {
    0
  })

  claim every herd in counted {
    if herd.herd_id == herd_id { left == facts.left_of(herd, color, direction) }
  }

  claim if (every herd in counted { herd.herd_id != herd_id }) { left == 0 }

  if counted.size > 0 {
    counted_once(facts, counted[..counted.size - 1], herd_id, color, direction)
  }
}

proof fn just_the_matches_are_suggested(saved: Saved, facts: Facts, shown: Reckoning) {
  require are_the_facts(saved, facts)
  require reckoning.suggests_what_it_may(facts, shown)
  require reckoning.leaves_no_match_unsuggested(facts, shown)
  require reckoning.tells_losses_apart(facts, shown)
  claim promises.suggests_just_the_matches(saved, shown)

  prove every lead in shown.leads { promises.could_be_same(saved, lead.pairing) }
  prove every extra in shown.unclaimed { promises.is_where_counted(saved, extra) }
  prove every loss in shown.waiting { promises.is_where_counted(saved, loss) }
  prove every loss in shown.unexplained { promises.is_where_counted(saved, loss) }
}

proof fn silent_herds_are_waited_for(saved: Saved, facts: Facts, shown: Reckoning) {
  require are_the_facts(saved, facts) and reckoning.tells_losses_apart(facts, shown)
  claim promises.waits_for_silent_herds(saved, shown)

  prove every pasture_id: Text {
    if reckoning.has_silent_neighbor(facts, pasture_id) {
      promises.has_silent_neighbor(saved, pasture_id)
    }
  }

  prove every pasture_id: Text {
    if promises.has_silent_neighbor(saved, pasture_id) {
      reckoning.has_silent_neighbor(facts, pasture_id)
    }
  }
}
