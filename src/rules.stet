// What each rule in rule_list.stet means, in the same order. state.tests breaks each on purpose.
part of state

fn is_coordinator(tx: Tx) -> Bool { tx.role >= Role.coordinator.rank() }

fn is_herder(before: State, tx: Tx, herd_id: Str) -> Bool {
  before.register_on(open_evening(tx.now)).is_herder(tx.user_id, herd_id)
}

// Someone who has taken over a herd can't know what the herder before them got back or handed over.
fn answers_for(before: State, tx: Tx, day: Date, herd_id: Str) -> Bool {
  kept_by = before.last_keeper(day, herd_id)
  is_herder(before, tx, herd_id) and (kept_by is none or kept_by == tx.user_id)
}

fn has_a_say(before: State, tx: Tx, day: Date, pairing: Pairing) -> Bool {
  is_coordinator(tx)
    or answers_for(before, tx, day, pairing.owner_id)
    or answers_for(before, tx, day, pairing.finder_id)
}

// ## People and the register

fn names_are_own(before: State, after: State, tx: Tx) -> Bool {
  is_coordinator(tx) or after.names.all_changes(before.names, (id, _, _) => id == tx.user_id)
}

fn phones_are_own(before: State, after: State, tx: Tx) -> Bool {
  after.phones.all_changes(before.phones, (id, _, phone) => {
    id == tx.user_id and (phone is not some(given) or given.owner == id)
  })
}

fn register_is_the_coordinators(before: State, after: State, tx: Tx) -> Bool {
  after.registers.all_changes(before.registers, (day, _, _) => {
    is_coordinator(tx) and day == open_evening(tx.now)
  })
}

// Otherwise its count and its returns would drop off the board.
fn herds_are_never_deleted(before: State, after: State) -> Bool {
  after.registers.all_changes(before.registers, (day, _, changed) => {
    register = changed else return false
    before.register_on(day).herds.all((id, _) => register.herds.has(id))
  })
}

// Otherwise a herd that hasn't reported would pass for complete.
fn herds_stay_due(before: State, after: State) -> Bool {
  after.registers.all_changes(before.registers, (day, _, changed) => {
    register = changed else return false
    before.register_on(day).herds.all((id, herd) => {
      not herd.is_due_on(day) or (register.herds.get(id) is some(kept) and kept.is_due_on(day))
    })
  })
}

// Otherwise a herd that's left with nobody would pass for one that nobody had kept all evening.
fn keepers_are_remembered(before: State, after: State, tx: Tx) -> Bool {
  none_is_forgotten = after.registers.all_changes(before.registers, (day, _, changed) => {
    (was, register) = (before.register_on(day), changed else return false)
    was.herds.all((id, _) => {
      was.keeper_of(id) is none
        or register.keeper_of(id) is not none
        or after.former_keepers.get((day, id)) == was.keeper_of(id)
    })
  })

  none_is_made_up = after.former_keepers.all_changes(before.former_keepers, ((day, id), _, row) => {
    day == open_evening(tx.now)
      and row is some(user_id)
      and before.register_on(day).is_herder(user_id, id)
  })

  none_is_forgotten and (none_is_made_up or is_the_upgrade(before, after, tx))
}

fn names_are_distinct(before: State, after: State) -> Bool {
  after.registers.all_changes(
    before.registers,
    (_, _, register) => register?.has_distinct_names() != false,
  )
}

// ## Counts

fn counts_are_own(before: State, after: State, tx: Tx) -> Bool {
  after.counts.all_changes(before.counts, ((_, herd_id), _, _) => {
    is_coordinator(tx) or is_herder(before, tx, herd_id)
  })
}

// Only a count's differences may change under its sender's name, when it's compared again.
fn counts_are_signed(before: State, after: State, tx: Tx) -> Bool {
  after.counts.all_changes(before.counts, (_, old_count, new_count) => {
    count = new_count else return true
    count.sender_id == tx.user_id
      or (old_count is some(sent) and count == Count { ..sent, differences: count.differences })
  })
}

fn notes_are_signed(before: State, after: State, tx: Tx) -> Bool {
  after.counts.all_changes(before.counts, (_, old_count, new_count) => {
    count = new_count else return true
    if old_count is some(sent) and sent.note == count.note {
      count.note_writer_id == sent.note_writer_id
    } else {
      count.note_writer_id == tx.user_id
    }
  })
}

// This can be broken from either side, by sending a count or by removing a pasture.
fn counts_are_on_the_map(before: State, after: State) -> Bool {
  by_counts = after.counts.all_changes(before.counts, ((day, _), _, new_count) => {
    new_count is not some(count) or after.register_on(day).pastures.has(count.pasture_id)
  })

  by_register = after.registers.all_changes(before.registers, (day, _, _) => {
    pastures = after.register_on(day).pastures
    after.counts.all().under(day).values().all(count => pastures.has(count.pasture_id))
  })

  by_counts and by_register
}

fn counts_are_tonights(before: State, after: State, tx: Tx) -> Bool {
  after.counts.all_changes(before.counts, ((day, _), _, _) => day == open_evening(tx.now))
}

fn held_numbers_are_own(before: State, after: State, tx: Tx) -> Bool {
  after.held_numbers.all_changes(before.held_numbers, ((day, herd_id), _, numbers) => {
    day == open_evening(tx.now)
      and (is_coordinator(tx) or is_herder(before, tx, herd_id))
      and (numbers is not some(held) or held.expected.owner == herd_id)
  })
}

// ## Returns

// A word is given for one number. So once that changes, none of the earlier words can stay.
fn for_same_number(old_return: Return?, animals: Animals) -> Return? {
  if old_return?.animals == animals { old_return } else { none }
}

fn words_are_own(before: State, after: State, tx: Tx) -> Bool {
  after.returns.all_changes(before.returns, ((day, _), old_return, new_return) => {
    Return { pairing, animals, owner_word, finder_word, .. } = new_return else return true
    earlier = for_same_number(old_return, animals)
    by_owner = owner_word == tx.user_id and answers_for(before, tx, day, pairing.owner_id)
    by_finder = finder_word == tx.user_id and answers_for(before, tx, day, pairing.finder_id)
    (by_owner or owner_word == earlier?.owner_word)
      and (by_finder or finder_word == earlier?.finder_word)
  })
}

// She chooses who keeps each herd, so keeping one now doesn't show that she saw its animals.
fn no_word_for_a_borrowed_herd(before: State, after: State, tx: Tx) -> Bool {
  not is_coordinator(tx)
    or after.returns.all_changes(before.returns, ((day, _), old_return, new_return) => {
      Return { pairing, animals, owner_word, finder_word, .. } = new_return else return true
      (earlier, register) = (for_same_number(old_return, animals), before.register_before(day))
      (owner_word == earlier?.owner_word or register.is_herder(tx.user_id, pairing.owner_id))
        and (finder_word == earlier?.finder_word
          or register.is_herder(tx.user_id, pairing.finder_id))
    })
}

// Otherwise the first herder's word could be moved to animals that they never spoke of, or a closed
// evening could disagree with what the next one opened with.
fn terms_are_fixed(before: State, after: State, tx: Tx) -> Bool {
  after.returns.all_changes(before.returns, ((day, _), old_return, new_return) => {
    changed = new_return else return true
    begun = old_return else return day == open_evening(tx.now)
    changed.pairing == begun.pairing
      and (if changed.animals == begun.animals {
        changed.carried == begun.carried
      } else {
        day == open_evening(tx.now)
      })
      and changed.first_match == begun.first_match
  })
}

fn returns_are_between_neighbors(before: State, after: State) -> Bool {
  after.returns.all_changes(before.returns, ((day, _), old_return, new_return) => {
    begun = new_return else return true
    if old_return is some(earlier) and begun.animals <= earlier.animals { return true }
    owner = before.counts.get((day, begun.pairing.owner_id)) else return false
    finder = before.counts.get((day, begun.pairing.finder_id)) else return false
    are_near(before.register_on(day).borders, owner.pasture_id, finder.pasture_id)
      or opening.of(before, day)?.has_strays(begun.pairing) == true
  })
}

// Otherwise strays that come back on offer later would pass for ones that are being returned.
fn returns_use_what_is_on_offer(before: State, after: State) -> Bool {
  after.returns.all_changes(before.returns, ((day, _), old_return, new_return) => {
    changed = new_return else return true
    had = if old_return is some(begun) { carried_in_return.of(begun, day) } else { 0 }
    more = carried_in_return.of(changed, day) - had
    more <= 0 or more <= carry.share_out(evening.saved_on(before, day)).on_offer(changed.pairing)
  })
}

fn returns_are_final(before: State, after: State) -> Bool {
  after.returns.all_old_rows(before.returns, it => it.owner_word is none or it.finder_word is none)
}

fn only_parties_call_off(before: State, after: State, tx: Tx) -> Bool {
  after.returns.all_changes(before.returns, ((day, _), old_return, _) => {
    old_return is not some(begun) or has_a_say(before, tx, day, begun.pairing)
  })
}

// ## Rulings

fn rulings_are_own(before: State, after: State, tx: Tx) -> Bool {
  after.rulings.all_changes(before.rulings, ((day, _), old_row, new_row) => {
    day == open_evening(tx.now)
      and (old_row is not some(removed) or has_a_say(before, tx, day, removed.pairing))
      and (new_row is not some(added)
        or (added.by_id == tx.user_id and has_a_say(before, tx, day, added.pairing)))
  })
}

fn undoings_are_own(before: State, after: State, tx: Tx) -> Bool {
  after.undoings.all_changes(before.undoings, ((day, _), old_row, new_row) => {
    (none, some(added)) = (old_row, new_row) else return false
    day == open_evening(tx.now)
      and added.by_id == tx.user_id
      and has_a_say(before, tx, day, added.pairing)
  })
}

// Whoever ruled a suggestion out had looked only at the extras that were counted then.
fn new_extras_are_not_ruled_out(before: State, after: State) -> Bool {
  after.counts.all_changes(before.counts, ((day, herd_id), old_count, new_count) => {
    count = new_count else return true
    rows_on(after.rulings, day).all((_, it) => {
      Pairing { finder_id, color, .. } = it.pairing
      extras_before: Int = max(0, old_count?.differences.of(color) else 0)
      finder_id != herd_id or count.differences.of(color) <= extras_before
    })
  })
}

// ## What carries over

fn openings_are_final(before: State, after: State, tx: Tx) -> Bool {
  after.openings.all_changes(before.openings, (day, old_opening, _) => {
    old_opening is none and day == open_evening(tx.now)
  })
}

fn call_offs_are_true(before: State, after: State, tx: Tx) -> Bool {
  after.call_offs.all_changes(before.call_offs, ((day, id), _, new_row) => {
    key = (new_row?.begun_on else return false, id)
    day == open_evening(tx.now) and before.returns.has(key) and not after.returns.has(key)
  })
}

// A ruling goes by its own evening's completions, so a later one can't change a closed evening.
fn completions_are_true(before: State, after: State, tx: Tx) -> Bool {
  tonight = open_evening(tx.now)
  none_is_forgotten = after.returns.all_changes(before.returns, ((day, id), _, new_return) => {
    day == tonight or new_return?.is_complete() != true or after.completions.has((tonight, id))
  })

  none_is_made_up = after.completions.all_changes(before.completions, ((day, id), _, new_row) => {
    key = (new_row?.begun_on else return false, id)
    day == tonight
      and after.returns.get(key)?.is_complete() == true
      and (before.returns.get(key)?.is_complete() == false or is_the_upgrade(before, after, tx))
  })

  none_is_forgotten and none_is_made_up
}

// ## Old data

// The one change that may fill in what wasn't saved before release 6.
fn is_the_upgrade(before: State, after: State, tx: Tx) -> Bool {
  before.upgraded_on is none and after.upgraded_on == open_evening(tx.now)
}

fn is_upgraded_once(before: State, after: State, tx: Tx) -> Bool {
  after.upgraded_on == before.upgraded_on or is_the_upgrade(before, after, tx)
}

// ## Invariants

fn registers_are_sound(before: State, after: State) -> Bool {
  after.registers.all_changes(before.registers, (_, _, register) => register?.is_sound() != false)
}

// The board leaves out any other count, and `access.numbers` goes by the owner.
fn counts_are_of_herds(before: State, after: State) -> Bool {
  after.counts.all_changes(before.counts, ((day, herd_id), old_count, new_count) => {
    owner = new_count?.counted.owner else return true
    old_count?.counted.owner == owner
      or (owner == herd_id and after.register_on(day).herds.has(herd_id))
  })
}

// This can be broken from either side, by adding a return or by changing a count.
fn returns_are_covered(before: State, after: State) -> Bool {
  by_returns = after.returns.all_changes(before.returns, ((day, _), _, new_return) => {
    pairing = new_return?.pairing else return true
    after.covers_returns(day, pairing.owner_id) and after.covers_returns(day, pairing.finder_id)
  })

  by_counts = after.counts.all_changes(before.counts, ((day, herd_id), _, _) => {
    after.covers_returns(day, herd_id)
  })

  by_returns and by_counts
}
