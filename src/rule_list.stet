// What the store does on every change, and the list of the rules that it checks. Each rule is a
// function in rules.stet, under the same heading.
part of state

pub State is saved_state.Stored {
  keeps_members = true
  keeps_jobs = true
  staff_role = Role.coordinator.rank()  // The lowest rank for an export that takes `Staff`.

  // This goes by the State as it was, since the change may answer a return from a closed evening.
  fn add_to_change(before: State, edit after: State, edit tx: Tx) {
    day = open_evening(tx.now)
    if not before.openings.has(day) { after.openings.put(day, opening.worked_out(before, day)) }
  }

  // These run after every change, whichever mutation, job or sign-up made it. If a rule is broken,
  // nothing is saved. Each `proved require` has `stet prove` show that no mutation breaks it.
  fn rules(before: State, after: State, edit tx: Tx) {
    // A new table won't compile until it's listed here, as a reminder to give it rules.
    State {
      names: _,
      phones: _,
      registers: _,
      former_keepers: _,
      counts: _,
      held_numbers: _,
      returns: _,
      rulings: _,
      openings: _,
      call_offs: _,
      completions: _,
      undoings: _,
      upgraded_on: _,
    } = after

    // ## People and the register

    kept_names_are_own =
      tx.keeps_rule("only a coordinator sets someone else's name", names_are_own(before, after, tx))
    proved require kept_names_are_own

    kept_phones_are_own =
      tx.keeps_rule("nobody sets someone else's phone number", phones_are_own(before, after, tx))
    proved require kept_phones_are_own

    kept_register_is_the_coordinators = tx.keeps_rule(
      "only a coordinator changes the register, from tonight on",
      register_is_the_coordinators(before, after, tx),
    )
    proved require kept_register_is_the_coordinators

    kept_herds_are_never_deleted =
      tx.keeps_rule("a herd is never deleted", herds_are_never_deleted(before, after))
    proved require kept_herds_are_never_deleted

    kept_herds_stay_due = tx.keeps_rule(
      "a herd that an evening waits for is never let off",
      herds_stay_due(before, after),
    )
    proved require kept_herds_stay_due

    kept_keepers_are_remembered = tx.keeps_rule(
      "an evening remembers who last kept each herd",
      keepers_are_remembered(before, after, tx),
    )
    proved require kept_keepers_are_remembered

    tx.guard_rule(
      "no two herds, and no two pastures, have the same name",
      names_are_distinct(before, after),
    )

    // ## Counts

    kept_counts_are_own = tx.keeps_rule(
      "only its herder or a coordinator changes a herd's count",
      counts_are_own(before, after, tx),
    )
    proved require kept_counts_are_own

    kept_counts_are_signed = tx.keeps_rule(
      "nobody sends a count in someone else's name",
      counts_are_signed(before, after, tx),
    )
    proved require kept_counts_are_signed

    kept_notes_are_signed = tx.keeps_rule(
      "a note is in the name of whoever last changed it",
      notes_are_signed(before, after, tx),
    )
    proved require kept_notes_are_signed

    tx.guard_rule(
      "the open evening's counts are on pastures that exist",
      counts_are_on_the_map(before, after),
    )

    kept_counts_are_tonights =
      tx.keeps_rule("only the open evening's counts change", counts_are_tonights(before, after, tx))
    proved require kept_counts_are_tonights

    kept_held_numbers_are_own = tx.keeps_rule(
      "only its herder or a coordinator holds a herd's numbers, for the open evening",
      held_numbers_are_own(before, after, tx),
    )
    proved require kept_held_numbers_are_own

    // ## Returns

    kept_words_are_own = tx.keeps_rule(
      "only a herd's own herder confirms a number for it",
      words_are_own(before, after, tx),
    )
    proved require kept_words_are_own

    kept_no_word_for_a_borrowed_herd = tx.keeps_rule(
      "a coordinator confirms only for a herd that was hers when the evening opened",
      no_word_for_a_borrowed_herd(before, after, tx),
    )
    proved require kept_no_word_for_a_borrowed_herd

    kept_terms_are_fixed = tx.keeps_rule(
      "a return begins or is corrected on the open evening, and keeps its other terms",
      terms_are_fixed(before, after, tx),
    )
    proved require kept_terms_are_fixed

    kept_returns_are_between_neighbors = tx.keeps_rule(
      "a return begins or grows only between herds that grazed near, or whose strays carried over",
      returns_are_between_neighbors(before, after),
    )
    proved require kept_returns_are_between_neighbors

    kept_returns_use_what_is_on_offer = tx.keeps_rule(
      "a return uses up only the carried strays that are on offer",
      returns_use_what_is_on_offer(before, after),
    )
    proved require kept_returns_use_what_is_on_offer

    kept_returns_are_final = tx.keeps_rule(
      "a return that both have confirmed never changes",
      returns_are_final(before, after),
    )
    proved require kept_returns_are_final

    kept_only_parties_call_off = tx.keeps_rule(
      "only its herders or a coordinator call off a return",
      only_parties_call_off(before, after, tx),
    )
    proved require kept_only_parties_call_off

    // ## Rulings

    kept_rulings_are_own = tx.keeps_rule(
      "only its herders or a coordinator rule out an open suggestion",
      rulings_are_own(before, after, tx),
    )
    proved require kept_rulings_are_own

    kept_undoings_are_own = tx.keeps_rule(
      "only its herders or a coordinator undo an earlier ruling, on the open evening",
      undoings_are_own(before, after, tx),
    )
    proved require kept_undoings_are_own

    kept_new_extras_are_not_ruled_out = tx.keeps_rule(
      "extras that are newly counted aren't ruled out",
      new_extras_are_not_ruled_out(before, after),
    )
    proved require kept_new_extras_are_not_ruled_out

    // ## What carries over

    kept_openings_are_final = tx.keeps_rule(
      "what an evening opened with never changes",
      openings_are_final(before, after, tx),
    )
    proved require kept_openings_are_final

    kept_call_offs_are_true = tx.keeps_rule(
      "an earlier return lets go of its animals only when it's called off",
      call_offs_are_true(before, after, tx),
    )
    proved require kept_call_offs_are_true

    kept_completions_are_true = tx.keeps_rule(
      "an earlier return's second confirmation belongs to the evening on which it's given",
      completions_are_true(before, after, tx),
    )
    proved require kept_completions_are_true

    // ## Old data

    kept_is_upgraded_once =
      tx.keeps_rule("the data is upgraded only once", is_upgraded_once(before, after, tx))
    proved require kept_is_upgraded_once
  }

  fn invariants(before: State, after: State, edit checks: saved_state.Checks) {
    checks.guard_rule(
      "a person keeps one herd, and every pasture that's named exists",
      registers_are_sound(before, after),
    )

    kept_counts_are_of_herds = checks.keeps_rule(
      "each count is of a herd on its evening's register",
      counts_are_of_herds(before, after),
    )
    proved require kept_counts_are_of_herds

    checks.guard_rule(
      "no more are returned than were short, or were extra",
      returns_are_covered(before, after),
    )
  }
}
