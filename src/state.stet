// What the server saves. Rows are held in memory, and each change is synced to a log on disk before
// the reply is sent. rules.stet has the rules that every change has to follow. A field that
// old releases didn't save is optional, and upgrade.stet says what's done without it.
part rules

import time { Date }
import server/members
import server/private_rows { Private }
import server/saved_state { Tx }
import server/store
import ../share/fleece { Color, Differences, Heads, Tally }
import ./calendar { open_evening }
import ./carried_in_return
import ./carry { FirstMatch }
import ./evening
import ./matching { Animals, Pairing }
import ./opening { Opening }
import ./promises
import ./register { Register, are_near }
import ./roles { Role }

// A form shows the message that follows each `where`.
pub type UserName = Text
  where not it.is_blank() and it.char_count() <= 100, "Enter a name of up to 100 characters."

pub type Phone = Text
  where it.size <= 20 and it.bytes.all(byte => byte.is_digit() or byte is ' ' | '+' | '-'),
    "Enter a phone number in digits, or leave it blank."

pub type Note = Text where it.char_count() <= 200, "Keep the note to 200 characters."

// A herd's count for one evening. It keeps its own differences, so it doesn't change with the
// register, and so the neighbors can be told of them without learning the herd's size.
pub data Count {
  pasture_id: Text,
  counted: Private<Tally>,  // Its owner is the herd's id.
  differences: Differences,
  note: Note,
  sender_id: Text,
  sent_at: Moment,
  note_writer_id: Text? = none,  // who last changed the note, from release 6 on
}

pub data CountIndexes { herd: store.Index<Text> }

pub CountIndexes is store.Indexes<(Date, Text), Count> {
  fn add_keys(edit self, key: (Date, Text), _count: Count) { @herd.add(key.1) }
}

// The numbers that an evening keeps for a herd, while newer ones wait in the register.
pub data HeldNumbers { expected: Private<Tally> }  // Its owner is the herd's id.

// The herd that was short, and the herd that had its animals.
pub type Side = owner | finder

// Strays that one herder, or both, say have gone home. Each word is the id of whoever gave it, so
// the `where` means that someone has, and that two words are two people's.
pub data Return {
  pairing: Pairing,
  animals: Animals,
  owner_word: Text?,
  finder_word: Text?,
  first_match: FirstMatch? = none,  // which every return has from release 4 on
  // How many came out of a carried suggestion, which every return has from release 6 on. Read it
  // with `carried_in_return.of`.
  carried: Heads? = none,
} where owner_word != finder_word

pub type Standing = returned | awaiting(Side)

// The one place that decides whether strays count as returned.
pub fn Return.standing(self) -> Standing {
  claim (result is :returned) == promises.both_have_confirmed(self)
  claim if result is :awaiting(side) { @word_of(side) is none }

  if @owner_word is none { return :awaiting(:owner) }
  if @finder_word is none { :awaiting(:finder) } else { :returned }
}

pub fn Return.is_complete(self) -> Bool {
  claim result == promises.both_have_confirmed(self)

  @standing() is :returned
}

pub fn Return.word_of(self, side: Side) -> Text? {
  if side is :owner { @owner_word } else { @finder_word }
}

pub data ReturnIndexes { lacks_word_of: store.Index<Text> }

pub ReturnIndexes is store.Indexes<(Date, Text), Return> {
  fn add_keys(edit self, _key: (Date, Text), saved: Return) {
    if saved.owner_word is none { @lacks_word_of.add(saved.pairing.owner_id) }
    if saved.finder_word is none { @lacks_word_of.add(saved.pairing.finder_id) }
  }
}

// Someone has looked, and says that the finder's extras aren't the owner's animals.
pub data Ruling { pairing: Pairing, by_id: Text }

// Someone has undone the ruling that this pair came into the evening with.
pub data Undoing { pairing: Pairing, by_id: Text }

// A return from a closed evening was called off. Its own row is gone.
pub data CallOff { begun_on: Date }

// A return from a closed evening got its second confirmation.
pub data Completion { begun_on: Date }

pub type State {
  // By user id. Show these to others, and not email addresses.
  pub names: store.Table<Text, UserName> = store.Table(),
  pub phones: store.Table<Text, Private<Phone>> = store.Table(),

  // The register as it was left on each evening that it changed, so that an earlier evening is
  // always shown with the herds and the map that it had.
  pub registers: store.Table<Date, Register> = store.Table(),

  // By evening and herd, the id of whoever kept it until it was left with nobody on that evening.
  // Read it with `last_keeper`.
  pub former_keepers: store.Table<(Date, Text), Text> = store.Table(),

  // By evening and herd. A herd that has no row here is silent.
  pub counts: store.Table<(Date, Text), Count, store.InMemory, CountIndexes> = store.Table(),

  // By evening and herd. A silent herd that has no row here is held to the register's numbers.
  pub held_numbers: store.Table<(Date, Text), HeldNumbers> = store.Table(),

  // By evening and id.
  pub returns: store.Table<(Date, Text), Return, store.InMemory, ReturnIndexes> = store.Table(),
  pub rulings: store.Table<(Date, Text), Ruling> = store.Table(),

  // For each evening on which anything was changed.
  pub openings: store.Table<Date, Opening> = store.Table(),

  // By the evening on which it was called off, and the return's id.
  pub call_offs: store.Table<(Date, Text), CallOff> = store.Table(),

  // By the evening on which it was completed, and the return's id.
  pub completions: store.Table<(Date, Text), Completion> = store.Table(),

  // By the evening on which it was undone, and the carried ruling's id.
  pub undoings: store.Table<(Date, Text), Undoing> = store.Table(),

  // The evening on which `upgrade.run_once` ran.
  pub upgraded_on: Date? = none,
}

// Saved data fixes these two tables' old names, which nothing else uses.
pub State is store.Tables {
  rulings as "dismissals"
  undoings as "undone"
}

pub const database = saved_state.Database<State>.new()

// Users sign in with an email address that they've shown is theirs. Their session is in a cookie.
pub const store_options: saved_state.Options = saved_state.Options {
  members: members.Options {
    token_transport: :cookie,
    names: :confirmed_emails,
    // So that an admin who leaves can be removed by another. Any admin can then demote or disable
    // the rest.
    top_role: Role.admin.rank(),
  },
}

pub State is saved_state.Stored {
  keeps_members = true
  keeps_jobs = true
  staff_role = Role.coordinator.rank()  // The lowest rank for an export that takes `Staff`.

  // This goes by the State as it was, since the change may answer a return from a closed evening.
  fn add_to_change(before: State, edit after: State, edit tx: Tx) {
    day = open_evening(tx.now)
    if not before.openings.has(day) { after.openings.put(day, opening.worked_out(before, day)) }
  }

  // These run after every change, whichever mutation, job or sign-up made it. If a rule is broken,
  // nothing is saved. Each `proved require` has `stet prove` show that no mutation breaks it.
  fn rules(before: State, after: State, edit tx: Tx) {
    // A new table won't compile until it's listed here, as a reminder to give it rules.
    State {
      names: _,
      phones: _,
      registers: _,
      former_keepers: _,
      counts: _,
      held_numbers: _,
      returns: _,
      rulings: _,
      openings: _,
      call_offs: _,
      completions: _,
      undoings: _,
      upgraded_on: _,
    } = after

    kept_names =
      tx.keeps_rule("only a coordinator sets someone else's name", names_are_own(before, after, tx))
    proved require kept_names

    kept_phones =
      tx.keeps_rule("nobody sets someone else's phone number", phones_are_own(before, after, tx))
    proved require kept_phones

    kept_register = tx.keeps_rule(
      "only a coordinator changes the register, from tonight on",
      register_is_kept(before, after, tx),
    )
    proved require kept_register

    kept_herds = tx.keeps_rule("a herd is never deleted", herds_are_kept(before, after))
    proved require kept_herds

    kept_due = tx.keeps_rule(
      "a herd that an evening waits for is never let off",
      herds_stay_due(before, after),
    )
    proved require kept_due

    kept_keepers = tx.keeps_rule(
      "an evening remembers who last kept each herd",
      keepers_are_remembered(before, after, tx),
    )
    proved require kept_keepers

    kept_counts = tx.keeps_rule(
      "only its herder or a coordinator changes a herd's count",
      counts_are_own(before, after, tx),
    )
    proved require kept_counts

    kept_senders = tx.keeps_rule(
      "nobody sends a count in someone else's name",
      counts_are_signed(before, after, tx),
    )
    proved require kept_senders

    kept_notes = tx.keeps_rule(
      "a note is in the name of whoever last changed it",
      notes_are_signed(before, after, tx),
    )
    proved require kept_notes

    kept_closed =
      tx.keeps_rule("only the open evening's counts change", counts_are_tonights(before, after, tx))
    proved require kept_closed

    kept_held = tx.keeps_rule(
      "only its herder or a coordinator holds a herd's numbers, for the open evening",
      held_numbers_are_own(before, after, tx),
    )
    proved require kept_held

    kept_words = tx.keeps_rule(
      "only a herd's own herder confirms a number for it",
      words_are_own(before, after, tx),
    )
    proved require kept_words

    kept_takers = tx.keeps_rule(
      "a coordinator confirms only for a herd that was hers when the evening opened",
      no_word_for_a_borrowed_herd(before, after, tx),
    )
    proved require kept_takers

    kept_terms = tx.keeps_rule(
      "a return begins or is corrected on the open evening, and keeps its other terms",
      terms_are_fixed(before, after, tx),
    )
    proved require kept_terms

    kept_neighbors = tx.keeps_rule(
      "a return begins or grows only between herds that grazed near, or whose strays carried over",
      returns_are_between_neighbors(before, after),
    )
    proved require kept_neighbors

    kept_carried = tx.keeps_rule(
      "a return uses up only the carried strays that are on offer",
      returns_use_what_is_on_offer(before, after),
    )
    proved require kept_carried

    kept_final = tx.keeps_rule(
      "a return that both have confirmed never changes",
      returns_are_final(before, after),
    )
    proved require kept_final

    kept_call_offs = tx.keeps_rule(
      "only its herders or a coordinator call off a return",
      only_parties_call_off(before, after, tx),
    )
    proved require kept_call_offs

    kept_rulings = tx.keeps_rule(
      "only its herders or a coordinator rule out an open suggestion",
      rulings_are_own(before, after, tx),
    )
    proved require kept_rulings

    kept_undoings = tx.keeps_rule(
      "only its herders or a coordinator undo an earlier ruling, on the open evening",
      undoings_are_own(before, after, tx),
    )
    proved require kept_undoings

    kept_extras = tx.keeps_rule(
      "extras that are newly counted aren't ruled out",
      new_extras_are_not_ruled_out(before, after),
    )
    proved require kept_extras

    kept_openings = tx.keeps_rule(
      "what an evening opened with never changes",
      openings_are_final(before, after, tx),
    )
    proved require kept_openings

    kept_holds = tx.keeps_rule(
      "an earlier return lets go of its animals only when it's called off",
      call_offs_are_true(before, after, tx),
    )
    proved require kept_holds

    kept_completions = tx.keeps_rule(
      "an earlier return's second confirmation belongs to the evening on which it's given",
      completions_are_true(before, after, tx),
    )
    proved require kept_completions

    kept_upgrade =
      tx.keeps_rule("the data is upgraded only once", is_upgraded_once(before, after, tx))
    proved require kept_upgrade

    tx.guard_rule(
      "no two herds, and no two pastures, have the same name",
      names_are_distinct(before, after),
    )
    tx.guard_rule(
      "the open evening's counts are on pastures that exist",
      counts_are_on_the_map(before, after),
    )
  }

  fn invariants(before: State, after: State, edit checks: saved_state.Checks) {
    checks.guard_rule(
      "a person keeps one herd, and every pasture that's named exists",
      registers_are_sound(before, after),
    )
    kept_counts = checks.keeps_rule(
      "each count is of a herd on its evening's register",
      counts_are_of_herds(before, after),
    )
    proved require kept_counts

    checks.guard_rule(
      "no more are returned than were short, or were extra",
      returns_are_covered(before, after),
    )
  }
}

// The register as it was last left, on that evening or before it.
pub fn State.register_on(self, day: Date) -> Register {
  claim every saved: Date {
    if @is_last_register(saved, day) { identical(@registers.row(saved), some(result)) }
  }

  claim if (every saved: Date { saved > day or @registers.row(saved) is none }) {
    result.herds.is_empty()
  }

  // This compares the dates itself, since a proof doesn't know which ones `through` would keep.
  for row in @registers.all().reversed() {
    if row.key() <= day { return row.value() }
  }

  Register {}
}

// The register as that evening found it, which nothing can change once the evening has opened.
pub fn State.register_before(self, day: Date) -> Register {
  // The rules and the mutations both call this, so only this claim would notice a slip in it.
  claim day.plus_days(-1) is not some(eve) or (eve < day and identical(result, @register_on(eve)))

  @register_on(day.plus_days(-1) else return Register {})
}

// The last person who kept the herd during that evening, or none if nobody did at any time.
pub fn State.last_keeper(self, day: Date, herd_id: Str) -> Text? {
  // The rules and the mutations both call this, so only this claim would notice a slip in it.
  claim if @register_on(day).keeper_of(herd_id) is some(at_close) {
    result == at_close
  } else {
    result == @former_keepers.row((day, herd_id))
  }

  @register_on(day).keeper_of(herd_id) else @former_keepers.get((day, herd_id))
}

spec fn State.is_last_register(self, saved: Date, day: Date) -> Bool {
  saved <= day
    and @registers.row(saved) is not none
    and (every later: Date {
      if saved < later <= day { @registers.row(later) is none }
    })
}

// Where the herd was last counted before that evening, or its home if that's no longer on the map.
pub fn State.likely_pasture(self, register: Register, herd_id: Str, day: Date) -> Text {
  earlier = @counts.all_with_key(it => it.herd, herd_id).before(day)
  last = earlier.reversed().limit(1).values().first()?.pasture_id
  if last is some(id) and register.pastures.has(id) { return id }
  register.herds.get(herd_id)?.home_id else panic("it's on that register")
}

pub fn State.returns_on(self, day: Date) -> Map<Text, Return> { rows_on(@returns, day) }

// One evening's rows, by the rest of their key.
pub fn rows_on<T: Copy + Owned, By: store.Indexes<(Date, Text), T>>(
  table: store.Table<(Date, Text), T, store.InMemory, By>,
  day: Date,
) -> Map<Text, T> {
  claim every id: Text { identical(result.get(id), table.row((day, id))) }

  rows = table.all().under(day).to_list()
  prove every (key, row) in rows {
    key.0 == day and identical(table.row((day, key.1)), some(row))
  }

  prove every id: Text {
    if table.row((day, id)) is not none {
      any (key, _) in rows { key.1 == id }
    }
  }

  by_id(rows)
}

fn by_id<T: Copy + Owned>(rows: List<((Date, Text), T)>) -> Map<Text, T> {
  claim every (key, _) in rows { result.has(key.1) }
  claim every id, found in result {
    any (key, row) in rows { key.1 == id and identical(row, found) }
  }

  Map.of(rows, ((key, row)) => (key.1, row))
}

// Whether the herd was short of all that it got back that evening, and had all that it handed over.
pub fn State.covers_returns(self, day: Date, herd_id: Str) -> Bool {
  // The rules and the mutations both call this, so only this claim would notice a slip in it.
  claim result == promises.covers(@counts.row((day, herd_id)), @returns_on(day).values(), herd_id)

  (count, begun) = (@counts.get((day, herd_id)), @returns_on(day).values())
  Color.all.all(color => covers_color(count, begun, herd_id, color))
}

fn covers_color(count: Count?, begun: [Return], herd_id: Str, color: Color) -> Bool {
  claim result
    == (promises.covers_color(count, begun, herd_id, color, :short)
      and promises.covers_color(count, begun, herd_id, color, :over))

  difference: Int = count?.differences.of(color) else 0
  of_color = begun.filter(it => it.pairing.color == color)
  got_back = of_color.filter(it => it.pairing.owner_id == herd_id).sum(it => Int(it.animals))
  handed_over = of_color.filter(it => it.pairing.finder_id == herd_id).sum(it => Int(it.animals))
  prove got_back == promises.being_returned(begun, herd_id, color, :short)
  prove handed_over == promises.being_returned(begun, herd_id, color, :over)
  got_back <= max(0, -difference) and handed_over <= max(0, difference)
}
