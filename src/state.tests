// These tests break each rule in `State.rules` on purpose. The mutations never do, so nothing else
// would notice if a rule were weakened or removed.
import server/private_rows { Private }
import ../share/fleece { Difference }
import ./helpers/fixture { full_herd, tally }
import ./helpers/samples {
  count_by, last_night, now, one_white, sample_register, sample_state, tonight, with_herd,
}
import ./register { Border, Pasture, Spot }

// Returns whether the rules let this person make this edit. Only Julia is a coordinator.
fn is_allowed(user_id: Str, make_edit: fn(edit State)) -> Bool {
  is_allowed_in(sample_state(), user_id, make_edit)
}

fn is_allowed_in(before: State, user_id: Str, make_edit: fn(edit State)) -> Bool {
  role: Role = if user_id == "julia" { :coordinator } else { :herder }
  var after = copy before, tx = saved_state.fake_tx(user_id, now, role.rank())
  make_edit(edit after)
  saved_state.run_rules(before, after, edit tx)
  tx.broken_rule is none
}

test "only a coordinator sets someone else's name" {
  expect is_allowed(each("rosa", "julia"), db => db.names.put("rosa", "Rosa"))
  expect not is_allowed("mateo", db => db.names.put("rosa", "Rosa"))
}

test "nobody sets someone else's phone number" {
  expect is_allowed("rosa", db => db.phones.put("rosa", Private("rosa", "951")))
  expect not is_allowed("julia", db => db.phones.put("rosa", Private("rosa", "951")))
  expect not is_allowed("rosa", db => db.phones.put("rosa", Private("mateo", "951")))
}

test "only a coordinator changes the register, from tonight on" {
  expect is_allowed("julia", db => db.registers.put(tonight, sample_register()))
  expect not is_allowed("rosa", db => db.registers.put(tonight, sample_register()))
  expect not is_allowed("julia", db => db.registers.remove(last_night))
  expect not is_allowed(
    "julia",
    db => db.registers.put(last_night, with_herd(it => it.ear_mark = "Red")),
  )
}

fn may_record(register: Register) -> Bool {
  is_allowed("julia", db => {
    db.registers.put(tonight, register)
    db.former_keepers.put((tonight, "mamani"), "mateo")
  })
}

fn with_retired(last_evening: Date?) -> Register {
  with_herd(it => {
    it.is_retired = true
    it.last_evening = last_evening
  })
}

test "a herd that an evening waits for is never let off" {
  expect not may_record(with_retired(each(none, some(last_night))))
}

test "an evening remembers who last kept each herd" {
  register = each(with_herd(it => it.herder_id = none), with_retired(tonight))
  (day, remembered) = (each(tonight, last_night), each(some("mateo"), some("rosa"), none))
  expect is_allowed("julia", db => {
    db.registers.put(tonight, register)
    if remembered is some(user_id) { db.former_keepers.put((day, "mamani"), user_id) }
  }) == (day == tonight and remembered == "mateo")

  var before = sample_state()
  before.former_keepers.insert((day, "mamani"), "nilda")
  expect not is_allowed_in(before, "julia", db => db.former_keepers.remove((day, "mamani")))
  expect is_allowed_in(before, "julia", db => db.former_keepers.put((day, "mamani"), "mateo"))
    == (day == tonight)
}

test "a herd is retired, and never deleted" {
  expect may_record(with_retired(tonight))
  var register = sample_register()
  _ = register.herds.swap_remove("mamani")
  expect not may_record(register)
}

test "no two herds, and no two pastures, have the same name" {
  expect not may_record(with_herd(it => it.name = "QUISPE"))
  var register = sample_register()
  register.pastures["bog"] = Pasture { name: "Lake ", spot: Spot { column: 5, row: 0 } }
  expect not may_record(register)
}

test "the open evening's counts are on pastures that exist" {
  nowhere = Count { ..count_by("rosa"), pasture_id: "nowhere" }
  expect not is_allowed("rosa", db => db.counts.put((tonight, "quispe"), nowhere))
  var register = sample_register()
  _ = register.pastures.swap_remove("pampa")
  expect not may_record(register)
}

test "each count is of a herd on its evening's register" {
  for (herd_id, owner) in [("huanca", "huanca"), ("quispe", "mamani")] {
    expect not is_allowed(
      "julia",
      db => db.counts.put((tonight, herd_id), count_by("julia", herd_id: owner)),
    )
  }
}

test "a person keeps one herd, and every pasture that's named exists" {
  var register = sample_register()
  edit herd = register.herds.get("mamani") else never
  match each(1, 2, 3) {
    1 => herd.herder_id = "rosa"
    2 => herd.home_id = "nowhere"
    else => register.borders.push(Border { first: "lake", second: "nowhere" })
  }

  expect not is_allowed("julia", db => db.registers.put(tonight, register))
}

test "only its herder or a coordinator changes a herd's count" {
  for sender in ["rosa", "julia", "mateo", "mal"] {
    expect is_allowed(sender, db => db.counts.put((tonight, "quispe"), count_by(sender)))
      == (sender is "rosa" | "julia")
  }
}

test "nobody sends a count in someone else's name" {
  expect not is_allowed("julia", db => db.counts.put((tonight, "quispe"), count_by("mateo")))
  compared_again = count_by("rosa")
  expect is_allowed("julia", db => db.counts.put((tonight, "quispe"), compared_again))
  reworded = each(
    Count { ..compared_again, counted: Private("quispe", tally(white: 36)) },
    Count { ..compared_again, pasture_id: "pampa" },
    Count { ..compared_again, note: "All is well.", note_writer_id: "julia" },
  )

  expect not is_allowed("julia", db => db.counts.put((tonight, "quispe"), reworded))
}

test "a note is in the name of whoever last changed it" {
  var before = sample_state()
  key = (tonight, "quispe")
  sent = Count { ..count_by("rosa"), note: "Fox.", note_writer_id: each(some("rosa"), none) }
  before.counts.put(key, sent)
  (note, note_writer_id) = (each("Fox.", "Fog."), each(some("rosa"), some("julia"), none))
  corrected = Count { ..count_by("julia"), note, note_writer_id }
  expect is_allowed_in(before, "julia", db => db.counts.put(key, corrected))
    == (note_writer_id == if note == "Fox." { sent.note_writer_id } else { some("julia") })
}

test "only the open evening's counts change" {
  expect not is_allowed("rosa", db => db.counts.put((last_night, "quispe"), count_by("rosa")))
}

test "only its herder or a coordinator holds a herd's numbers, for the open evening" {
  held = HeldNumbers { expected: Private("quispe", full_herd) }
  for user_id in ["rosa", "julia", "mateo"] {
    expect is_allowed(user_id, db => db.held_numbers.put((tonight, "quispe"), held))
      == (user_id != "mateo")
  }

  key = each((last_night, "quispe"), (tonight, "mamani"))
  expect not is_allowed("julia", db => db.held_numbers.put(key, held))
}

fn may_save(user_id: Str, id: Str, saved: Return) -> Bool {
  is_allowed(user_id, db => db.returns.put((tonight, id), saved))
}

test "only a herd's own herder confirms a number for it" {
  expect may_save("rosa", "new", one_white("rosa", none))
  expect may_save("mateo", "half", one_white("rosa", "mateo"))
  expect not may_save("rosa", each("new", "half"), one_white("rosa", "mateo"))
  expect not may_save("mateo", "new", one_white("rosa", "mateo"))
  expect not may_save("mateo", "new", one_white("mateo", none))
  expect not may_save("julia", "half", one_white("rosa", "julia"))
}

fn two_white(owner_word: Text?, finder_word: Text?) -> Return {
  Return { ..one_white(owner_word, finder_word), animals: 2 }
}

test "a corrected return has the word of the herder who corrected it, and no other" {
  user_id = each("rosa", "mateo", "elena", "julia")
  expect may_save(user_id, "half", two_white("rosa", none)) == (user_id == "rosa")
  expect may_save(user_id, "half", two_white(none, user_id)) == (user_id == "mateo")
  expect not may_save(user_id, "half", two_white("rosa", "mateo"))
  expect not may_save(user_id, "half", one_white(none, user_id))
}

test "nobody answers for an evening on which someone else kept the herd" {
  kept_by = each(some("mateo"), some("nilda"), none)
  var before = sample_state()
  at_close = each(kept_by, none)
  before.registers.put(last_night, with_herd(it => it.herder_id = at_close))
  if at_close is none and kept_by is some(user_id) {
    before.former_keepers.insert((last_night, "mamani"), user_id)
  }

  before.registers.put(tonight, with_herd(it => it.herder_id = "nilda"))
  key = (last_night, "half")
  before.returns.insert(key, one_white("rosa", none))
  may_confirm = is_allowed_in(before, "nilda", db => {
    db.returns.put(key, one_white("rosa", "nilda"))
    db.completions.put((tonight, "half"), Completion { begun_on: last_night })
  })

  may_call_off = is_allowed_in(before, "nilda", db => db.returns.remove(key))
  expect may_confirm == (kept_by != "mateo") and may_call_off == may_confirm
}

test "a coordinator confirms only for a herd that was hers when the evening opened" {
  (kept_by, was_retired) = (each(some("julia"), some("mateo"), none), each(false, true))
  var before = sample_state()
  before.registers.put(last_night, with_herd(it => {
    it.herder_id = kept_by
    it.is_retired = was_retired
  }))

  before.registers.put(tonight, with_herd(it => it.herder_id = "julia"))
  (id, saved) = each(("new", one_white(none, "julia")), ("half", one_white("rosa", "julia")))
  expect is_allowed_in(before, "julia", db => db.returns.put((tonight, id), saved))
    == (kept_by == "julia" and not was_retired)
}

test "a coordinator can't move her word to another number for a herd that she took tonight" {
  var before = sample_state()
  before.registers.put(tonight, with_herd(it => it.herder_id = "julia"))
  before.returns.put((tonight, "half"), one_white(none, "julia"))
  corrected = two_white(none, "julia")
  expect not is_allowed_in(before, "julia", db => db.returns.put((tonight, "half"), corrected))
}

test "a return begins or is corrected on the open evening, and keeps its other terms" {
  var before = sample_state()
  before.returns.insert((last_night, "half"), one_white("rosa", none))
  (day, corrected) = (each(tonight, last_night), two_white("rosa", none))
  expect is_allowed_in(before, "rosa", db => db.returns.put((day, "half"), corrected))
    == (day == tonight)

  before.counts.put((tonight, "condori"), count_by("elena", white: 3, herd_id: "condori"))
  moved = Return { ..corrected, pairing: Pairing { ..corrected.pairing, finder_id: "condori" } }
  expect not is_allowed_in(before, "rosa", db => db.returns.put((tonight, "half"), moved))

  expect not is_allowed("rosa", db => db.returns.put((last_night, "new"), one_white("rosa", none)))
  expect not may_save("mateo", "half", Return { ..one_white("rosa", "mateo"), animals: 2 })
  expect not may_save("mateo", "half", Return { ..one_white("rosa", "mateo"), carried: 1 })
  expect not may_save("mateo", "half", Return {
    ..one_white("rosa", "mateo"),
    first_match: at_the_lake,
  })
}

const at_the_lake = FirstMatch { day: last_night, owner_pasture: "lake", finder_pasture: "lake" }

test "a return begins between herds that grazed near each other, or whose strays carried over" {
  begun = one_white("rosa", none)
  apart = Return { ..begun, pairing: Pairing { ..begun.pairing, finder_id: "condori" } }
  expect not may_save("rosa", "new", apart)

  pairing = each(apart.pairing, begun.pairing, Pairing { ..apart.pairing, color: :black })
  var before = sample_state()
  suggestions: List<carry.Strays> = [carry.Strays { pairing, animals: 1, first_match: at_the_lake }]
  before.openings.insert(tonight, Opening { suggestions })
  expect is_allowed_in(before, "rosa", db => db.returns.put((tonight, "new"), apart))
    == (pairing == apart.pairing)
}

test "a return uses up only the carried strays that are on offer" {
  var before = sample_state()
  before.returns.remove((tonight, "whole"))
  (on_offer, carried) = (each(0, 1, 2), each(0, 1, 2))
  if Animals.of(on_offer) is some(animals) {
    strays = carry.Strays {
      pairing: one_white("rosa", none).pairing,
      animals,
      first_match: at_the_lake,
    }

    before.openings.insert(tonight, Opening { suggestions: [strays] })
  }

  (id, animals) = each(("new", 2), ("half", 3))
  saved = Return { ..one_white("rosa", none), animals, carried }
  expect is_allowed_in(before, "rosa", db => db.returns.put((tonight, id), saved))
    == (carried <= on_offer)
}

test "a return between herds that turn out to have grazed apart can shrink, but not grow" {
  pairing = Pairing { owner_id: "quispe", finder_id: "condori", color: :white }
  key = (tonight, "half")
  apart = Return { ..two_white("rosa", none), pairing }
  var before = sample_state()
  before.returns.remove((tonight, "whole"))
  before.returns.put(key, apart)
  animals: Animals = each(1, 3)
  expect is_allowed_in(before, "rosa", db => db.returns.put(key, Return { ..apart, animals }))
    == (animals == 1)
}

test "a return that both have confirmed never changes" {
  expect not may_save("rosa", "whole", two_white("rosa", none))
  expect not is_allowed(each("rosa", "julia"), db => db.returns.remove((tonight, "whole")))
}

test "only its herders or a coordinator call off a return" {
  expect is_allowed(each("rosa", "mateo", "julia"), db => db.returns.remove((tonight, "half")))
  expect not is_allowed("elena", db => db.returns.remove((tonight, "half")))
}

test "no more are returned than were short, or were extra" {
  expect not may_save("rosa", "new", Return { ..one_white("rosa", none), animals: 2 })
  expect not is_allowed(
    "rosa",
    db => db.counts.put((tonight, "quispe"), count_by("rosa", white: -1)),
  )
  expect not is_allowed("mateo", db => db.counts.remove((tonight, "mamani")))
}

test "only its herders or a coordinator rule out an open suggestion" {
  ruling = Ruling { pairing: one_white("rosa", none).pairing, by_id: "rosa" }
  for by_id in ["rosa", "mateo", "julia", "elena"] {
    expect is_allowed(by_id, db => db.rulings.put((tonight, "1"), Ruling { ..ruling, by_id }))
      == (by_id != "elena")
  }

  expect not is_allowed("julia", db => db.rulings.put((tonight, "1"), ruling))
  expect not is_allowed("rosa", db => db.rulings.put((last_night, "1"), ruling))
}

test "extras that are newly counted aren't ruled out" {
  var before = sample_state()
  ruling = Ruling { pairing: one_white("rosa", none).pairing, by_id: "rosa" }
  before.rulings.insert((tonight, "1"), ruling)
  white: Difference = each(2, 3, 4)
  recount = count_by("mateo", white: white, herd_id: "mamani")
  expect is_allowed_in(before, "mateo", db => db.counts.put((tonight, "mamani"), recount))
    == (white <= 3)
}

test "what an evening opened with never changes" {
  expect is_allowed("rosa", db => db.openings.put(tonight, Opening {}))
  expect not is_allowed("julia", db => db.openings.put(last_night, Opening {}))
  var before = sample_state()
  before.openings.insert(tonight, Opening {})
  expect not is_allowed_in(before, "julia", db => db.openings.remove(tonight))
}

test "an earlier return lets go of its animals only when it's called off" {
  var before = sample_state()
  before.returns.insert((last_night, "old"), one_white("rosa", none))
  (day, is_removed) = (each(tonight, last_night), each(true, false))
  expect is_allowed_in(before, "rosa", db => {
    if is_removed { db.returns.remove((last_night, "old")) }
    db.call_offs.put((day, "old"), CallOff { begun_on: last_night })
  }) == (day == tonight and is_removed)

  before.call_offs.insert((tonight, "gone"), CallOff { begun_on: last_night })
  expect not is_allowed_in(before, "julia", db => db.call_offs.remove((tonight, "gone")))
}

test "an earlier return's second confirmation belongs to the evening on which it's given" {
  var before = sample_state()
  key = (last_night, "old")
  completion = Completion { begun_on: last_night }
  before.returns.insert(key, one_white("rosa", none))
  (day, is_confirmed) = (each(some(tonight), some(last_night), none), each(true, false))
  expect is_allowed_in(before, "mateo", db => {
    if is_confirmed { db.returns.put(key, one_white("rosa", "mateo")) }
    if day is some(evening) { db.completions.put((evening, "old"), completion) }
  }) == if is_confirmed { day == tonight } else { day is none }

  before.returns.put(key, one_white("rosa", "mateo"))
  expect not is_allowed_in(before, "mateo", db => db.completions.put((tonight, "old"), completion))
  before.completions.insert((tonight, "old"), completion)
  expect not is_allowed_in(before, "julia", db => db.completions.remove((tonight, "old")))
}

test "only its herders or a coordinator undo an earlier ruling, on the open evening" {
  undoing = Undoing { pairing: one_white("rosa", none).pairing, by_id: "rosa" }
  for by_id in ["rosa", "mateo", "julia", "elena"] {
    expect is_allowed(by_id, db => db.undoings.put((tonight, "1"), Undoing { ..undoing, by_id }))
      == (by_id != "elena")
  }

  expect not is_allowed("julia", db => db.undoings.put((tonight, "1"), undoing))
  expect not is_allowed("rosa", db => db.undoings.put((last_night, "1"), undoing))
  var before = sample_state()
  before.undoings.insert((tonight, "1"), undoing)
  expect not is_allowed_in(before, "rosa", db => db.undoings.remove((tonight, "1")))
}

test "the data is upgraded only once" {
  var before = sample_state()
  before.upgraded_on = each(none, some(last_night))
  day = each(tonight, last_night)
  expect is_allowed_in(before, "", db => {
    db.upgraded_on = day
    db.former_keepers.put((last_night, "condori"), "nilda")
  }) == (before.upgraded_on is none and day == tonight)

  expect is_allowed_in(before, "julia", db => db.upgraded_on = none) == (before.upgraded_on is none)
}
