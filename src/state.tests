// These tests break each rule in `State.rules` on purpose. The mutations never do, so nothing else
// would notice if a rule were weakened or removed.
import server/private_rows { Private }
import ../share/fleece { Difference }
import ./fixture { full_herd }
import ./register { Border, Herd, Pasture, Spot }

const now = time.parse("2027-03-01T18:00:00-05:00") else panic("that's a moment")
const tonight = Date.of(2027, 3, 1) else panic("that's a date")
const last_night = Date.of(2027, 2, 28) else panic("that's a date")

// Returns whether the rules let this person make this edit. Only Julia is a coordinator.
fn is_allowed(user_id: Str, make_edit: fn(edit State)) -> Bool {
  role: Role = if user_id == "julia" { :coordinator } else { :herder }
  before = sample_state()
  var after = copy before, tx = saved_state.fake_tx(user_id, now, role.rank())
  make_edit(edit after)
  saved_state.run_rules(before, after, edit tx)
  tx.broken_rule is none
}

fn sample_state() -> State {
  var sample = State {}
  sample.registers.insert(last_night, sample_register())
  sample
}

// Rosa keeps the Quispe herd, and Mateo the Mamani herd.
fn sample_register() -> Register {
  var sample = Register {}
  sample.pastures["lake"] = Pasture { name: "Lake", spot: Spot { column: 0, row: 0 } }
  for (id, herder_id) in [("quispe", "rosa"), ("mamani", "mateo")] {
    expected = Private(id, full_herd)
    sample.herds[id] = Herd { name: "A herd", herder_id, home_id: "lake", expected }
  }

  sample
}

test "only a coordinator sets someone else's name" {
  expect is_allowed(each("rosa", "julia"), db => db.names.put("rosa", "Rosa"))
  expect not is_allowed("mateo", db => db.names.put("rosa", "Rosa"))
}

test "only a coordinator changes the register, from tonight on" {
  expect is_allowed("julia", db => db.registers.put(tonight, Register {}))
  expect not is_allowed("rosa", db => db.registers.put(tonight, Register {}))
  expect not is_allowed("julia", db => db.registers.remove(last_night))
}

test "a person keeps one herd, and every pasture that's named exists" {
  var register = sample_register()
  edit herd = register.herds.get("mamani") else never
  match each(1, 2, 3) {
    1 => herd.herder_id = "rosa"
    2 => herd.home_id = "nowhere"
    else => register.borders.push(Border { first: "lake", second: "nowhere" })
  }

  expect not is_allowed("julia", db => db.registers.put(tonight, register))
}

fn count_by(sender_id: Str, white: Difference = 0) -> Count {
  differences = Differences { white, fawn: 0, brown: 0, gray: 0, black: 0, spotted: 0 }
  counted = Private("quispe", full_herd)
  Count { pasture_id: "lake", counted, differences, note: "", sender_id, sent_at: now }
}

test "only its herder or a coordinator changes a herd's count" {
  for sender in ["rosa", "julia", "mateo", "mal"] {
    expect is_allowed(sender, db => db.counts.put((tonight, "quispe"), count_by(sender)))
      == (sender is "rosa" | "julia")
  }
}

test "nobody sends a count in someone else's name" {
  expect not is_allowed("julia", db => db.counts.put((tonight, "quispe"), count_by("rosa")))
}

test "only the open evening's counts change" {
  expect not is_allowed("rosa", db => db.counts.put((last_night, "quispe"), count_by("rosa")))
}
