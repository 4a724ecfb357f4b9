// A State and its rows, for the tests that have no server.
import time { Date }
import server/private_rows { Private }
import ../../share/fleece { Difference, Differences }
import ../matching { Pairing }
import ../register { Herd, Pasture, Register, Spot }
import ../state { Count, Return, State }
import ./fixture { full_herd }

pub const now = time.parse("2027-03-01T18:00:00-05:00") else panic("that's a moment")
pub const tonight = Date.of(2027, 3, 1) else panic("that's a date")
pub const last_night = Date.of(2027, 2, 28) else panic("that's a date")

// Rosa is three short and Mateo three over. One has gone home, and Rosa says that another has.
// Elena is three over too, on the pampa.
pub fn sample_state() -> State {
  var sample = State {}
  sample.registers.insert(last_night, sample_register())
  for day in [last_night, tonight] {
    sample.counts.insert((day, "quispe"), count_by("rosa", white: -3))
    sample.counts.insert((day, "mamani"), count_by("mateo", white: 3, herd_id: "mamani"))
  }

  elenas = count_by("elena", white: 3, herd_id: "condori")
  sample.counts.insert((tonight, "condori"), Count { ..elenas, pasture_id: "pampa" })

  sample.returns.insert((tonight, "half"), one_white("rosa", none))
  sample.returns.insert((tonight, "whole"), one_white("rosa", "mateo"))
  sample
}

// Rosa keeps the Quispe herd, Mateo the Mamani herd and Elena the Condori herd. No pastures adjoin.
pub fn sample_register() -> Register {
  var sample = Register {}
  for column, id in ["lake", "pampa"] {
    sample.pastures[id] = Pasture { name: id, spot: Spot { column, row: 0 } }
  }

  for (id, herder_id) in [("quispe", "rosa"), ("mamani", "mateo"), ("condori", "elena")] {
    expected = Private(id, full_herd)
    sample.herds[id] = Herd { name: id, herder_id, home_id: "lake", expected }
  }

  sample
}

pub fn with_herd(make_edit: fn(edit Herd)) -> Register {
  var register = sample_register()
  edit herd = register.herds.get("mamani") else never
  make_edit(edit herd)
  register
}

pub fn count_by(sender_id: Str, white: Difference = -4, herd_id: Str = "quispe") -> Count {
  differences = Differences { white, fawn: 0, brown: 0, gray: 0, black: 0, spotted: 0 }
  counted = Private(herd_id, full_herd)
  Count { pasture_id: "lake", counted, differences, note: "", sender_id, sent_at: now }
}

pub fn one_white(owner_word: Text?, finder_word: Text?) -> Return {
  pairing = Pairing { owner_id: "quispe", finder_id: "mamani", color: :white }
  Return { pairing, animals: 1, owner_word, finder_word, carried: 0 }
}
