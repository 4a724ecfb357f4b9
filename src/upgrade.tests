// Data as old releases left it. Only Julia is a coordinator. evening.tests has the tests of whole
// evenings that they closed.
import calls { Edit, Seen }
import server/private_rows { Private }
import server/saved_state
import ./counts { Report }
import ./evening
import ./helpers/fixture { full_herd, tally }
import ./helpers/samples { count_by, last_night, now, one_white, sample_state, tonight, with_herd }
import ./opening
import ./register { Herd, Pasture, Register, Spot }
import ./rulings
import ./state { Count }

// ## Before release 3

// A morning sale was then saved in the register alone.
test "a count from before release 3 keeps its numbers, even when it's withdrawn and resent" {
  morning = time.parse("2027-03-01T08:00:00-05:00") else never
  (day, sent) = (open_evening(morning), Report { pasture_id: "ridge", counted: full_herd })
  var db = State {}, register = Register {}, tx = saved_state.fake_tx("mateo", morning, 0)
  register.pastures["ridge"] = Pasture { name: "Ridge", spot: Spot { column: 0, row: 0 } }
  herd = Herd {
    name: "Mamani",
    herder_id: "mateo",
    home_id: "ridge",
    expected: Private("mamani", full_herd),
  }

  register.herds["mamani"] = herd
  db.registers.put(day, register)
  _ = counts.send(edit db, edit tx, day, "mamani", Edit.of(none, some(sent)))
  register.herds["mamani"] = Herd { ..herd, expected: Private("mamani", tally(white: 37)) }
  db.registers.put(day, register)

  counts.withdraw(edit db, edit tx, day, "mamani", Seen.of(sent))
  _ = counts.send(edit db, edit tx, day, "mamani", Edit.of(none, some(sent)))
  expect db.counts.get((day, "mamani"))?.differences.white == 0
}

// ## Before release 6

const herder_ids: List<Text> = ["rosa", "mateo", "elena", "pedro"]

test "a herd that was left with nobody is remembered as the last who's known to have kept it" {
  (at_open, sender_id, retired_as, last) = each(
    (some("mateo"), "julia", none, some("mateo")),
    (some("mateo"), "pedro", none, some("pedro")),
    (some("mateo"), "julia", some("pedro"), some("mateo")),
    (none, "mateo", none, some("mateo")),
    (none, "julia", some("mateo"), some("mateo")),
    (none, "julia", none, none),
  )

  var db = sample_state()
  db.registers.put(last_night, with_herd(it => it.herder_id = at_open))
  db.registers.put(tonight, with_herd(it => {
    it.herder_id = retired_as
    it.is_retired = retired_as is not none
    it.last_evening = retired_as.map(_ => tonight)
  }))

  db.counts.put((tonight, "mamani"), count_by(sender_id, white: 3, herd_id: "mamani"))
  tomorrow = tonight.plus_days(1) else never
  fill_in(edit db, each(tonight, tomorrow), herder_ids)
  expect db.last_keeper(tonight, "mamani") == last and db.last_keeper(tomorrow, "mamani") is none
  expect db.last_keeper(tonight, "quispe") == "rosa"
}

test "an earlier return that was completed on the open evening comes off its finder's extras" {
  var db = sample_state()
  finder_word = each(some("mateo"), none)
  db.returns.remove((tonight, "half"))
  db.returns.insert((last_night, "old"), one_white("rosa", none))
  db.openings.insert(tonight, opening.worked_out(db, tonight))
  db.returns.put((last_night, "old"), one_white("rosa", finder_word))
  db.counts.put((tonight, "quispe"), count_by("rosa", white: -1))
  fill_in(edit db, tonight, herder_ids)
  expect (rulings.gone_home(evening.saved_on(db, tonight)).get(("mamani", :white)) else 0)
    == if finder_word is none { 0 } else { 1 }
}

test "a note whose writer wasn't saved names nobody, until someone changes it" {
  var db = sample_state(), tx = saved_state.fake_tx("rosa", now, 0)
  key = (tonight, "quispe")
  db.names.put("rosa", "Rosa")
  db.counts.put(key, Count { ..count_by("rosa", white: -3), note: "Fox." })
  expect counts.note_writer(db, db.counts.get(key) else never) is none

  was = Report { pasture_id: "lake", counted: full_herd, note: "Fox." }
  corrected = Report { ..was, counted: tally(white: 39), note: each("Fox.", "Fog.") }
  _ = counts.send(edit db, edit tx, tonight, "quispe", Edit.of(some(was), some(corrected)))
  expect counts.note_writer(db, db.counts.get(key) else never)
    == if corrected.note == was.note { none } else { some("Rosa") }
}
