// Data as earlier releases left it. Only Julia is a coordinator.
import ./carry
import ./evening
import ./opening
import ./state { count_by, last_night, one_white, sample_state, tonight, with_herd }

const herder_ids: List<Text> = ["rosa", "mateo", "elena", "pedro"]

test "a herd that was left with nobody is remembered as the last who's known to have kept it" {
  (at_open, sender_id, retired_as, last) = each(
    (some("mateo"), "julia", none, some("mateo")),
    (some("mateo"), "pedro", none, some("pedro")),
    (some("mateo"), "julia", some("pedro"), some("mateo")),
    (none, "mateo", none, some("mateo")),
    (none, "julia", some("mateo"), some("mateo")),
    (none, "julia", none, none),
  )

  var db = sample_state()
  db.registers.put(last_night, with_herd(it => it.herder_id = at_open))
  db.registers.put(tonight, with_herd(it => {
    it.herder_id = retired_as
    it.is_retired = retired_as is not none
    it.last_evening = retired_as.map(_ => tonight)
  }))

  db.counts.put((tonight, "mamani"), count_by(sender_id, white: 3, herd_id: "mamani"))
  tomorrow = tonight.plus_days(1) else never
  fill_in(edit db, each(tonight, tomorrow), herder_ids)
  expect db.last_keeper(tonight, "mamani") == last and db.last_keeper(tomorrow, "mamani") is none
  expect db.last_keeper(tonight, "quispe") == "rosa"
}

test "an earlier return that was completed on the open evening comes off its finder's extras" {
  var db = sample_state()
  finder_word = each(some("mateo"), none)
  db.returns.remove((tonight, "half"))
  db.returns.insert((last_night, "old"), one_white("rosa", none))
  db.openings.insert(tonight, opening.worked_out(db, tonight))
  db.returns.put((last_night, "old"), one_white("rosa", finder_word))
  db.counts.put((tonight, "quispe"), count_by("rosa", white: -1))
  fill_in(edit db, tonight, herder_ids)
  expect (carry.gone_home(evening.saved_on(db, tonight)).get(("mamani", :white)) else 0)
    == if finder_word is none { 0 } else { 1 }
}
