// Whose words a count's note is shown as.
import test_tabs { css }
import server/scenarios
import ./helpers/actions { change_herd, change_profile, count, set_white, withdraw_count }
import ./helpers/fixture { cooperative }
import ./helpers/readings { sheet_of }
import ./main { play }
import ./people { invited }

with scenarios, test_tabs

test "a note names whoever last changed it, through a correction and a change of herder" {
  play(() => {
    coop = cooperative()
    count(coop.rosa, white: 37, note: "Fox tracks by the stream.")
    count(coop.mateo, white: 43, note: "I sold one of them.")
    count(coop.elena)
    office = coop.julia.open_tab("/herds/{coop.rosa.herd_id}/count")
    office.click("Correct the count")
    office.type("White", "38")
    office.click("Send the count")
    mateos = "Mateo: “I sold one of them.”"
    board = coop.elena.herder.open_tab("/board")
    expect board.texts(css(".suggested .note")) == ["Rosa: “Fox tracks by the stream.”", mateos]

    office.click("Correct the count")
    office.type("A note for the neighbors, if you like", "I doubt that she counted properly.")
    office.click("Send the count")
    change_herd(coop.julia, coop.mateo.herd_id, herd => herd.herder_id = invited("Pedro").1)
    julias = "Julia: “I doubt that she counted properly.”"
    board.reload()
    expect board.texts(css(".suggested .note")) == [julias, mateos]
    expect board.texts(css(".unclaimed .note")) == [mateos]
    expect board.texts(css(".every-herd .note")) == [mateos, julias]
    expect coop.rosa.herder.open_tab("/").texts(css(".note")) == [julias, julias, mateos]
  })
}

test "a suggestion's card has each note with its count, in its writer's name as that is now" {
  play(() => {
    coop = cooperative()
    count(coop.rosa, white: 37, note: "By radio.", by: coop.julia)
    count(coop.mateo, white: 43, note: "One is limping.")
    count(coop.elena)
    change_profile(coop.mateo.herder, it => it.name = "Mateo M.")
    expect coop.elena.herder.open_tab("/board").texts(css(".suggested :is(.note-of, .note)")) == [
      "With the count for Quispe",
      "Julia: “By radio.”",
      "With the count for Mamani",
      "Mateo M.: “One is limping.”",
    ]
  })
}

// ## Against a plain model

type Wording = blank | fox | fog
type White = Int where 37 <= it <= 38

type Step =
  | by_herder(Wording, White)
  | by_julia(Wording, White)
  | withdraw
  | change_hands
  | compare_again

test "whoever sends or corrects a count, its note is in the name of who last changed it" (
  steps: [Step; 6],
) {
  set_time_limit(5m)
  play(() => {
    coop = cooperative()
    count(coop.mateo, white: 42)
    (pedro, pedro_id) = invited("Pedro")
    herders = [(coop.rosa.herder, coop.rosa.user_id, "Rosa"), (pedro, pedro_id, "Pedro")]
    var keeper = 0, wording = Wording.blank, writer = ""
    for step in steps {
      match step {
        :by_herder(sent, white) | :by_julia(sent, white) => {
          (sender, _, name) = if step is :by_julia(_, _) {
            (coop.julia, coop.julia_id, "Julia")
          } else {
            herders[keeper]
          }

          note = if sent is :blank { "" } else { sent.name }
          count(coop.rosa, white: white, note: note, by: sender)
          if sent != wording { (wording, writer) = (sent, name) }
        }
        :withdraw => {
          if sheet_of(coop.julia, coop.rosa.herd_id).sent is none { continue }
          withdraw_count(coop.julia, coop.rosa.herd_id)
          wording = :blank
        }
        :change_hands => {
          keeper = 1 - keeper
          change_herd(coop.julia, coop.rosa.herd_id, herd => herd.herder_id = herders[keeper].1)
        }
        :compare_again => set_white(coop.julia, coop.rosa.herd_id, 41, :tonight)
      }
    }

    shown = Set.of(herders[keeper].0.open_tab("/").texts(css(".note")))
    expect shown == if wording is :blank { Set() } else { Set.of(["{writer}: “{wording.name}”"]) }
  })
}
