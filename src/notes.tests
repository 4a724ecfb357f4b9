// Whose words a count's note is shown as. Each number is of white.
import test_tabs { css }
import server/scenarios { TestClient }
import ./fixture { Family, change_herd, count_white, off_by, report_at, valley }
import ./main { play }
import ./people { invited }

with scenarios, test_tabs

fn send_note(sender: TestClient, family: Family, white: Int, note: Str) {
  report_at(sender, family.herd_id, family.home_id, off_by(white: white - 40), note: note)
}

test "a note names whoever last changed it, through a correction and a change of herder" {
  play(() => {
    coop = valley()
    send_note(coop.rosa.herder, coop.rosa, 37, "Fox tracks by the stream.")
    send_note(coop.mateo.herder, coop.mateo, 43, "I sold one of them.")
    count_white(coop.elena, 40)
    office = coop.julia.open_tab("/herds/{coop.rosa.herd_id}/count")
    office.click("Correct the count")
    office.type("White", "38")
    office.click("Send the count")
    mateos = "Mateo: “I sold one of them.”"
    board = coop.elena.herder.open_tab("/board")
    expect board.texts(css(".suggested .note")) == ["Rosa: “Fox tracks by the stream.”", mateos]

    office.click("Correct the count")
    office.type("A note for the neighbors, if you like", "I doubt that she counted properly.")
    office.click("Send the count")
    change_herd(coop.julia, coop.mateo.herd_id, herd => herd.herder_id = invited("Pedro").1)
    julias = "Julia: “I doubt that she counted properly.”"
    board.reload()
    expect board.texts(css(".suggested .note")) == [julias, mateos]
    expect board.texts(css(".unclaimed .note")) == [mateos]
    expect board.texts(css(".every-herd .note")) == [mateos, julias]
    expect coop.rosa.herder.open_tab("/").texts(css(".note")) == [julias, julias, mateos]
  })
}
