import test_tabs { css }
import server/scenarios { wait }
import ./board
import ./helpers/actions { change_profile, count }
import ./helpers/fixture { add_huanca, cooperative }
import ./helpers/readings { tonight }
import ./main { play }

with scenarios, test_tabs

test "a herder gives a number, and whoever should talk to them can call it" {
  play(() => {
    coop = cooperative()
    mateo = coop.mateo.herder.open_tab("/account")
    mateo.type("Phone", "ask my son")
    mateo.click("Save")
    expect mateo.is_visible("Enter a phone number in digits, or leave it blank.")
    mateo.type("Phone", "+51 951 000 111")
    mateo.type("Name", "Mateo M.")
    mateo.click("Save")
    change_profile(coop.rosa.herder, it => it.phone = "951 000 222")

    count(coop.rosa, white: 37)
    rosa = coop.rosa.herder.open_tab("/")
    expect rosa.texts(css(".waiting .call")) == ["Call Mateo M."]
    count(coop.mateo, white: 43)
    rosa.reload()
    expect rosa.texts(css(".suggested .call")) == ["Call Mateo M."]
    expect rosa.attribute(css(".call"), "href") == "tel:+51951000111"
  })
}

test "a closed evening gives out nobody's number" {
  play(() => {
    coop = cooperative()
    _ = add_huanca(coop)
    change_profile(coop.rosa.herder, it => it.phone = "951 000 222")
    sunday = tonight(coop.mateo.herder)
    expect sunday.herds.map(herd => herd.phone) == ["951 000 222", "", "", ""]
    wait(24h)
    expect coop.mateo.herder.send(Server.board.on(sunday.day)).herds.all(herd => herd.phone == "")
  })
}
