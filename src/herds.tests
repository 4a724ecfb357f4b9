import calls { Seen }
import test_tabs { css }
import server/scenarios
import ./helpers/actions { change_herd }
import ./helpers/fixture { add_huanca, cooperative, herd_details }
import ./helpers/readings { place_named }
import ./main { play }
import ./pastures
import ./people { invited }

with scenarios

test "the coordinator adds a herd, and the table has its numbers" with test_tabs {
  play(() => {
    (julia, _) = invited("Julia", :coordinator)
    (_, lake) = (invited("Rosa"), julia.send(Server.pastures.add("Lake")))
    tab = julia.open_tab("/herds")
    expect tab.is_visible("No herds yet.")
    tab.click("Add a herd")
    tab.type("Name", "Quispe")
    tab.type("Herder", "Rosa (rosa@example.com)")
    tab.type("Home pasture", lake)
    tab.type("White", "40")
    tab.type("Black", "-5")
    tab.click("Save")
    expect tab.is_visible("Enter a number from 0 to 9,999.")
    tab.type("Black", "5")
    tab.click("Save")
    expect tab.texts(css("tbody td")).join(" ") == "Quispe Rosa Lake 40 0 0 0 5 0 45"

    tab.click("Quispe")
    tab.type("Spotted", "3")
    tab.click("Sunday evening, Feb 28")
    tab.type("Herder", "Nobody")
    tab.click("Save")
    expect tab.texts(css("tbody td")).join(" ") == "Quispe Nobody Lake 40 0 0 0 5 3 48"
  })
}

// The access test can't try this call as a herder.
test "a herder can't add a herd" {
  play(() => {
    rosa = cooperative().rosa
    expect rosa.herder.send(Server.herds.add(herd_details("Apaza", none, rosa.home_id))) fails e
      and e.kind is :forbidden
  })
}

test "a herd needs its own name, its own herder and a real pasture" {
  play(() => {
    coop = cooperative()
    lake = coop.rosa.home_id
    for (details, refusal) in [
      (herd_details("QUISPE ", none, lake), "Another herd has that name."),
      (herd_details("Apaza", coop.rosa.user_id, lake), "They already keep another herd."),
      (herd_details("Apaza", "nobody", lake), "That person has no account."),
      (herd_details("Apaza", none, "nowhere"), "Choose one of the pastures."),
    ] {
      expect coop.julia.send(Server.herds.add(details)) fails e and e.message == refusal
    }
  })
}

test "numbers begin with the open evening or the next, and no other" {
  play(() => {
    coop = cooperative()
    saved = coop.julia.send(Server.herds.one(coop.mateo.herd_id))
    var fewer = copy saved.details
    fewer.expected.white = 37
    for day in [none, saved.tonight.plus_days(-1), saved.tonight.plus_days(2)] {
      change = Edit.of(saved.details, fewer)
      expect coop.julia.send(Server.herds.update(coop.mateo.herd_id, change, day)) fails e
        and e.message == "Choose the evening that these numbers begin with."
    }
  })
}

test "a herd that's retired is on the board until the evening closes" with test_tabs {
  play(() => {
    coop = cooperative()
    tab = coop.julia.open_tab("/herds/{coop.mateo.herd_id}")
    tab.click("This herd has left the cooperative")
    expect tab.is_visible("It stays on the board until this evening closes.")
    tab.click("Save")
    expect tab.is_visible("Retired")
    tab.click("Board")
    tab.click("Count for Mamani")
    expect tab.is_visible("Send the count")
  })
}

test "a retired herd's herder can take another, and the first can't then come back" {
  play(() => {
    coop = cooperative()
    huanca = add_huanca(coop)
    change_herd(coop.julia, coop.rosa.herd_id, herd => herd.is_retired = true)
    change_herd(coop.julia, huanca, herd => herd.herder_id = coop.rosa.user_id)
    expect change_herd(coop.julia, coop.rosa.herd_id, herd => herd.is_retired = false) fails e
      and e.message == "They already keep another herd."
  })
}

test "a herd isn't left with a home or a herder that has been removed" {
  play(() => {
    coop = cooperative()
    lake = place_named(coop.julia, "Lake")
    expect coop.julia.send(Server.pastures.remove(Seen.of(lake))) fails e
      and e.message == "It's a herd's home. Give that herd another first."
    expect coop.julia.send(Server.people.withdraw(coop.rosa.user_id)) fails e
      and e.message == "They keep a herd. Give it to someone else first."
  })
}
