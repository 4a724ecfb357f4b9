// Reads back what the board and a herder's first screen show.
import test_tabs { css }
import server/scenarios { becomes_true }
import ./account { joined, signed_in }
import ./helpers/actions { begin_return, change_herd, change_profile, count, send_count }
import ./helpers/fixture { Cooperative, add_huanca, cooperative, full_herd }
import ./helpers/readings { tonight }
import ./main { play }
import ./people { id_of }

with scenarios, test_tabs

// Rosa's white are partly with Mateo. Huanca is silent, beside Elena's pasture.
fn mixed_evening() -> Cooperative {
  coop = cooperative()
  huanca = add_huanca(coop)
  change_herd(coop.julia, huanca, herd => herd.home_id = coop.elena.home_id)
  count(coop.rosa, white: 33, black: 6)
  count(coop.mateo, white: 43)
  count(coop.elena, black: 3)
  coop
}

test "the board's figures and lists say where each missing animal stands" {
  play(() => {
    tab = mixed_evening().julia.open_tab("/")
    expect tab.is_visible("3 of 4 herds counted · Open until 3 pm on Monday")
    expect tab.texts(css(".figures dd")) == ["9", "0", "0", "0", "3", "2", "4"]
    expect tab.texts(css(".suggested h3, .suggested .animals"))
      == ["Rosa should talk to Mateo", "3 white"]
    expect tab.texts(css(".pair strong, .pair .muted"))
      == ["Rosa", "Quispe", "Lake", "Mateo", "Mamani", "Ridge"]
    expect tab.is_visible("Look for: Quispe ribbons")
    expect tab.texts(css(".unexplained h3, .unexplained .animals")) == ["Rosa", "4 white"]
    expect tab.texts(css(".waiting h3, .waiting .animals, .waiting .awaited"))
      == ["Elena", "2 black", "No count from Huanca"]
    expect tab.texts(css(".unclaimed h3, .unclaimed .animals")) == ["Rosa", "1 black"]
    expect tab.texts(css(".outcome .badge"))
      == ["2 short", "Hasn't reported", "3 over", "7 short", "1 over"]
    expect tab.texts(css("tbody td:nth-child(3)")) == ["Spring", "", "Ridge", "Lake"]
  })
}

test "the map has each herd where it grazed, and an arrow from the finder to the owner" {
  play(() => {
    coop = mixed_evening()
    huanca = tonight(coop.julia).herds.first_where(it => it.name == "Huanca")?.id else never
    tab = coop.julia.open_tab("/")
    expect tab.texts(css(".pasture text")).join(", ")
      == "Lake, Quispe −7 +1, Ridge, Mamani +3, Spring, Condori −2, Huanca ?, Far Pampa"
    expect tab.texts(css(".trail text")) == ["3"]
    expect (tab.attribute(css(".trail path"), "transform") else "").starts_with("matrix(-1")

    send_count(coop.julia, huanca, coop.far_pampa_id, full_herd)
    tab.reload()
    expect tab.texts(css(".pasture text"))[6..] == ["Far Pampa", "Huanca ✓"]
  })
}

test "herds that share a pasture need no arrow, and their notes are on the suggestion" {
  play(() => {
    coop = cooperative()
    huanca = add_huanca(coop)
    lake = coop.rosa.home_id
    for id in [coop.elena.herd_id, huanca] { send_count(coop.julia, id, lake, full_herd) }
    count(coop.rosa, white: 39, at: lake, note: "A cria.", by: coop.julia)
    count(coop.mateo, white: 41, at: lake, note: "It's limping.", by: coop.julia)
    tab = coop.julia.open_tab("/")
    expect tab.texts(css(".pasture text"))[..4] == ["Lake", "Quispe −1", "Mamani +1", "and 2 more"]
    expect tab.count(css(".trail")) == 0
    expect tab.texts(css(".suggested .note")) == ["Julia: “A cria.”", "Julia: “It's limping.”"]
    expect tab.texts(css(".note-of")) == ["With the count for Quispe", "With the count for Mamani"]
  })
}

test "a herder whose own herd is complete can still be read, and called" {
  play(() => {
    coop = cooperative()
    change_profile(coop.mateo.herder, it => it.phone = "951 000 111")
    count(coop.rosa, white: 37)
    count(coop.mateo, note: "I saw three white in the gully.")
    shown = coop.rosa.herder.open_tab("/board").screen()
    expect shown.contains("I saw three white in the gully.")
    expect shown.contains("951 000 111")
  })
}

test "however the counts came out, the board has each note and number that it was sent" {
  set_time_limit(3m)
  play(() => {
    coop = cooperative()
    _ = add_huanca(coop)
    for at, family in [coop.rosa, coop.mateo, coop.elena] {
      change_profile(family.herder, it => it.phone = "951 000 11{at}")
    }

    // Elena stays silent.
    for (family, white) in [(coop.rosa, each(38, 40)), (coop.mateo, each(42, 40))] {
      count(family, white: white, note: "A note from {family.herd_id}.")
    }

    if tonight(coop.julia).totals.suggested > 0 and each(false, true) {
      begin_return(coop.rosa.herder, 2)
    }

    shown = coop.julia.open_tab("/board").screen()
    for herd in tonight(coop.julia).herds {
      expect shown.contains(herd.reported?.note else "") and shown.contains(herd.phone)
    }
  })
}

test "a new cooperative's board leads the coordinator to its first pasture" {
  play(() => {
    tab = signed_in("admin").open_tab("/")
    tab.click("Add a herd")
    tab.click("Add the pastures")
    expect tab.is_visible("Add the cooperative's pastures, and they'll be drawn here.")
  })
}

test "a herder's first screen has only what concerns their herd" {
  play(() => {
    tab = mixed_evening().mateo.herder.open_tab("/")
    expect tab.texts(css(".findings h3")) == ["Talk to Rosa"]
    tab.click("Board")
    expect tab.texts(css(".findings h3")) == ["Talk to Rosa", "Rosa", "Elena", "Rosa"]
    expect not tab.is_visible("Count for Huanca")
  })
}

test "a silent herder is told who is waiting, and their count reaches that herder's screen" {
  play(() => {
    coop = cooperative()
    count(coop.rosa, white: 37, black: 4)
    (rosa, mateo) = (coop.rosa.herder.open_tab("/"), coop.mateo.herder.open_tab("/"))
    expect mateo.is_visible("Animals are missing near you. Your count could help Rosa.")
    expect coop.elena.herder.open_tab("/").count(css(".alert")) == 0
    count(coop.mateo, white: 43)
    expect becomes_true(10s, () => rosa.is_visible("Talk to Mateo"))
  })
}

test "all is only said to be well once every herd has reported" {
  play(() => {
    coop = cooperative()
    huanca = add_huanca(coop)
    tab = coop.julia.open_tab("/board")
    expect tab.is_visible("No counts have come in.")
    for family in [coop.rosa, coop.mateo, coop.elena] { count(family) }
    tab.reload()
    expect tab.is_visible("No count so far is short, but some herds haven't reported.")
    expect tab.texts(css(".outcome")) == ["Complete", "Hasn't reported", "Complete", "Complete"]
    expect tab.is_visible("Count for Huanca")

    send_count(coop.julia, huanca, coop.far_pampa_id, full_herd)
    tab.reload()
    expect tab.is_visible("Every herd has reported, and no animal is missing.")
  })
}

test "a newcomer waits until the coordinator gives them a herd" {
  play(() => {
    (coop, tab) = (cooperative(), joined("nilda").open_tab("/"))
    huanca = add_huanca(coop)
    expect tab.is_visible("You don't have a herd yet") and not tab.is_visible("Board")
    nilda = id_of(coop.julia, "nilda")
    change_herd(coop.julia, huanca, herd => herd.herder_id = nilda)
    expect becomes_true(10s, () => tab.is_visible("Send the count"))
  })
}

test "a herder who chooses Spanish gets their findings in it" {
  play(() => {
    tab = mixed_evening().rosa.herder.open_tab("/account")
    tab.click("Español")
    tab.click("Mi rebaño")
    expect tab.texts(css(".suggested h3")) == ["Hable con Mateo"]
    expect tab.texts(css(".animals")) == ["3 blancas", "4 blancas", "1 negra"]
    expect tab.texts(css(".sent-count .badge")) == ["Faltan 7", "Sobra 1"]
  })
}
