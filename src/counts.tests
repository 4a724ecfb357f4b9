import tasks
import test_tabs { BrowserTab, css }
import server/scenarios { anonymous, kill, start, wait }
import ./account { joined }
import ./helpers/actions { change_herd, count, send_count, set_white, withdraw_count }
import ./helpers/fixture { add_huanca, cooperative, full_herd, tally }
import ./helpers/readings { lines, lines_on, place_named, sheet_of, tonight, white_on_sheet }
import ./herds
import ./main { play }
import ./pastures

with scenarios

fn type_count(tab: BrowserTab, white: Int) {
  tab.type("White", "{white}")
  for (color, heads) in [("Fawn", "12"), ("Brown", "9"), ("Black", "6"), ("Spotted", "2")] {
    tab.type(color, heads)
  }
}

test "a herder sends their count, corrects it and withdraws it" with test_tabs {
  play(() => {
    tab = cooperative().rosa.herder.open_tab("/")
    expect tab.is_visible("Sunday evening, Feb 28 · Open until 3 pm on Monday")
    expect tab.value("White") == "" and tab.value("Gray") == "0"
    type_count(tab, 37)
    expect tab.texts(css(".hint .badge")) == ["3 short", "1 over"]
    tab.type("Where did they graze?", "Ridge")
    tab.click("Send the count")
    expect tab.is_visible("66 of 68 counted at Ridge")
    expect tab.texts(css(".sent-count strong")) == ["37", "12", "9", "6", "2"]
    expect tab.texts(css(".sent-count .badge")) == ["3 short", "1 over"]

    tab.click("Correct the count")
    tab.type("White", "40")
    tab.click("Send the count")
    expect tab.is_visible("69 of 68 counted at Ridge")

    tab.click("Withdraw")
    tab.click("Withdraw it")
    expect tab.value("White") == ""
  })
}

test "a color that's left blank isn't taken for zero, or for complete" with test_tabs {
  play(() => {
    rosa = cooperative().rosa
    tab = rosa.herder.open_tab("/")
    tab.type("White", "40")
    tab.click("Send the count")
    expect tab.count(css(".field-error")) == 4
    expect sheet_of(rosa.herder, rosa.herd_id).sent is none
  })
}

test "a count gets through a bad connection, and outlasts a restart" with test_tabs {
  play(() => {
    tab = cooperative().rosa.herder.open_tab("/")
    type_count(tab, 37)
    tab.set_network(each(:lost_request(1), :lost_reply(1)))
    tab.click("Send the count")
    wait(45s)
    kill()
    start([])
    tab.reload()
    expect tab.is_visible("66 of 68 counted at Lake")
  })
}

test "a count that's typed with no signal is still there after a reload" with test_tabs {
  play(() => {
    tab = cooperative().rosa.herder.open_tab("/")
    tab.set_network(:offline)
    type_count(tab, 37)
    tab.click("Send the count")
    wait(2m)
    expect tab.has_text(css("body"), "can't be reached")
    tab.set_network(:ok)
    tab.reload()
    expect tab.value("White") == "37"
    tab.click("Send the count")
    expect tab.is_visible("66 of 68 counted at Lake")
  })
}

test "the coordinator enters a count, and the herder sees who did" with test_tabs {
  play(() => {
    coop = cooperative()
    office = coop.julia.open_tab("/herds/{coop.rosa.herd_id}/count")
    type_count(office, 40)
    office.click("Send the count")
    expect coop.rosa.herder.open_tab("/").is_visible("Sent by Julia, 4:00 AM")
  })
}

test "one count doesn't silently replace another that its sender hasn't seen" {
  play(() => {
    coop = cooperative()
    count(coop.rosa, white: 37)
    day = sheet_of(coop.julia, coop.rosa.herd_id).day
    by_radio = Edit.of(none, some(Report { pasture_id: coop.rosa.home_id, counted: full_herd }))
    expect coop.julia.send(Server.counts.send(day, coop.rosa.herd_id, by_radio)) fails e
      and e.code == "changed_elsewhere"
  })
}

test "nobody else reads, sends or withdraws a herd's count" {
  play(() => {
    coop = cooperative()
    (quispe, stranger) = (coop.rosa.herd_id, joined("mal"))
    count(coop.rosa, white: 37)
    sheet = sheet_of(coop.rosa.herder, quispe)
    sent = (sheet.sent else never).report
    forged = Edit.of(some(sent), some(Report { ..sent, counted: full_herd }))
    for caller in [coop.mateo.herder, stranger, anonymous()] {
      expect sheet_of(caller, quispe) fails e and e.kind is :forbidden | :signed_out
      expect caller.send(Server.counts.send(sheet.day, quispe, forged)) fails e
        and e.kind is :forbidden | :signed_out
      expect caller.send(Server.counts.withdraw(sheet.day, quispe, Seen.of(sent))) fails e
        and e.kind is :forbidden | :signed_out
    }
  })
}

test "a closed evening takes no count, and the next starts silent where the herd last grazed" {
  play(() => {
    coop = cooperative()
    (rosa, quispe) = (coop.rosa.herder, coop.rosa.herd_id)
    count(coop.rosa, white: 37, at: coop.far_pampa_id)
    sunday = sheet_of(rosa, quispe)
    sent = (sunday.sent else never).report
    wait(11h)
    monday = sheet_of(rosa, quispe)
    expect "{monday.day}" == "2027-03-01" and monday.sent is none
    expect monday.likely_pasture_id == coop.far_pampa_id
    for day in [sunday.day, monday.day.plus_days(1) else never] {
      expect rosa.send(Server.counts.send(day, quispe, Edit.of(none, some(sent)))) fails e
        and e.message.starts_with("That evening isn't open")
      expect rosa.send(Server.counts.withdraw(day, quispe, Seen.of(sent))) fails e
        and e.message.starts_with("That evening isn't open")
    }
  })
}

test "a page that's open at 3 pm moves on to the new evening" with test_tabs {
  play(() => {
    rosa = cooperative().rosa
    count(rosa, white: 37)
    wait(10h + 59m)
    tab = rosa.herder.open_tab("/")
    expect tab.is_visible("65 of 68 counted at Lake")
    wait(2m)
    expect tab.is_visible("Monday evening, Mar 1 · Open until 3 pm on Tuesday")
    expect tab.value("White") == ""
  })
}

test "a correction keeps the evening's numbers, until new ones are brought forward" with test_tabs {
  play(() => {
    coop = cooperative()
    (rosa, quispe) = (coop.rosa.herder, coop.rosa.herd_id)
    count(coop.rosa)
    set_white(coop.julia, quispe, 35, :tomorrow)
    count(coop.rosa, black: 4)
    expect sheet_of(rosa, quispe).expected == full_herd

    office = coop.julia.open_tab("/herds/{quispe}")
    office.click("Sunday evening, Feb 28")
    office.click("Save")
    expect rosa.open_tab("/").texts(css(".sent-count .badge")) == ["5 over", "1 short"]
  })
}

test "a morning sale makes no extras of last night's count, whether that's late or resent" {
  play(() => {
    coop = cooperative()
    (mateo, is_late) = (coop.mateo, each(true, false))
    count(coop.rosa, white: 37)
    if not is_late { count(mateo) }
    set_white(coop.julia, mateo.herd_id, 37, :tomorrow)
    if not is_late { withdraw_count(mateo.herder, mateo.herd_id) }
    count(mateo)
    expect lines(coop) == ["Quispe lost 3 white"]
    expect white_on_sheet(mateo) == 40

    wait(24h)
    expect white_on_sheet(mateo) == 37
    count(mateo, white: 37)
    expect lines(coop).is_empty()
  })
}

test "a count and new numbers that are sent at the same moment agree, whichever comes first" {
  play(() => {
    coop = cooperative()
    (mateo, is_from_tonight) = (coop.mateo, each(false, true))
    saved = coop.julia.send(Server.herds.one(mateo.herd_id))
    fewer = herds.Details { ..saved.details, expected: tally(white: 37) }
    begins = if is_from_tonight { saved.tonight } else { saved.tomorrow }
    selling = Server.herds.update(mateo.herd_id, Edit.of(saved.details, fewer), begins)
    counted = Edit.of(none, some(Report { pasture_id: mateo.home_id, counted: full_herd }))
    sending = Server.counts.send(saved.tonight, mateo.herd_id, counted)
    simulate(only: [], () => {
      _ = tasks.map_index(2, at => {
        if at == 0 { coop.julia.post_call(selling) } else { mateo.herder.post_call(sending) }
      })
    })

    board = tonight(coop.julia)
    expect board.totals.reported == 1
    expect lines_on(board) == if is_from_tonight { ["Mamani has 3 spare white"] } else { [] }
  })
}

test "a count needs a pasture that exists and a herd that hasn't left" {
  play(() => {
    coop = cooperative()
    huanca = add_huanca(coop)
    expect send_count(coop.julia, huanca, "nowhere", full_herd) fails e
      and e.message == "Choose one of the pastures."

    send_count(coop.julia, huanca, coop.julia.send(Server.pastures.add("Bog")), full_herd)
    expect coop.julia.send(Server.pastures.remove(Seen.of(place_named(coop.julia, "Bog")))) fails e
      and e.message == "A herd was counted there this evening."

    change_herd(coop.julia, coop.rosa.herd_id, herd => herd.is_retired = true)
    expect count(coop.rosa) fails e and e.kind is :forbidden
    count(coop.rosa, by: coop.julia)
    wait(24h)
    expect count(coop.rosa, by: coop.julia) fails e
      and e.message == "That herd has left the cooperative."
  })
}
