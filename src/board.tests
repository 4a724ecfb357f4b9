import server/scenarios { anonymous, wait }
import ./account { joined }
import ./helpers/actions { change_herd, count, count_all, send_count, set_neighbors, set_white }
import ./helpers/fixture { Cooperative, add_huanca, cooperative, full_herd, herd_details, tally }
import ./helpers/readings { lines, lines_on, tonight }
import ./helpers/stories { three_short_three_over }
import ./herds
import ./main { play }
import ./register { Name }

with scenarios

test "a loss waits for a silent neighbor, and is then matched or unexplained" {
  play(() => {
    coop = cooperative()
    _ = add_huanca(coop)
    count(coop.rosa, white: 37, black: 4)
    expect lines(coop)
      == ["Quispe waits on Mamani for 3 white", "Quispe waits on Mamani for 1 black"]

    // Elena is still silent, but she's two pastures from Rosa.
    count(coop.mateo, white: 42)
    expect lines(coop)
      == ["Quispe asks Mamani for 2 white", "Quispe lost 1 white", "Quispe lost 1 black"]

    count(coop.elena, black: 6)
    board = tonight(coop.julia)
    expect lines_on(board).last() == "Condori has 1 spare black"
    expect board.totals == Totals {
      herds: 4,
      reported: 3,
      missing: 4,
      returned: 0,
      half_confirmed: 0,
      in_earlier_returns: 0,
      suggested: 2,
      waiting: 0,
      unexplained: 2,
    }
  })
}

test "herds are matched by where they grazed, and not by where they live" {
  play(() => {
    coop = cooperative()
    _ = add_huanca(coop)
    count(coop.rosa, white: 37)
    count(coop.mateo, white: 43, at: coop.far_pampa_id)
    count(coop.elena, white: 41, at: coop.rosa.home_id)
    expect lines_on(tonight(coop.rosa.herder))
      == ["Quispe asks Condori for 1 white", "Quispe lost 2 white", "Mamani has 3 spare white"]
  })
}

test "a silent herd is looked for at home and where it last grazed, unless it has left" {
  play(() => {
    coop = cooperative()
    huanca = add_huanca(coop)
    send_count(coop.julia, huanca, coop.rosa.home_id, full_herd)
    count(coop.mateo, at: coop.far_pampa_id, by: coop.julia)
    wait(24h)
    count(coop.rosa, white: 39)
    expect lines(coop) == ["Quispe waits on Mamani and Huanca for 1 white"]

    for id in [huanca, coop.mateo.herd_id] {
      change_herd(coop.julia, id, herd => herd.is_retired = true)
    }

    wait(24h)
    count(coop.rosa, white: 39)
    expect lines(coop) == ["Quispe lost 1 white"]
  })
}

test "retiring a silent herd in the morning doesn't make last night's count complete" {
  play(() => {
    coop = cooperative()
    huanca = add_huanca(coop)
    count(coop.rosa, white: 37)
    count(coop.elena)
    send_count(coop.julia, huanca, coop.far_pampa_id, full_herd)
    wait(5h)
    change_herd(coop.julia, coop.mateo.herd_id, herd => herd.is_retired = true)
    sunday = tonight(coop.julia)
    expect lines_on(sunday) == ["Quispe waits on Mamani for 3 white"]
    expect (sunday.totals.reported, sunday.totals.herds) == (3, 4)

    // Editing it again changes nothing, and nor does the evening's close.
    set_white(coop.julia, coop.mateo.herd_id, 0, :tonight)
    wait(24h)
    set_white(coop.julia, coop.mateo.herd_id, 1, :tonight)
    expect coop.julia.send(Server.board.on(sunday.day)) == Board { ..sunday, is_open: false }
    expect tonight(coop.julia).totals.herds == 3
  })
}

test "a closed evening keeps the herds and the map that it had" {
  play(() => {
    coop = cooperative()
    huanca = add_huanca(coop)
    count(coop.rosa, white: 37)
    count(coop.mateo, white: 43)
    sunday = tonight(coop.julia)
    wait(24h)
    set_neighbors(coop.julia, "Lake", [])
    set_white(coop.julia, coop.rosa.herd_id, 37, :tonight)
    change_herd(coop.julia, huanca, herd => herd.is_retired = true)
    expect coop.julia.send(Server.board.on(sunday.day)) == Board { ..sunday, is_open: false }
    wait(24h)
    expect tonight(coop.julia).herds.map(herd => herd.reported is none) == [true, true, true]
    expect coop.julia.send(Server.board.on(sunday.day.plus_days(3))) fails e
      and e.message == "That evening hasn't come yet."
  })
}

test "someone with no herd isn't shown the board" {
  play(() => {
    coop = cooperative()
    change_herd(coop.julia, coop.rosa.herd_id, herd => herd.herder_id = none)
    for outsider in [coop.rosa.herder, joined("mal")] {
      expect tonight(outsider) fails e and e.kind is :forbidden
    }

    expect tonight(anonymous()) fails e and e.kind is :signed_out
  })
}

test "a page from an older release finds the suggestions under the name that it knows" {
  play(() => {
    reply = three_short_three_over().julia.post_call(Server.board.on(none))
    expect reply.contains(`"leads":[{"pairing":`)
  })
}

// Adds a herd that nobody keeps, and counts it at home.
fn add_counted(coop: Cooperative, name: Name, home_id: Str, white: Int) {
  herd_id = coop.julia.send(Server.herds.add(herd_details(name, none, home_id)))
  send_count(coop.julia, herd_id, home_id, tally(white: white))
}

test "extras that one herd gives up for others go to the shortage of the same size" {
  play(() => {
    coop = cooperative()
    add_counted(coop, "Huanca", coop.rosa.home_id, 37)
    add_counted(coop, "Ticona", coop.mateo.home_id, 37)
    count_all(coop, rosa: 35, mateo: 43, elena: 43)
    expect lines(coop).sorted() == [
      "Huanca asks Mamani for 3 white",
      "Quispe lost 5 white",
      "Ticona asks Condori for 3 white",
    ]
  })
}

test "extras that one herd gives up for others go to the shortage on the same pasture" {
  play(() => {
    coop = cooperative()
    set_neighbors(coop.julia, "Far Pampa", [coop.elena.home_id])
    add_counted(coop, "Huanca", coop.mateo.home_id, 37)
    add_counted(coop, "Ticona", coop.mateo.home_id, 37)
    add_counted(coop, "Apaza", coop.elena.home_id, 37)
    add_counted(coop, "Yupanqui", coop.far_pampa_id, 43)
    count_all(coop, rosa: 37, mateo: 43, elena: 43)
    expect lines(coop).sorted() == [
      "Apaza asks Yupanqui for 3 white",
      "Huanca asks Condori for 3 white",
      "Quispe lost 3 white",
      "Ticona asks Mamani for 3 white",
    ]
  })
}
