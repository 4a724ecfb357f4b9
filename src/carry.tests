// Strays that aren't fetched on the evening when they're found.
import calls
import server/scenarios { kill, start, wait }
import ./board { Board }
import ./helpers/actions { begin_return, change_herd, confirm_return, count, count_all }
import ./helpers/fixture { cooperative }
import ./helpers/readings { figures, first_matches, how_long, lines, place_named, tonight }
import ./helpers/stories { three_short_three_over }
import ./main { play }
import ./pastures

with scenarios

test "a suggestion follows its herds apart, and its return belongs to the open evening" {
  play(() => {
    coop = three_short_three_over()
    (sunday, spring) = (tonight(coop.julia), coop.elena.home_id)
    wait(24h)
    count_all(coop, rosa: 37, mateo: 43, mateo_at: spring)
    expect lines(coop) == ["Quispe asks Mamani for 3 white"]
    expect first_matches(coop) == ["Sunday at Lake and Ridge"]
    begin_return(coop.rosa.herder, 3)
    confirm_return(coop.mateo.herder)
    expect figures(coop).map(it => (it.suggested, it.returned)) == [(3, 0), (0, 3)]
    expect coop.julia.send(Server.board.on(sunday.day)) == Board { ..sunday, is_open: false }

    wait(24h)
    count_all(coop, rosa: 37, mateo: 43, mateo_at: spring)
    expect lines(coop) == ["Quispe lost 3 white", "Mamani has 3 spare white"]
    expect how_long(tonight(coop.julia))
      == ["Quispe -3 white since Tuesday", "Mamani 3 white since Tuesday"]
  })
}

test "a carried suggestion shrinks with the counts, and doesn't grow back" {
  play(() => {
    coop = three_short_three_over()
    for (mateo, suggested, unexplained, spare) in [(44, 3, 2, 1), (41, 1, 4, 0), (43, 1, 4, 2)] {
      wait(24h)
      count_all(coop, rosa: 35, mateo: mateo, mateo_at: coop.elena.home_id)
      board = tonight(coop.julia)
      expect (board.totals.suggested, board.totals.unexplained) == (suggested, unexplained)
      expect board.reckoning.unclaimed.sum(it => Int(it.animals)) == spare
      expect how_long(board)[0] == "Quispe -5 white since Sunday"
    }
  })
}

test "a suggestion is kept through silence and a restart, and a corrected slip restores it" {
  play(() => {
    coop = three_short_three_over()
    wait(24h)
    count(coop.rosa, white: 37, at: coop.far_pampa_id)
    count(coop.elena)
    expect lines(coop) == ["Quispe waits on Mamani for 3 white"]
    wait(24h)
    expect lines(coop) == [] and tonight(coop.julia).totals.missing == 0
    kill()
    start([])

    wait(24h)
    count(coop.rosa, white: 37, at: coop.far_pampa_id)
    count(coop.elena)
    for mateo in [43, 40, 43] {
      count(coop.mateo, white: mateo)
      if mateo == 40 {
        expect lines(coop) == ["Quispe lost 3 white"]
      } else {
        expect lines(coop) == ["Quispe asks Mamani for 3 white"]
        expect first_matches(coop) == ["Sunday at Lake and Ridge"]
      }
    }
  })
}

test "a return uses up the carried suggestion that it was begun from" {
  play(() => {
    coop = three_short_three_over()
    wait(24h)
    count_all(coop, rosa: 35, mateo: 45, mateo_at: coop.elena.home_id)
    begin_return(coop.rosa.herder, 2)
    expect lines(coop)
      == ["Quispe asks Mamani for 1 white", "Quispe lost 2 white", "Mamani has 2 spare white"]
    begin_return(coop.rosa.herder, 1)
    expect lines(coop) == ["Quispe lost 2 white", "Mamani has 2 spare white"]
  })
}

test "a new match joins the carried suggestion, whose pastures keep the names that they had" {
  play(() => {
    coop = three_short_three_over()
    wait(24h)
    ridge = place_named(coop.julia, "Ridge")
    renamed = pastures.Details { ..ridge.details, name: "Crest" }
    _ = coop.julia.send(Server.pastures.update(ridge.id, calls.Edit.of(ridge.details, renamed)))
    for pasture_id in [coop.rosa.home_id, coop.far_pampa_id] {
      count_all(coop, rosa: 35, mateo: 45, mateo_at: pasture_id)
      expect lines(coop) == ["Quispe asks Mamani for 5 white"]
      expect first_matches(coop) == ["Sunday at Lake and Ridge"]
      wait(24h)
    }
  })
}

test "a kept suggestion reserves nothing, but goes first once its owner reports" {
  play(() => {
    coop = three_short_three_over()
    wait(24h)
    count(coop.mateo, white: 43, at: coop.elena.home_id)
    count(coop.elena, white: 37)
    expect lines(coop) == ["Condori asks Mamani for 3 white"]
    wait(24h)
    count_all(coop, rosa: 38, mateo: 43, elena: 37, mateo_at: coop.far_pampa_id)
    expect lines(coop) == [
      "Quispe asks Mamani for 2 white",
      "Condori asks Mamani for 1 white",
      "Condori lost 2 white",
    ]
  })
}

test "suggestions that are as old go by herd name, whatever its case or accents" {
  play(() => {
    (coop, (name, is_first)) =
      (cooperative(), each(("Quispe", false), ("apaza", true), ("Ávila", true)))
    count_all(coop, rosa: 37, mateo: 46, elena: 37)
    wait(24h)
    change_herd(coop.julia, coop.rosa.herd_id, herd => herd.name = name)
    count_all(coop, rosa: 37, mateo: 43, elena: 37)
    (first, second) = if is_first { (name, "Condori") } else { ("Condori", name) }
    expect lines(coop) == ["{first} asks Mamani for 3 white", "{second} lost 3 white"]
  })
}

test "nothing waits on a finder after his herd's last evening" {
  play(() => {
    coop = three_short_three_over()
    wait(24h)
    change_herd(coop.julia, coop.mateo.herd_id, herd => herd.is_retired = true)
    count(coop.rosa, white: 37, at: coop.far_pampa_id)
    expect lines(coop) == ["Quispe waits on Mamani for 3 white"]
    wait(24h)
    if each(false, true) {
      change_herd(coop.julia, coop.mateo.herd_id, herd => herd.is_retired = false)
    }

    count(coop.rosa, white: 37, at: coop.far_pampa_id)
    expect lines(coop) == ["Quispe lost 3 white"]
  })
}
