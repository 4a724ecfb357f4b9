// Correcting the number on a return.
import calls { Seen }
import tasks
import server/scenarios { kill, start, wait }
import ./helpers/actions {
  begin_return, change_herd, confirm_return, correct_return, count, count_all, rule_out_first,
  set_white,
}
import ./helpers/fixture { Cooperative, cooperative }
import ./helpers/readings {
  figures, first_matches, first_return, first_suggestion, is_ok, lines, progress, tonight,
}
import ./helpers/stories { three_short_three_over }
import ./main { play }
import ./returns { Handover }

with scenarios

test "a return that's raised takes from its suggestion, and is one return through a restart" {
  play(() => {
    coop = three_short_three_over()
    (rosa, mateo) = (coop.rosa.herder, coop.mateo.herder)
    begin_return(rosa, 1)
    id = first_return(rosa).value.id
    correct_return(rosa, "3")
    expect tonight(rosa).returns.map(it => (it.id, Int(it.animals))) == [(id, 3)]
    expect lines(coop).is_empty()
    kill()
    start([])
    confirm_return(mateo)
    expect progress(rosa) == (3, 0, 0)
    expect correct_return(rosa, "2") fails e
      and e.message == "Both herders have confirmed that already."
  })
}

test "a number outside the range is refused with the range, and the same one changes nothing" {
  play(() => {
    coop = three_short_three_over()
    begin_return(coop.mateo.herder, 2)
    (herder, before) = (each(coop.mateo.herder, coop.rosa.herder), tonight(coop.julia))
    for typed in "0 4 -1 1.5 two 10000 99999999999999999999 ".split(' ') {
      expect correct_return(herder, typed) fails e
        and e.message == "It must be a whole number from 1 to 3."
    }

    correct_return(herder, " 2 ")
    expect tonight(coop.julia) == before and progress(herder) == (0, 2, 1)
  })
}

test "animals that are taken off may be suggested for someone else, and can't then be put back" {
  play(() => {
    coop = three_short_three_over()
    mateo = coop.mateo.herder
    begin_return(mateo, 3)
    count(coop.elena, white: 38, at: coop.mateo.home_id)
    expect lines(coop) == ["Condori lost 2 white"]
    correct_return(mateo, "1")
    expect lines(coop) == ["Condori asks Mamani for 2 white", "Quispe lost 2 white"]
    expect correct_return(mateo, "3") fails e and e.message.ends_with("from 1 to 1.")
  })
}

test "a return can be raised to the largest herd, and lowered again" {
  play(() => {
    coop = cooperative()
    set_white(coop.julia, coop.rosa.herd_id, 9_999, :tonight)
    set_white(coop.julia, coop.mateo.herd_id, 0, :tonight)
    count_all(coop, rosa: 0, mateo: 9_999)
    wait(24h)
    count_all(coop, rosa: 0, mateo: 9_999)
    mateo = coop.mateo.herder
    begin_return(mateo, 1)
    for animals in [9_999, 1] {
      correct_return(mateo, "{animals}")
      expect progress(mateo) == (0, animals, 9_999 - animals)
      expect correct_return(mateo, "10000") fails e and e.message.ends_with("from 1 to 9999.")
    }
  })
}

test "a return can't be raised into a suggestion that has been ruled out" {
  play(() => {
    coop = three_short_three_over()
    begin_return(coop.mateo.herder, 2)
    rule_out_first(coop.julia)
    expect correct_return(coop.mateo.herder, "3") fails e and e.message.ends_with("from 1 to 2.")
  })
}

test "when the awaited herder corrects the number, the first is asked again" {
  play(() => {
    coop = three_short_three_over()
    (first, second) =
      each((coop.rosa.herder, coop.mateo.herder), (coop.mateo.herder, coop.rosa.herder))
    begin_return(first, 2)
    animals = each(1, 3)
    correct_return(second, "{animals}")
    expect confirm_return(second) fails e and e.message.starts_with("You've confirmed already.")
    expect progress(first) == (0, animals, 3 - animals)
    confirm_return(first)
    expect progress(first) == (animals, 0, 3 - animals)
  })
}

test "only its two herders correct a return, and only until its evening closes" {
  play(() => {
    coop = three_short_three_over()
    begin_return(coop.mateo.herder, 3)
    correcting = Server.returns.correct(first_return(coop.julia), "2")
    for other in [coop.elena.herder, coop.julia] {
      expect other.send(correcting) fails e and e.kind is :forbidden
    }

    wait(24h)
    for herder in [coop.mateo.herder, coop.rosa.herder] {
      expect herder.send(correcting) fails e and e.message.starts_with("That evening isn't open")
    }

    expect lines(coop) == ["Mamani holds 3 white for Quispe"]
    expect figures(coop)[0].half_confirmed == 3
  })
}

test "a coordinator can't correct a return by borrowing either herd" {
  play(() => {
    coop = three_short_three_over()
    begin_return(coop.mateo.herder, 2)
    herd_id = each(coop.rosa.herd_id, coop.mateo.herd_id)
    change_herd(coop.julia, herd_id, herd => herd.herder_id = coop.julia_id)
    expect correct_return(coop.julia, "3") fails e
      and e.message.starts_with("A coordinator can confirm")
  })
}

test "what's taken off a carried suggestion's return goes back to it, and both carry over" {
  play(() => {
    coop = three_short_three_over()
    wait(24h)
    count_all(coop, rosa: 37, mateo: 43, mateo_at: coop.elena.home_id)
    begin_return(coop.mateo.herder, 3)
    correct_return(coop.mateo.herder, "1")
    expect lines(coop) == ["Quispe asks Mamani for 2 white"]
    expect first_matches(coop) == ["Sunday at Lake and Ridge"]
    wait(24h)
    count_all(coop, rosa: 37, mateo: 43, mateo_at: coop.elena.home_id)
    expect lines(coop) == ["Mamani holds 1 white for Quispe", "Quispe asks Mamani for 2 white"]
  })
}

test "of a correction and the other herder's answer at the same moment, only one is saved" {
  play(() => {
    coop = three_short_three_over()
    (rosa, mateo) = (coop.rosa.herder, coop.mateo.herder)
    begin_return(mateo, 3)
    seen = first_return(rosa)
    (answer, outcome) = each(
      (Server.returns.confirm(seen), (3, 0, 0)),
      (Server.returns.call_off(seen), (0, 0, 3)),
      (Server.returns.correct(seen, "1"), (0, 1, 2)),
    )

    correcting = Server.returns.correct(seen, "2")
    accepted = simulate(only: [], () => tasks.map_index(2, at => {
      is_ok(if at == 0 { mateo.post_call(correcting) } else { rosa.post_call(answer) })
    }))

    expect accepted[0] != accepted[1]
    expect progress(rosa) == if accepted[0] { (0, 2, 1) } else { outcome }
  })
}

test "a suggested animal that's added to a return and begun in another is in only one" {
  play(() => {
    coop = three_short_three_over()
    mateo = coop.mateo.herder
    begin_return(mateo, 2)
    board = tonight(mateo)
    presses = [
      Server.returns.correct(first_return(mateo), "3"),
      Server.returns.begin(board.day, first_suggestion(board), 1),
    ]

    accepted =
      simulate(only: [], () => tasks.map_index(2, at => is_ok(mateo.post_call(presses[at]))))
    expect accepted[0] != accepted[1] and progress(mateo) == (0, 3, 0)
  })
}

// Sunday's return of 2 is unfinished, and on Monday another `more` of Rosa's are with Mateo.
fn with_a_return_held(more: Int, suggested: Int = 0) -> (Cooperative, Seen<Handover>) {
  coop = cooperative()
  count_all(coop, rosa: 38 - suggested, mateo: 42 + suggested)
  begin_return(coop.mateo.herder, 2)
  sundays = first_return(coop.julia)
  wait(24h)
  count_all(coop, rosa: 38 - suggested - more, mateo: 42 + suggested + more)
  (coop, sundays)
}

test "carried strays that are added to a newly matched return aren't suggested a second time" {
  play(() => {
    (coop, sundays) = with_a_return_held(4)
    mateo = coop.mateo.herder
    begin_return(mateo, 1)
    count(coop.mateo, white: 46, at: coop.far_pampa_id)
    mateo.send(Server.returns.call_off(sundays))
    expect progress(mateo) == (0, 1, 2)
    for animals in [2, 3, 2, 1, 3] {
      correct_return(mateo, "{animals}")
      expect progress(mateo) == (0, animals, 3 - animals)
    }

    expect correct_return(mateo, "4") fails e and e.message.ends_with("from 1 to 3.")
  })
}

test "new matches that are added to a return of carried strays use up no others that carry" {
  play(() => {
    (coop, sundays) = with_a_return_held(2, suggested: 1)
    mateo = coop.mateo.herder
    begin_return(mateo, 1)
    correct_return(mateo, "3")
    if each(false, true) { correct_return(mateo, "1") }
    count(coop.mateo, white: 45, at: coop.far_pampa_id)
    expect tonight(mateo).totals.suggested == 0
    mateo.send(Server.returns.call_off(sundays))
    expect lines(coop)[0] == "Quispe asks Mamani for 2 white"
  })
}

test "new matches that a return begins with use up no strays that an earlier return lets go of" {
  play(() => {
    (coop, sundays) = with_a_return_held(2, suggested: 1)
    (mateo, has_moved) = (coop.mateo.herder, each(true, false))
    begin_return(mateo, 3)
    if has_moved {
      count(coop.mateo, white: 45, at: coop.far_pampa_id)
    } else {
      count(coop.elena, white: 38, at: coop.mateo.home_id)
    }

    mateo.send(Server.returns.call_off(sundays))
    expect progress(mateo) == (0, 3, 2)
    expect lines(coop).join(", ")
      == "Quispe asks Mamani for 2 white{if has_moved { "" } else { ", Condori lost 2 white" }}"
    expect first_matches(coop) == ["Sunday at Lake and Ridge"]
  })
}

test "a carried stray that's taken off one return is its owner's, whatever a second began with" {
  play(() => {
    coop = three_short_three_over()
    mateo = coop.mateo.herder
    wait(24h)
    count_all(coop, rosa: 35, mateo: 45)
    for animals in [2, 3] { begin_return(mateo, animals) }
    count(coop.elena, white: 38, at: coop.mateo.home_id)
    correct_return(mateo, "1")
    expect progress(mateo) == (0, 4, 1)
    expect lines(coop) == ["Quispe asks Mamani for 1 white", "Condori lost 2 white"]
  })
}
