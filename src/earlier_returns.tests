// Returns that still lack a confirmation when the next evening opens.
import calls
import tasks
import server/scenarios { wait }
import ./board
import ./helpers/actions { begin_return, count, count_all }
import ./helpers/fixture { cooperative }
import ./helpers/readings { figures, first_matches, first_return, how_long, lines, tonight }
import ./helpers/stories { left_unfinished, three_short_three_over }
import ./main { play }
import ./returns

with scenarios

test "an earlier return holds its animals all evening, and is counted on the one when it began" {
  play(() => {
    (coop, seen) = left_unfinished()
    is_confirmed_first = each(false, true)
    if is_confirmed_first { coop.rosa.herder.send(Server.returns.confirm(seen)) }
    count_all(coop, rosa: 37, mateo: 43)
    expect lines(coop) == ["Mamani holds 3 white for Quispe"]
    if not is_confirmed_first { coop.rosa.herder.send(Server.returns.confirm(seen)) }
    expect lines(coop) == ["Mamani holds 3 white for Quispe"]

    wait(24h)
    count_all(coop, rosa: 37, mateo: 43)
    expect lines(coop) == ["Quispe asks Mamani for 3 white"]
    expect first_matches(coop) == ["Tuesday at Lake and Ridge"]
    expect how_long(tonight(coop.julia))[0] == "Quispe -3 white since Tuesday"
    expect figures(coop).map(it => (it.missing, it.returned, it.in_earlier_returns))
      == [(3, 3, 0), (3, 0, 3), (3, 0, 0)]
  })
}

test "it holds them while their owner is silent, and they're hers first when it's called off" {
  play(() => {
    (coop, seen) = left_unfinished()
    count(coop.mateo, white: 43, at: coop.elena.home_id)
    count(coop.elena, white: 37)
    expect lines(coop) == ["Mamani holds 3 white for Quispe", "Condori lost 3 white"]
    expect figures(coop)[1].in_earlier_returns == 0
    count(coop.rosa, white: 37)
    expect lines(coop) == ["Mamani holds 3 white for Quispe", "Condori lost 3 white"]
    expect figures(coop)[1].in_earlier_returns == 3

    coop.rosa.herder.send(Server.returns.call_off(seen))
    expect lines(coop) == ["Quispe asks Mamani for 3 white", "Condori lost 3 white"]
    expect first_matches(coop) == ["Sunday at Lake and Ridge"]
    begin_return(coop.rosa.herder, 3)
    expect figures(coop).map(it => (it.half_confirmed, it.suggested)) == [(0, 3), (3, 0)]
  })
}

test "a return that has ceased to hold any keeps its number, and takes none of a new loss" {
  play(() => {
    (coop, seen) = left_unfinished()
    count_all(coop)
    wait(24h)
    count_all(coop, rosa: 38, mateo: 42)
    expect lines(coop) == ["Quispe asks Mamani for 2 white"]
    expect first_matches(coop) == ["Tuesday at Lake and Ridge"]
    tuesday = tonight(coop.julia)
    coop.rosa.herder.send(Server.returns.confirm(seen))
    expect figures(coop)[0].returned == 3 and tonight(coop.julia) == tuesday
  })
}

test "calling it off changes no evening in between, and lets go of just what it still held" {
  play(() => {
    (coop, seen) = left_unfinished()
    count_all(coop, rosa: 38, mateo: 43, elena: 37, mateo_at: coop.elena.home_id)
    monday = tonight(coop.julia)
    wait(72h)
    coop.julia.send(Server.returns.call_off(seen))
    expect coop.julia.send(Server.board.on(monday.day)).reckoning == monday.reckoning
    count_all(coop, rosa: 37, mateo: 44, mateo_at: coop.far_pampa_id)
    expect lines(coop)
      == ["Quispe asks Mamani for 2 white", "Quispe lost 1 white", "Mamani has 2 spare white"]
  })
}

test "a return remembers its first match, though its evening's pastures were apart or corrected" {
  play(() => {
    (coop, is_carried) = (three_short_three_over(), each(true, false))
    if is_carried {
      wait(24h)
      count_all(coop, rosa: 37, mateo: 43, mateo_at: coop.far_pampa_id)
    }

    begin_return(coop.mateo.herder, 2)
    count(coop.mateo, white: 43, at: coop.far_pampa_id)
    seen = first_return(coop.julia)
    wait(24h)
    count_all(coop, rosa: 37, mateo: 43, mateo_at: coop.far_pampa_id)
    coop.mateo.herder.send(Server.returns.call_off(seen))
    expect lines(coop)[0] == "Quispe asks Mamani for {if is_carried { 3 } else { 2 }} white"
    expect first_matches(coop) == ["Sunday at Lake and Ridge"]
  })
}

test "an evening's own returns go first, then earlier ones, then carried suggestions" {
  play(() => {
    coop = cooperative()
    count_all(coop, rosa: 37, mateo: 46, elena: 37)
    begin_return(coop.rosa.herder, 3)
    wait(24h)
    count_all(coop, rosa: 37, mateo: 44, elena: 37)
    expect lines(coop)[..2]
      == ["Mamani holds 3 white for Quispe", "Condori asks Mamani for 1 white"]
    begin_return(coop.elena.herder, 1)
    for (mateo, held) in [(42, 1), (44, 3)] {
      count(coop.mateo, white: mateo)
      expect (figures(coop)[1].half_confirmed, figures(coop)[1].in_earlier_returns) == (1, held)
    }
  })
}

test "an evening opens the same way, whichever of three changes comes first" {
  play(() => {
    (coop, seen) = left_unfinished()
    (rosa, mateo) = (coop.rosa.herder, coop.mateo.herder)
    accepted = simulate(only: [], () => tasks.map_index(3, at => match at {
      0 => rosa.post_call(Server.returns.confirm(seen)).status() < 300
      1 => mateo.post_call(Server.returns.call_off(seen)).status() < 300
      else => {
        count(coop.elena, white: 37)
        true
      }
    }))

    expect accepted[0] != accepted[1]
    count_all(coop, rosa: 37, mateo: 43, elena: 37, mateo_at: coop.elena.home_id)
    expect lines(coop) == [
      if accepted[0] {
        "Mamani holds 3 white for Quispe"
      } else {
        "Quispe asks Mamani for 3 white"
      },
      "Condori lost 3 white",
    ]
  })
}
