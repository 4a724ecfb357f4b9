import tasks
import server/scenarios { kill, start, wait }
import ./board
import ./counts
import ./helpers/actions {
  begin_return, change_herd, confirm_return, count, send_count, set_white, withdraw_count,
}
import ./helpers/fixture { add_huanca, cooperative, tally }
import ./helpers/readings {
  first_return, first_suggestion, is_ok, lines, progress, sheet_of, tonight,
}
import ./helpers/stories { three_short_three_over }
import ./main { play }
import ./people { invited }

with scenarios

test "a stray is returned once both herders have confirmed, in either order" {
  play(() => {
    coop = three_short_three_over()
    (first, second) =
      each((coop.rosa.herder, coop.mateo.herder), (coop.mateo.herder, coop.rosa.herder))
    begin_return(first, 2)
    expect progress(first) == (0, 2, 1)
    expect confirm_return(first) fails e and e.message.starts_with("You've confirmed already.")

    kill()
    start([])
    confirm_return(second)
    expect progress(first) == (2, 0, 1)
    for person in [first, second, coop.julia] {
      expect person.send(Server.returns.call_off(first_return(person))) fails e
        and e.message == "Both herders have confirmed that already."
    }
  })
}

test "nobody else confirms, not even the coordinator, though she can call a return off" {
  play(() => {
    coop = three_short_three_over()
    (elena, julia) = (coop.elena.herder, coop.julia)
    for other in [elena, julia] {
      expect begin_return(other, 3) fails e and e.kind is :forbidden
    }

    begin_return(coop.mateo.herder, 3)
    for other in [elena, julia] {
      expect confirm_return(other) fails e and e.kind is :forbidden
    }

    seen = first_return(julia)
    expect elena.send(Server.returns.call_off(seen)) fails e and e.kind is :forbidden
    julia.send(Server.returns.call_off(seen))
    expect progress(julia) == (0, 0, 3)
    expect coop.rosa.herder.send(Server.returns.confirm(seen)) fails e
      and e.message == "That return has been called off."
  })
}

test "one person can't confirm for both herds by changing from one to the other" {
  play(() => {
    coop = three_short_three_over()
    begin_return(coop.rosa.herder, 3)
    change_herd(coop.julia, coop.rosa.herd_id, herd => herd.herder_id = none)
    change_herd(coop.julia, coop.mateo.herd_id, herd => herd.herder_id = coop.rosa.user_id)
    expect confirm_return(coop.rosa.herder) fails e
      and e.message.starts_with("You've confirmed already.")
  })
}

test "someone who takes over a herd can't answer for an evening on which it wasn't theirs" {
  play(() => {
    coop = three_short_three_over()
    begin_return(coop.rosa.herder, 3)
    (sunday, seen) = (tonight(coop.julia).day, first_return(coop.julia))
    wait(24h)
    (nilda, nilda_id) = invited("Nilda")
    change_herd(coop.julia, coop.mateo.herd_id, herd => herd.herder_id = nilda_id)
    for answer in [Server.returns.confirm(seen), Server.returns.call_off(seen)] {
      expect nilda.send(answer) fails e and e.kind is :forbidden
    }

    expect nilda.send(Server.board.on(sunday)).totals.half_confirmed == 3
  })
}

test "a coordinator can't confirm in a herder's place by borrowing the herd" {
  play(() => {
    coop = three_short_three_over()
    (julia, rosa, quispe) = (coop.julia, coop.rosa.herder, coop.rosa.herd_id)
    begin_return(coop.mateo.herder, 3)
    change_herd(julia, quispe, herd => herd.herder_id = coop.julia_id)
    expect confirm_return(julia) fails e and e.kind is :forbidden
    expect progress(julia) == (0, 3, 0)

    change_herd(julia, quispe, herd => herd.herder_id = coop.rosa.user_id)
    confirm_return(rosa)
    expect progress(julia) == (3, 0, 0)
  })
}

test "a coordinator or an admin confirms, first or second, only for a herd that she already had" {
  play(() => {
    coop = cooperative()
    (taker, taker_id) = invited("Tomasa", each(:coordinator, :admin))
    (taken, other) = each((coop.rosa, coop.mateo), (coop.mateo, coop.rosa))
    (had_it, is_first) = (each(false, true), each(false, true))
    change_herd(taker, taken.herd_id, herd => herd.herder_id = taker_id)
    if had_it { wait(24h) }
    for (family, white) in [(coop.rosa, 37), (coop.mateo, 43)] {
      count(family, white: white, by: coop.julia)
    }

    if not is_first { begin_return(other.herder, 2) }
    if had_it {
      begin_return(taker, 2)
      expect progress(taker) == if is_first { (0, 2, 1) } else { (2, 0, 1) }
    } else {
      expect begin_return(taker, 2) fails e and e.message.starts_with("A coordinator can confirm")
    }
  })
}

test "an ordinary herder who's given a herd confirms that same evening" {
  play(() => {
    coop = cooperative()
    huanca = add_huanca(coop)
    send_count(coop.julia, huanca, coop.rosa.home_id, tally(black: 3))
    count(coop.rosa, black: 7)
    (pedro, pedro_id) = invited("Pedro")
    change_herd(coop.julia, huanca, herd => herd.herder_id = pedro_id)
    (first, second) = each((pedro, coop.rosa.herder), (coop.rosa.herder, pedro))
    begin_return(first, 2)
    confirm_return(second)
    expect progress(coop.julia) == (2, 0, 0)
  })
}

test "two herders who confirm at the same moment make one return" {
  play(() => {
    coop = three_short_three_over()
    board = tonight(coop.julia)
    pressing = Server.returns.begin(board.day, first_suggestion(board), 3)
    herders = [coop.rosa.herder, coop.mateo.herder]
    simulate(only: [], () => {
      _ = tasks.map_index(2, at => herders[at].post_call(pressing))
    })

    expect progress(coop.julia) == (3, 0, 0) and tonight(coop.julia).returns.size == 1
  })
}

test "a return that's confirmed and called off at the same moment is one or the other" {
  play(() => {
    coop = three_short_three_over()
    (rosa, mateo) = (coop.rosa.herder, coop.mateo.herder)
    begin_return(mateo, 3)
    seen = first_return(rosa)
    (confirming, calling_off) = (Server.returns.confirm(seen), Server.returns.call_off(seen))
    accepted = simulate(only: [], () => tasks.map_index(2, at => {
      is_ok(if at == 0 { rosa.post_call(confirming) } else { mateo.post_call(calling_off) })
    }))

    expect accepted[0] != accepted[1]
    expect progress(rosa) == if accepted[0] { (3, 0, 0) } else { (0, 0, 3) }
  })
}

test "extras that are claimed and withdrawn at the same moment aren't returned from nowhere" {
  play(() => {
    coop = three_short_three_over()
    (rosa, mateo, mamani) = (coop.rosa.herder, coop.mateo.herder, coop.mateo.herd_id)
    board = tonight(rosa)
    sent = (sheet_of(mateo, mamani).sent else never).report
    claiming = Server.returns.begin(board.day, first_suggestion(board), 3)
    withdrawing = Server.counts.withdraw(board.day, mamani, Seen.of(sent))
    accepted = simulate(only: [], () => tasks.map_index(2, at => {
      is_ok(if at == 0 { rosa.post_call(claiming) } else { mateo.post_call(withdrawing) })
    }))

    expect accepted[0] != accepted[1]
    totals = tonight(rosa).totals
    expect (totals.half_confirmed, totals.waiting) == if accepted[0] { (3, 0) } else { (0, 3) }
  })
}

test "two herders who give different numbers haven't agreed" {
  play(() => {
    coop = three_short_three_over()
    begin_return(coop.mateo.herder, 2)
    expect begin_return(coop.rosa.herder, 1) fails e and e.message.contains("a different number")
    expect begin_return(coop.mateo.herder, 2) fails e
      and e.message == "That's more than were suggested."
    expect progress(coop.julia) == (0, 2, 1)
  })
}

test "a confirmation is saved once, even if the server crashes or its disk fails" {
  play(() => {
    coop = three_short_three_over()
    board = tonight(coop.julia)
    pressing = Server.returns.begin(board.day, first_suggestion(board), 1)
    same_call = coop.mateo.herder.with_header("idempotency-key", "first-press")
    _ = simulate(() => same_call.post_call(pressing))
    same_call.send(pressing)
    expect progress(coop.julia) == (0, 1, 2)
  })
}

test "animals that are being returned aren't offered to a herd that reports later" {
  play(() => {
    coop = three_short_three_over()
    begin_return(coop.mateo.herder, 2)
    count(coop.elena, white: 39)
    expect lines(coop) == ["Quispe asks Mamani for 1 white", "Condori lost 1 white"]
  })
}

test "a suggestion that has changed or gone, or was never made, can't be confirmed" {
  play(() => {
    coop = three_short_three_over()
    (rosa, stale) = (coop.rosa.herder, tonight(coop.julia))
    suggestion = stale.reckoning.suggestions[0]
    count(coop.mateo, white: 42)
    expect rosa.send(Server.returns.begin(stale.day, Seen.of(suggestion), 1)) fails e
      and e.code == "changed_elsewhere"

    count(coop.mateo)
    count(coop.elena, white: 43)
    too_far = Suggestion {
      ..suggestion,
      pairing: Pairing { ..suggestion.pairing, finder_id: coop.elena.herd_id },
    }

    for seen in [suggestion, too_far] {
      expect rosa.send(Server.returns.begin(stale.day, Seen.of(seen), 3)) fails e
        and e.message.starts_with("That's no longer suggested")
    }
  })
}

test "a count can't be changed so as to leave a return without its animals" {
  play(() => {
    coop = three_short_three_over()
    (rosa, quispe) = (coop.rosa.herder, coop.rosa.herd_id)
    begin_return(rosa, 2)
    count(coop.rosa, white: 38)
    expect count(coop.rosa, white: 39) fails e and e.message.starts_with("A return is recorded")
    expect count(coop.mateo, white: 41) fails e and e.message.starts_with("A return is recorded")

    expect withdraw_count(rosa, quispe) fails e and e.message.starts_with("A return is recorded")

    expect set_white(coop.julia, quispe, 39, :tonight) fails e
      and e.message.starts_with("A return is recorded")
  })
}

test "after an evening closes, a return can be finished but not begun" {
  play(() => {
    coop = three_short_three_over()
    rosa = coop.rosa.herder
    begin_return(coop.mateo.herder, 2)
    sunday = tonight(rosa)
    wait(24h)
    expect tonight(rosa).unconfirmed_days == [sunday.day]
    expect tonight(coop.elena.herder).unconfirmed_days.is_empty()
    expect rosa.send(Server.returns.begin(sunday.day, first_suggestion(sunday), 1)) fails e
      and e.message.starts_with("That evening isn't open")

    rosa.send(Server.returns.confirm(Seen.of(sunday.returns[0])))
    expect rosa.send(Server.board.on(sunday.day)).totals.returned == 2
    expect progress(rosa) == (0, 0, 0) and tonight(rosa).unconfirmed_days.is_empty()
  })
}
