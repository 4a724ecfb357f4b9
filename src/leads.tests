import test_tabs { css }
import server/scenarios { wait }
import ./board { Board }
import ./helpers/actions {
  begin_return, change_herd, count, count_all, rule_out_first, set_white, withdraw_count,
}
import ./helpers/fixture { Cooperative, cooperative }
import ./helpers/readings { first_return, first_suggestion, lines, lines_on, tonight }
import ./helpers/stories { three_short_three_over }
import ./main { play }
import ./returns { Handover }

with scenarios

test "extras that aren't Rosa's go to Elena, until Rosa undoes that" with test_tabs {
  play(() => {
    coop = three_short_three_over()
    count(coop.elena, white: 38)
    rosa = coop.rosa.herder.open_tab("/")
    rosa.click("They aren't mine")
    expect rosa.texts(css(".unexplained .animals")) == ["3 white"]
    expect rosa.is_visible("Ruled out by Rosa")
    expect lines(coop)
      == ["Condori asks Mamani for 2 white", "Quispe lost 3 white", "Mamani has 1 spare white"]

    rosa.click("Undo")
    expect lines(coop) == ["Quispe asks Mamani for 3 white", "Condori lost 2 white"]
  })
}

test "ruling out one extra doesn't hide three more that turn up later" {
  play(() => {
    coop = cooperative()
    count(coop.rosa, white: 37)
    count(coop.mateo, white: 41)
    rule_out_first(coop.rosa.herder)
    count(coop.mateo, white: 44)
    expect lines(coop) == ["Quispe asks Mamani for 3 white", "Mamani has 1 spare white"]
  })
}

type Recount = same | fewer | another_color | owner_is_shorter | sent_afresh | fewer_expected

test "a suggestion stays ruled out until its finder has extras that nobody has looked at" {
  play(() => {
    coop = three_short_three_over()
    (julia, mamani) = (coop.julia, coop.mateo.herd_id)
    rule_out_first(coop.rosa.herder)
    recount = each(Recount.all)
    match recount {
      :same => count(coop.mateo, white: 43)
      :fewer => count(coop.mateo, white: 42)
      :another_color => count(coop.mateo, white: 43, black: 6)
      :owner_is_shorter => count(coop.rosa, white: 36)
      :sent_afresh => {
        withdraw_count(julia, mamani)
        count(coop.mateo, white: 43)
      }
      :fewer_expected => set_white(julia, mamani, 39, :tonight)
    }

    (board, is_open_again) = (tonight(julia), recount is :sent_afresh | :fewer_expected)
    expect (board.totals.suggested, board.ruled_out.size)
      == if is_open_again { (3, 0) } else { (0, 1) }
  })
}

test "only its herders or a coordinator rule a suggestion out, or restore it" {
  play(() => {
    coop = three_short_three_over()
    elena = coop.elena.herder
    expect rule_out_first(elena) fails e and e.message == "That's between two other herds."
    rule_out_first(each(coop.mateo.herder, coop.julia))
    board = tonight(elena)
    restoring = Server.leads.restore(board.day, board.ruled_out[0].id)
    expect elena.send(restoring) fails e and e.kind is :forbidden
    coop.rosa.herder.send(restoring)
    expect coop.julia.send(restoring) fails e and e.message == "That has been undone already."
  })
}

test "a suggestion is ruled out or restored only on the open evening" {
  play(() => {
    coop = three_short_three_over()
    (rosa, suggestion) = (coop.rosa.herder, first_suggestion(tonight(coop.julia)))
    rule_out_first(rosa)
    sunday = tonight(rosa)
    wait(24h)
    for call in [
      Server.leads.restore(sunday.day, sunday.ruled_out[0].id),
      Server.leads.rule_out(sunday.day, suggestion),
    ] {
      expect rosa.send(call) fails e and e.message.starts_with("That evening isn't open")
    }

    count(coop.rosa, white: 37)
    count(coop.mateo, white: 43)
    monday = tonight(rosa)
    expect lines_on(monday) == ["Quispe lost 3 white", "Mamani has 3 spare white"]
    restoring = Server.leads.restore(monday.day, monday.ruled_out[0].id)
    expect coop.elena.herder.send(restoring) fails e and e.kind is :forbidden
    each(rosa, coop.mateo.herder, coop.julia).send(restoring)
    expect rosa.send(restoring) fails e and e.message == "That has been undone already."
    expect lines_on(tonight(rosa)) == ["Quispe asks Mamani for 3 white"]
    expect rosa.send(Server.board.on(sunday.day)) == Board { ..sunday, is_open: false }
  })
}

test "the board still draws once a herd in a ruled-out suggestion has withdrawn and retired"
    with test_tabs {
  play(() => {
    coop = three_short_three_over()
    rule_out_first(coop.rosa.herder)
    mateo = coop.mateo.herder.open_tab("/")
    mateo.click("Withdraw")
    mateo.click("Withdraw it")
    change_herd(coop.julia, coop.mateo.herd_id, herd => herd.is_retired = true)
    expect coop.rosa.herder.open_tab("/").texts(css(".findings h2")) == ["Waiting on a neighbor"]
  })
}

test "a ruling carries over until its finder counts more than he was left with" with test_tabs {
  play(() => {
    coop = three_short_three_over()
    wait(24h)
    count_all(coop, rosa: 37, mateo: 43, elena: 37, mateo_at: coop.elena.home_id)
    expect lines(coop) == ["Quispe asks Mamani for 3 white", "Condori lost 3 white"]
    rule_out_first(coop.rosa.herder)
    expect lines(coop) == ["Condori asks Mamani for 3 white", "Quispe lost 3 white"]

    wait(24h)
    count_all(coop, rosa: 37, mateo: 43)
    expect lines(coop) == ["Quispe lost 3 white", "Mamani has 3 spare white"]
    rosa = coop.rosa.herder.open_tab("/")
    expect rosa.is_visible("Ruled out by Rosa") and rosa.is_visible("Undo")
    rosa.close()

    wait(24h)
    count_all(coop, rosa: 37, mateo: 44)
    expect lines(coop) == ["Quispe asks Mamani for 3 white", "Mamani has 1 spare white"]
    expect tonight(coop.julia).ruled_out.is_empty()
  })
}

test "a carried ruling goes by the count that stands, and by what its finder was last left with" {
  play(() => {
    coop = three_short_three_over()
    rule_out_first(coop.rosa.herder)
    wait(24h)
    (on_monday, most) =
      each((none, 43), (some(43), 43), (some(42), 42), (some(40), 40), (some(44), 40))
    if on_monday is some(white) { count(coop.mateo, white: white) }
    wait(24h)
    count(coop.rosa, white: 37)
    for white in [44, 43, 40, 42, 41, 43] {
      count(coop.mateo, white: white)
      (board, stands) = (tonight(coop.julia), 40 < white <= most)
      expect board.ruled_out.size == if stands { 1 } else { 0 }
      expect board.totals.suggested == if stands { 0 } else { min(3, white - 40) }
    }
  })
}

test "extras that have been returned don't count toward what a ruling covers" {
  play(() => {
    (coop, is_confirmed) = (cooperative(), each(true, false))
    count_all(coop, rosa: 35, mateo: 45)
    begin_return(coop.mateo.herder, 2)
    if is_confirmed { begin_return(coop.rosa.herder, 2) }
    rule_out_first(coop.rosa.herder)
    wait(24h)
    count_all(coop, rosa: 35, mateo: 44)
    expect tonight(coop.julia).totals.suggested == if is_confirmed { 4 } else { 0 }
  })
}

test "a pair that's ruled out twice is listed once, and undone at one press" {
  play(() => {
    coop = three_short_three_over()
    rule_out_first(coop.rosa.herder)
    wait(24h)
    count_all(coop, rosa: 37, mateo: 44)
    rule_out_first(coop.rosa.herder)
    is_corrected_first = each(true, false)
    if is_corrected_first { count(coop.mateo, white: 43) }
    board = tonight(coop.julia)
    expect board.ruled_out.size == 1
    coop.julia.send(Server.leads.restore(board.day, board.ruled_out[0].id))
    for _ in 0..2 {
      count_all(coop, rosa: 37, mateo: 43)
      expect lines(coop) == ["Quispe asks Mamani for 3 white"]
      wait(24h)
    }
  })
}

// On Sunday Rosa ruled out Mateo's extras, and he confirmed handing three of them to Elena.
fn handed_to_elena(extras: Int) -> (Cooperative, Seen<Handover>) {
  coop = cooperative()
  count(coop.rosa, white: 40 - extras)
  count(coop.mateo, white: 40 + extras)
  rule_out_first(coop.rosa.herder)
  count(coop.elena, white: 37)
  begin_return(coop.mateo.herder, 3)
  (coop, first_return(coop.julia))
}

type Confirms = at_2_pm | at_4_pm | after_the_counts | once_closed

test "a ruling doesn't hide new strays once the old ones are returned, before 3 pm or after" {
  play(() => {
    ((coop, seen), when) = (handed_to_elena(3), each(Confirms.all))
    (elena, confirming) = (coop.elena.herder, Server.returns.confirm(seen))
    wait(10h)
    if when is :at_2_pm { elena.send(confirming) }
    wait(2h)
    if when is :at_4_pm { elena.send(confirming) }
    count_all(coop, rosa: 35, mateo: 42)
    if when is :after_the_counts { elena.send(confirming) }
    monday = tonight(coop.julia)
    wait(24h)
    if when is :once_closed {
      elena.send(confirming)
      expect lines_on(monday) == ["Quispe lost 5 white", "Mamani has 2 spare white"]
      expect monday.ruled_out.size == 1
    } else {
      count_all(coop, rosa: 35, mateo: 42)
      for board in [monday, tonight(coop.julia)] {
        expect lines_on(board) == ["Quispe asks Mamani for 2 white", "Quispe lost 3 white"]
        expect board.ruled_out.is_empty()
      }
    }

    closed = coop.julia.send(Server.board.on(monday.day))
    expect closed.reckoning == monday.reckoning and closed.ruled_out == monday.ruled_out
  })
}

test "animals that a confirmed return still holds aren't new, and don't end a ruling" {
  play(() => {
    (coop, seen) = handed_to_elena(5)
    wait(24h)
    count_all(coop, rosa: 35, mateo: 45, elena: 37)
    coop.elena.herder.send(Server.returns.confirm(seen))
    expect lines(coop)
      == ["Mamani holds 3 white for Condori", "Quispe lost 5 white", "Mamani has 2 spare white"]
    expect tonight(coop.julia).ruled_out.size == 1

    count(coop.elena)
    count(coop.mateo, white: 42)
    expect lines(coop) == ["Quispe lost 5 white", "Mamani has 2 spare white"]
    expect tonight(coop.julia).ruled_out.size == 1

    count(coop.mateo, white: 44)
    expect lines(coop) == ["Quispe asks Mamani for 4 white", "Quispe lost 1 white"]
    expect tonight(coop.julia).ruled_out.is_empty()
  })
}

test "two herds that each have the other's strays keep a return and a ruling apart" {
  play(() => {
    coop = cooperative()
    mateo = coop.mateo.herder
    count_strays_both_ways(coop)
    expect lines(coop) == ["Quispe asks Mamani for 3 white", "Mamani asks Quispe for 2 black"]
    begin_return(mateo, 3)
    rule_out_first(mateo)

    wait(24h)
    count_strays_both_ways(coop)
    held = "Mamani holds 3 white for Quispe"
    expect lines(coop) == [held, "Mamani lost 2 black", "Quispe has 2 spare black"]
    expect tonight(mateo).ruled_out.map(it => (it.pairing.color, it.by)) == [(:black, "Mateo")]

    count(coop.rosa, white: 37, black: 8)
    expect lines(coop) == [held, "Mamani asks Quispe for 2 black", "Quispe has 1 spare black"]
    expect tonight(mateo).ruled_out.is_empty()
  })
}

fn count_strays_both_ways(coop: Cooperative) {
  count(coop.rosa, white: 37, black: 7)
  count(coop.mateo, white: 43, black: 3)
  count(coop.elena)
}
