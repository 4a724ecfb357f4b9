import calls
import server/scenarios { kill, start, wait }
import ./board
import ./helpers/actions { begin_return, change_herd, count }
import ./helpers/fixture { cooperative }
import ./helpers/readings { first_return, how_long, tonight }
import ./helpers/stories { three_short_three_over }
import ./main { play }
import ./returns

with scenarios

test "a run goes on through silence and a restart, until a count shows none" {
  play(() => {
    coop = cooperative()
    count(coop.rosa, white: 37)
    wait(24h)
    count(coop.rosa, white: 38)
    wait(48h)
    kill()
    start([])
    wednesday = tonight(coop.julia)
    expect how_long(wednesday) == ["Quispe -2 white on Monday since Sunday"]
    expect wednesday.totals.missing == 0

    // Only the count that stands decides.
    count(coop.rosa, white: 40)
    expect how_long(tonight(coop.julia)) == []
    count(coop.rosa, white: 35)
    expect how_long(tonight(coop.julia)) == ["Quispe -5 white since Sunday"]
    tuesday = coop.julia.send(Server.board.on(wednesday.day.plus_days(-1)))
    expect how_long(tuesday) == ["Quispe -2 white on Monday since Sunday"]

    count(coop.rosa, white: each(40, 41))
    wait(24h)
    count(coop.rosa, white: 37)
    expect how_long(tonight(coop.julia)) == ["Quispe -3 white since Thursday"]
  })
}

test "a silent herd was last left with what both herders haven't confirmed, however late they do" {
  play(() => {
    (coop, animals) = (three_short_three_over(), each(1, 3))
    begin_return(coop.mateo.herder, animals)
    seen = first_return(coop.julia)
    wait(24h)
    count(coop.mateo, white: 40)
    wait(24h)
    expect how_long(tonight(coop.julia)) == ["Quispe -3 white on Sunday since Sunday"]

    coop.rosa.herder.send(Server.returns.confirm(seen))
    expect how_long(tonight(coop.julia))
      == if animals == 3 { [] } else { ["Quispe -2 white on Sunday since Sunday"] }
    wait(24h)
    count(coop.rosa, white: 38)
    expect how_long(tonight(coop.julia))
      == ["Quispe -2 white since {if animals == 3 { "Wednesday" } else { "Sunday" }}"]
  })
}

test "a herd that retires and comes back starts afresh" {
  play(() => {
    coop = cooperative()
    count(coop.rosa, white: 37)
    wait(24h)
    change_herd(coop.julia, coop.rosa.herd_id, herd => herd.is_retired = true)
    expect how_long(tonight(coop.julia)) == ["Quispe -3 white on Sunday since Sunday"]
    wait(24h)
    change_herd(coop.julia, coop.rosa.herd_id, herd => herd.is_retired = false)
    expect how_long(tonight(coop.julia)) == []
  })
}
