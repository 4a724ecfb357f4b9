import test_tabs { css }
import server/scenarios { wait }
import ./helpers/actions { begin_return, count }
import ./helpers/fixture { add_huanca, cooperative }
import ./main { play }

with scenarios, test_tabs

test "the history has each evening's figures, and a silent evening isn't shown as a good one" {
  play(() => {
    coop = cooperative()
    _ = add_huanca(coop)
    count(coop.rosa, white: 33, black: 2)
    count(coop.mateo, white: 47)
    for herder in [coop.rosa.herder, coop.mateo.herder] { begin_return(herder, 2) }
    begin_return(coop.rosa.herder, 1)
    wait(24h)
    tab = coop.elena.herder.open_tab("/history")
    expect tab.texts(css("tbody td")).join(" | ")
      == "Monday evening, Mar 1 | 0 / 4 | – | – | – | – | – | Sunday evening, Feb 28 | 2 / 4 | 10 | 2 | 0 | 3 | 5"

    tab.click("Sunday evening, Feb 28")
    expect tab.is_visible("2 of 4 herds counted · Closed")
  })
}

test "the second page starts where the first ends, and stops at the first evening" {
  set_time_limit(2m)
  play(() => {
    rosa = cooperative().rosa.herder
    wait(24h * 15)
    tab = rosa.open_tab("/history")
    days = tab.texts(css(".row-link"))
    expect days.size == 14 and days[13] == "Tuesday evening, Mar 2"
    tab.click("Older evenings")
    expect tab.texts(css(".row-link")) == ["Monday evening, Mar 1", "Sunday evening, Feb 28"]
    expect not tab.is_visible("Older evenings")
  })
}
