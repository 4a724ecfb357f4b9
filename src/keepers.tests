// Who answers for a herd on a closed evening, once it has changed hands. Each number is of white.
import calls { Seen }
import test_tabs { css }
import server/scenarios { kill, start, wait }
import ./board { tonight }
import ./carry { figures, three_suggested }
import ./fixture { change_herd, count_white, off_by, report_at, valley }
import ./main { play }
import ./people { invited }
import ./returns { begin_return, first_return }

with scenarios

test "a herd that was left with nobody is still its last herder's to answer for" with test_tabs {
  play(() => {
    coop = three_suggested()
    (julia, mamani) = (coop.julia, coop.mateo.herd_id)
    begin_return(coop.rosa.herder, 3)
    seen = first_return(julia)
    wait(5h)
    change_herd(julia, mamani, herd => herd.herder_id = none)
    wait(72h)
    kill()
    start([])

    (pedro, pedro_id) = invited("Pedro")
    change_herd(julia, mamani, herd => herd.herder_id = pedro_id)
    for address in ["/", "/history/{seen.value.day}"] {
      tab = pedro.open_tab(address)
      expect tab.count(css(".finding")) == 1 and tab.count(css(".finding button")) == 0
      expect not tab.screen().contains("waiting for your answer")
      expect not tab.screen().contains("Did you hand these")
      tab.close()
    }

    for answer in [Server.returns.confirm(seen), Server.returns.call_off(seen)] {
      expect pedro.send(answer) fails e and e.kind is :forbidden
    }

    expect figures(coop)[0].returned == 0
    change_herd(julia, mamani, herd => herd.herder_id = coop.mateo.user_id)
    coop.mateo.herder.send(Server.returns.confirm(seen))
    expect figures(coop)[0].returned == 3
  })
}

test "a later herder answers for an evening on which nobody kept the herd at any time" {
  play(() => {
    coop = valley()
    (julia, mamani) = (coop.julia, coop.mateo.herd_id)
    wait(5h)
    change_herd(julia, mamani, herd => herd.herder_id = none)
    wait(34h)
    count_white(coop.rosa, 37)
    report_at(julia, mamani, coop.mateo.home_id, off_by(white: 3))
    begin_return(coop.rosa.herder, 3)
    seen = first_return(julia)
    wait(72h)
    (pedro, pedro_id) = invited("Pedro")
    change_herd(julia, mamani, herd => herd.herder_id = pedro_id)
    expect tonight(pedro).unconfirmed_days == [seen.value.day]
    pedro.send(Server.returns.confirm(seen))
    expect figures(coop)[2].returned == 3
  })
}
