// Who answers for a herd on a closed evening, once it has changed hands.
import calls { Seen }
import test_tabs { css }
import server/scenarios { TestClient, kill, start, wait }
import ./board
import ./helpers/actions { begin_return, change_herd, count }
import ./helpers/fixture { Cooperative, cooperative }
import ./helpers/readings { figures, first_return, is_ok, tonight }
import ./helpers/stories { three_short_three_over }
import ./main { play }
import ./people { invited }
import ./returns { Handover }

with scenarios

test "a herd that was left with nobody is still its last herder's to answer for" with test_tabs {
  play(() => {
    coop = three_short_three_over()
    (julia, mamani) = (coop.julia, coop.mateo.herd_id)
    begin_return(coop.rosa.herder, 3)
    seen = first_return(julia)
    wait(5h)
    change_herd(julia, mamani, herd => herd.herder_id = none)
    wait(72h)
    kill()
    start([])

    (pedro, pedro_id) = invited("Pedro")
    change_herd(julia, mamani, herd => herd.herder_id = pedro_id)
    for address in ["/", "/history/{seen.value.day}"] {
      tab = pedro.open_tab(address)
      expect tab.count(css(".finding")) == 1 and tab.count(css(".finding button")) == 0
      expect not tab.screen().contains("waiting for your answer")
      expect not tab.screen().contains("Did you hand these")
      tab.close()
    }

    for answer in [Server.returns.confirm(seen), Server.returns.call_off(seen)] {
      expect pedro.send(answer) fails e and e.kind is :forbidden
    }

    expect figures(coop)[0].returned == 0
    change_herd(julia, mamani, herd => herd.herder_id = coop.mateo.user_id)
    coop.mateo.herder.send(Server.returns.confirm(seen))
    expect figures(coop)[0].returned == 3
  })
}

test "a later herder answers for an evening on which nobody kept the herd at any time" {
  play(() => {
    coop = cooperative()
    (julia, mamani) = (coop.julia, coop.mateo.herd_id)
    wait(5h)
    change_herd(julia, mamani, herd => herd.herder_id = none)
    wait(34h)
    count(coop.rosa, white: 37)
    count(coop.mateo, white: 43, by: julia)
    begin_return(coop.rosa.herder, 3)
    seen = first_return(julia)
    wait(72h)
    (pedro, pedro_id) = invited("Pedro")
    change_herd(julia, mamani, herd => herd.herder_id = pedro_id)
    expect tonight(pedro).unconfirmed_days == [seen.value.day]
    pedro.send(Server.returns.confirm(seen))
    expect figures(coop)[2].returned == 3
  })
}

// ## Against a plain model

type Person = mateo | pedro | nilda
type Change = give(Person) | give_to_nobody | retire(naming: Person?)
type Changes = List<Change> where it.size <= 3

// A return that waits for Mamani's word, and all who kept that herd on its evening, in order.
data Waiting { shown: Handover, kept_by: List<Person> }

fn keeper_after(change: Change) -> List<Person> {
  if change is :give(person) { [person] } else { [] }
}

test "only its last keeper answers for a herd's evening, or anyone if it had none" (
  evenings: [Changes; 4],
  first_to_try: Person,
  is_confirming: Bool,
) {
  set_time_limit(5m)
  play(() => {
    coop = cooperative()
    (julia, mamani) = (coop.julia, coop.mateo.herd_id)
    people = [(coop.mateo.herder, coop.mateo.user_id), invited("Pedro"), invited("Nilda")]
    var keeper: List<Person> = [:mateo], waiting = List<Waiting>()
    for changes in evenings {
      var kept_by = copy keeper
      for change in changes {
        change_mamani(coop, people, change)
        keeper = keeper_after(change)
        kept_by += keeper
      }

      if tonight(julia).herds.any(it => it.id == mamani) {
        count(coop.rosa, white: 30)
        count(coop.mateo, white: 50, by: julia)
        begin_return(coop.rosa.herder, 1)
        waiting.push(Waiting { shown: first_return(julia).value, kept_by })
      }

      wait(24h)
    }

    for person in [first_to_try, :mateo, :pedro, :nilda] {
      change_mamani(coop, people, :give(person))
      herder = people[Int(person)].0
      theirs = waiting.filter(it => it.kept_by.is_empty() or it.kept_by.last() == person)
      expect tonight(herder).unconfirmed_days == theirs.map(it => it.shown.day)
      for it in waiting {
        shown = herder.send(Server.board.on(it.shown.day))
        expect (shown.my_herd_id == mamani) == theirs.has(it)
        answer = if is_confirming {
          Server.returns.confirm(Seen.of(it.shown))
        } else {
          Server.returns.call_off(Seen.of(it.shown))
        }

        expect is_ok(herder.post_call(answer)) == theirs.has(it)
      }

      waiting.retain(it => not theirs.has(it))
    }
  })
}

fn change_mamani(coop: Cooperative, people: [(TestClient, Text)], change: Change) {
  named = match change {
    :give(person) => some(person)
    :give_to_nobody => none
    :retire(person) => person
  }

  change_herd(coop.julia, coop.mateo.herd_id, herd => {
    herd.herder_id = named.map(person => people[Int(person)].1)
    herd.is_retired = change is :retire(_)
  })
}
