// The stories that many scenes begin with.
import calls { Seen }
import server/scenarios { wait }
import ../returns { Handover }
import ./actions { begin_return, count, count_all }
import ./fixture { Cooperative, cooperative }
import ./readings { tonight }

// Rosa is three white short, and Mateo three over.
pub fn three_short_three_over() -> Cooperative {
  coop = cooperative()
  count(coop.rosa, white: 37)
  count(coop.mateo, white: 43)
  coop
}

// Rosa counted 37 on Sunday and Mateo 43.
pub fn three_suggested() -> Cooperative {
  coop = cooperative()
  count_all(coop, rosa: 37, mateo: 43)
  coop
}

// On Sunday Mateo confirmed handing over three. It's now Monday, and nobody has reported.
pub fn left_unfinished() -> (Cooperative, Seen<Handover>) {
  coop = three_suggested()
  begin_return(coop.mateo.herder, 3)
  seen = Seen.of(tonight(coop.julia).returns[0])
  wait(24h)
  (coop, seen)
}
