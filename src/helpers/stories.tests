// The stories that many scenes begin with.
import calls { Seen }
import server/scenarios { wait }
import ../returns { Handover }
import ./actions { begin_return, count }
import ./fixture { Cooperative, cooperative }
import ./readings { first_return }

// It's Sunday. Rosa is three white short and Mateo three over, and Elena has yet to report.
pub fn three_short_three_over() -> Cooperative {
  coop = cooperative()
  count(coop.rosa, white: 37)
  count(coop.mateo, white: 43)
  coop
}

// On Sunday Mateo confirmed handing over three. It's now Monday, and nobody has reported.
pub fn left_unfinished() -> (Cooperative, Seen<Handover>) {
  coop = three_short_three_over()
  count(coop.elena)
  begin_return(coop.mateo.herder, 3)
  seen = first_return(coop.julia)
  wait(24h)
  (coop, seen)
}
