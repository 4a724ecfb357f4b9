// Gathers what's saved about one evening, and totals it.
import calls
import time { Date }
import ../share/fleece { Color }
import ./access { Member }
import ./matching { Pairing }
import ./reckoning { Counted, Facts, Lead, Reckoning, Silent }
import ./register { Register }
import ./state { Count, Dismissal, Return, State }

pub data Evening {
  register: Register,
  counts: Map<Text, Count>,    // by herd
  returns: Map<Text, Return>,  // by id
  dismissals: Map<Text, Dismissal>,
  facts: Facts,
  reckoning: Reckoning,
}

// Every member may see every evening, and nobody else may see any.
pub fn load(db: State, _: Member, day: Date) -> Evening {
  register = db.register_on(day)
  counts = by_id(db.counts.all().under(day).to_list())
  returns = by_id(db.returns.all().under(day).to_list())
  dismissals = by_id(db.dismissals.all().under(day).to_list())
  spoken_for = returns.map((_, saved) => Lead { pairing: saved.pairing, animals: saved.animals })
  ruled_out = dismissals.map((_, dismissal) => dismissal.pairing)
  var facts = Facts { counted: [], silent: [], borders: register.borders, spoken_for, ruled_out }
  for herd_id, herd in register.herds {
    if counts.get(herd_id) is some(count) {
      facts.counted.push(Counted {
        herd_id,
        pasture_id: count.pasture_id,
        differences: count.differences,
      })
    } else if not herd.is_retired {
      pasture_ids: List<Text> = [db.likely_pasture(register, herd_id, day), herd.home_id]
      facts.silent.push(Silent { herd_id, pasture_ids })
    }
  }

  Evening { register, counts, returns, dismissals, facts, reckoning: reckoning.reckon(facts) }
}

fn by_id<T: Copy + Owned>(rows: List<((Date, Text), T)>) -> Map<Text, T> {
  Map.of(rows, ((key, row)) => (key.1, row))
}

pub fn Evening.lead_for(self, pairing: Pairing) -> Lead {
  lead = @reckoning.leads.first_where(it => it.pairing == pairing)
  copy (lead else fail calls.invalid("That's no longer suggested, since something has changed."))
}

// `missing` is taken straight from the counts, and the figures after it add up to it.
pub data Totals {
  herds: Int,
  reported: Int,
  missing: Int,
  returned: Int,
  half_confirmed: Int,
  suggested: Int,
  waiting: Int,
  unexplained: Int,
}

pub fn Evening.totals(self) -> Totals {
  Totals {
    herds: @facts.counted.size + @facts.silent.size,
    reported: @facts.counted.size,
    missing: @facts.counted.sum(
      herd => Color.all.sum(color => max(0, -Int(herd.differences.of(color))))
    ),
    returned: @returns.values().filter(it => it.is_complete()).sum(it => Int(it.animals)),
    half_confirmed: @returns.values().filter(it => not it.is_complete()).sum(it => Int(it.animals)),
    suggested: @reckoning.leads.sum(lead => Int(lead.animals)),
    waiting: @reckoning.waiting.sum(loss => Int(loss.animals)),
    unexplained: @reckoning.unexplained.sum(loss => Int(loss.animals)),
  }
}
