// How long each herd has been short, or over, in each color.
import time { Date }
import ../share/fleece { Color }
import ./evening { Evening }
import ./matching { Animals }
import ./reckoning { Direction }
import ./state { State }

// How many of a count's missing animals, or extras, are in the return with this key.
pub data Share { day: Date, id: Text, animals: Animals }

// `animals` is what's left of the herd's last count. Its `shares` are taken off once both herders
// have confirmed them, which may be evenings later.
pub data Run {
  direction: Direction,
  since: Date,
  counted_on: Date,
  animals: Animals,
  shares: List<Share>,
}

// For a silent herd, this is what its last count left. Otherwise no return has been taken off.
pub fn on(db: State, shown: Evening, herd_id: Str, color: Color) -> Run? {
  saved = shown.saved
  earlier = (try saved.opening).runs.get((herd_id, color))
  count = saved.counts.get(herd_id) else return after_returns(db, try earlier)
  difference = Int(count.differences.of(color))
  animals = try Animals.of(difference.abs())
  direction: Direction = if difference < 0 { :short } else { :over }
  Run {
    direction,
    since: if earlier is some(run) and run.direction == direction { run.since } else { saved.day },
    counted_on: saved.day,
    animals,
    shares: shares_of(shown, herd_id, color),
  }
}

// The runs that go on after that evening.
pub fn left_by(db: State, closed: Evening) -> Map<(Text, Color), Run> {
  var left = Map<(Text, Color), Run>()
  for herd_id, herd in closed.saved.register.herds {
    if herd.is_retired { continue }
    for color in Color.all {
      run = on(db, closed, herd_id, color) else continue
      left[(herd_id, color)] = after_returns(db, run) else continue
    }
  }

  left
}

fn shares_of(shown: Evening, herd_id: Str, color: Color) -> List<Share> {
  shown.in_returns
    .filter(it => it.strays.pairing.concerns(herd_id, color))
    .map(it => Share { day: it.day, id: it.id, animals: it.strays.animals })
}

// This is none once all have been returned.
fn after_returns(db: State, run: Run) -> Run? {
  var left = Int(run.animals), unfinished = List<Share>()
  for share in run.shares {
    begun = db.returns.get((share.day, share.id)) else continue
    if begun.is_complete() { left -= share.animals } else { unfinished.push(share) }
  }

  Run { ..run, animals: try Animals.of(left), shares: unfinished }
}
