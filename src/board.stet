// What the whole cooperative is shown of an evening.
import calls
import time { Date }
import server/backend { Now, User }
import ../share/fleece { Color, Differences }
import ./access { Member }
import ./account
import ./calendar { open_evening }
import ./carry { Hold, Strays }
import ./counts
import ./evening { Evening, Saved, Totals }
import ./matching { Pairing }
import ./pastures { Land }
import ./promises
import ./reckoning { Facts, Reckoning }
import ./register { Herd }
import ./returns { Handover }
import ./rulings
import ./runs
import ./state { Count, State }

// A count as the neighbors see it, which is without the herd's size.
pub data Reported { differences: Differences, note: Text, note_writer: Text?, at: Moment }

// A color that a herd is short or over in. For a silent herd, `by` is what its last count left.
pub data Off { key color: Color, by: Int, since: Date, counted_on: Date }

// For a silent herd, `reported` is none, and the pasture is where it was last counted, or its home.
pub data HerdLine {
  key id: Text,
  name: Text,
  herder: Text,
  phone: Text,
  ear_mark: Text,
  pasture_id: Text,
  reported: Reported?,
  off: List<Off>,
}

pub data ShownRuling { key id: Text, pairing: Pairing, by: Text }

// Who answers for a return, which goes by the evening when it began. The ids are as on a Board.
pub data Parties { owner: Text, finder: Text, my_herd_id: Text?, borrowed_herd_id: Text? }

pub data EarlierReturn { handover: Handover, parties: Parties }

pub data Board {
  day: Date,
  is_open: Bool,
  my_herd_id: Text?,
  // the viewer's, if she's a coordinator who came by it too late to confirm
  borrowed_herd_id: Text?,
  is_coordinator: Bool,
  land: Land,
  herds: List<HerdLine>,
  reckoning: Reckoning,
  strays: List<Strays>,  // the suggestions, with their first matches, from release 4 on
  returns: List<Handover>,
  earlier_returns: List<EarlierReturn>,  // for what's held, unless it was called off later
  ruled_out: List<ShownRuling>,
  totals: Totals,
  unconfirmed_days: List<Date>,  // other evenings with a return that waits for the viewer
  near_me: List<Text>,  // the herds that were counted near the viewer's, while that's silent
}

// With no `day`, this is the open evening.
export query on(user: User, db: State, now: Now, day: Date?) -> Board {
  claim never uses access.numbers
  claim succeeds
    == (access.belongs(db.register_on(open_evening(now)), user.id, user.role)
      and (day else open_evening(now)) <= open_evening(now))
  claim if succeeds { result.day == (day else open_evening(now)) }
  claim if succeeds {
    promises.shows_evening(evening.saved_on(db, result.day), result)
  }

  board_for(db, access.member(db, user, now), now, day else open_evening(now))
}

// The open evening, or none for someone who is still waiting to be given a herd.
export query if_member(user: User, db: State, now: Now) -> Board? {
  claim never uses access.numbers
  claim succeeds
    and (result is not none)
      == access.belongs(db.register_on(open_evening(now)), user.id, user.role)
  claim if succeeds and result is some(board) {
    board.day == open_evening(now)
      and promises.shows_evening(evening.saved_on(db, board.day), board)
  }

  board_for(db, try access.if_member(db, user, now), now, open_evening(now))
}

fn board_for(db: State, viewer: Member, now: Moment, day: Date) -> Board {
  claim succeeds == (day <= open_evening(now))
  claim if succeeds {
    result.day == day and promises.shows_evening(evening.saved_on(db, day), result)
  }

  claim if succeeds and day != open_evening(now) {
    every herd in result.herds { herd.phone == "" }
  }

  if day > open_evening(now) { fail calls.not_found("That evening hasn't come yet.") }
  (shown, is_open) = (evening.load(db, viewer, day), day == open_evening(now))
  Board {
    day,
    is_open,
    my_herd_id: access.herd_answered_for(db, viewer, day),
    borrowed_herd_id: access.borrowed_herd(db, viewer, day),
    is_coordinator: viewer.is_coordinator,
    land: pastures.land_of(shown.saved.register),
    herds: herd_lines(db, viewer, shown, is_open),
    reckoning: shown.reckoning,
    strays: if shown.saved.opening is none {
      []
    } else {
      shown.reckoning.suggestions.map(suggestion => shown.strays_of(suggestion))
    },
    returns: shown.saved.returns.map((id, saved) => returns.shown(db, day, id, saved)),
    earlier_returns: shown.reckoning.held.filter_map(hold => earlier_return(db, viewer, hold)),
    ruled_out: shown_rulings(db, shown.saved),
    totals: shown.totals(),
    unconfirmed_days: unconfirmed_days(db, viewer).filter(other => other != day),
    near_me: counted_near(shown.facts, access.herd_answered_for(db, viewer, day)),
  }
}

fn counted_near(facts: Facts, herd_id: Text?) -> List<Text> {
  silent = facts.silent.first_where(it => it.herd_id == herd_id) else return []
  facts.counted.filter(it => silent.may_be_near(facts.borders, it.pasture_id)).map(it => it.herd_id)
}

fn earlier_return(db: State, viewer: Member, hold: Hold) -> EarlierReturn? {
  saved = try db.returns.get((hold.day, hold.id))
  herds = db.register_on(hold.day).herds
  EarlierReturn {
    handover: returns.shown(db, hold.day, hold.id, saved),
    parties: Parties {
      owner: keeper(db, herds, saved.pairing.owner_id),
      finder: keeper(db, herds, saved.pairing.finder_id),
      my_herd_id: access.herd_answered_for(db, viewer, hold.day),
      borrowed_herd_id: access.borrowed_herd(db, viewer, hold.day),
    },
  }
}

fn keeper(db: State, herds: Map<Text, Herd>, herd_id: Str) -> Text {
  herd = herds.get(herd_id) else panic("a return's herds are on its evening's register")
  if herd.herder_id is some(id) { account.name_of(db, id) } else { herd.name }
}

// This leaves out one whose herd has no count, and so may not be on the board at all.
fn shown_rulings(db: State, saved: Saved) -> List<ShownRuling> {
  carried = rulings.carried(saved)
    .map(it => ShownRuling { id: it.id, pairing: it.pairing, by: account.name_of(db, it.by_id) })
  own = saved.rulings.map((id, it) => ShownRuling {
    id,
    pairing: it.pairing,
    by: account.name_of(db, it.by_id),
  })

  (carried + own).filter(
    it => saved.counts.has(it.pairing.owner_id) and saved.counts.has(it.pairing.finder_id)
  )
}

fn unconfirmed_days(db: State, viewer: Member) -> List<Date> {
  herd_id = viewer.herd_id else return []
  var days = List<Date>()
  for (day, _) in db.returns.all_with_key(it => it.lacks_word_of, herd_id).keys() {
    if not days.has(day) { days.push(day) }
  }

  days.filter(
    day => access.herd_answered_for(db, viewer, day) is not none
      and access.borrowed_herd(db, viewer, day) is none
  )
}

fn herd_lines(db: State, viewer: Member, shown: Evening, is_open: Bool) -> List<HerdLine> {
  claim succeeds
  claim if succeeds { promises.shows_herds(shown.saved, result) }
  claim if succeeds and not is_open {
    every herd in result { herd.phone == "" }
  }

  whereabouts = shown.facts.counted.map(herd => (herd.herd_id, herd.pasture_id))
    + shown.facts.silent.map(herd => (herd.herd_id, herd.pasture_ids[0]))
  whereabouts.map(((id, pasture_id)) => {
    herd = shown.saved.register.herd(id)
    HerdLine {
      id,
      name: herd.name,
      herder: account.name_of(db, herd.herder_id else ""),
      // A closed evening's herders may have left since.
      phone: if is_open { access.herders_phone(db, viewer, herd) } else { "" },
      ear_mark: herd.ear_mark,
      pasture_id,
      reported: shown.saved.counts.get(id).map(count => without_size(db, count)),
      off: Color.all.filter_map(color => off_in(db, shown, id, color)),
    }
  })
}

fn off_in(db: State, shown: Evening, herd_id: Str, color: Color) -> Off? {
  run = try runs.on(db, shown, herd_id, color)
  by = if run.direction is :short { -Int(run.animals) } else { Int(run.animals) }
  Off { color, by, since: run.since, counted_on: run.counted_on }
}

fn without_size(db: State, count: Count) -> Reported {
  Reported {
    differences: count.differences,
    note: count.note,
    note_writer: counts.note_writer(db, count),
    at: count.sent_at,
  }
}
