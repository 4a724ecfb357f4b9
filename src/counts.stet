// Sending a herd's evening count, and correcting or withdrawing it.
import calls { Edit, Seen }
import time { Date }
import server/backend { Now, Tx, User }
import server/private_rows { Private }
import server/store
import ../share/fleece { ByColor, Color, Heads, Tally }
import ./access { Member }
import ./account
import ./calendar { open_evening }
import ./register { Herd }
import ./roles { Role }
import ./state { Count, HeldNumbers, Note, Ruling, State, rows_on }

pub data Report { pasture_id: Text, counted: Tally, note: Note = "" }
pub data Sent { report: Report, sender: Text, at: Moment, note_writer: Text? }
pub data PastureChoice { key id: Text, name: Text }

// What the form for a herd's count needs. `sent` is none while the herd is silent.
pub data Sheet {
  day: Date,
  herd_id: Text,
  herd_name: Text,
  expected: Tally,
  likely_pasture_id: Text,
  pastures: List<PastureChoice>,
  sent: Sent?,
  has_returns: Bool,
}

export query sheet(user: User, db: State, now: Now, herd_id: Text) -> Sheet {
  claim if succeeds {
    user.role >= Role.coordinator.rank()
      or db.register_on(open_evening(now)).is_herder(user.id, herd_id)
  }

  sheet_for(db, access.member(db, user, now), now, herd_id)
}

// This is none for someone who keeps no herd.
export query my_sheet(user: User, db: State, now: Now) -> Sheet? {
  viewer = try access.if_member(db, user, now)
  sheet_for(db, viewer, now, try viewer.herd_id)
}

fn sheet_for(db: State, viewer: Member, now: Moment, herd_id: Str) -> Sheet {
  herd = access.herd_to_count(db, viewer, now, herd_id)
  day = open_evening(now)
  register = db.register_on(day)
  saved = db.counts.get((day, herd_id))
  Sheet {
    day,
    herd_id,
    herd_name: herd.name,
    expected: expected_for(db, viewer, day, herd_id, herd),
    likely_pasture_id: db.likely_pasture(register, herd_id, day),
    pastures: register.pastures.map((id, pasture) => PastureChoice { id, name: pasture.name }),
    sent: saved.map(count => Sent {
      report: report_of(viewer, count),
      sender: account.name_of(db, count.sender_id),
      at: count.sent_at,
      note_writer: note_writer(db, count),
    }),
    has_returns: db.returns_on(day)
      .any((_, it) => it.pairing.owner_id == herd_id or it.pairing.finder_id == herd_id),
  }
}

// `day` is the evening that the form was for, so a late count can't pass for the next one's.
export mutation send(
  edit db: State,
  edit tx: Tx,
  day: Date,
  herd_id: Text,
  change: Edit<Report?>,
) -> Report? {
  claim if succeeds { keeps_numbers(old db, db, (day, herd_id)) }

  viewer = access.caller(db, tx)
  access.check_open(day, tx.now)
  herd = access.herd_to_count(db, viewer, tx.now, herd_id)
  register = db.register_on(day)
  saved = db.counts.get((day, herd_id))
  report = change.over(saved.map(count => report_of(viewer, count)))
    else fail calls.invalid("Enter the count.")
  if not register.pastures.has(report.pasture_id) {
    fail calls.invalid("Choose one of the pastures.", field: "pasture_id")
  }

  count = Count {
    pasture_id: report.pasture_id,
    counted: Private(herd_id, report.counted),
    differences: fleece.differences(report.counted, expected_for(db, viewer, day, herd_id, herd)),
    note: report.note,
    sender_id: tx.user_id,
    sent_at: tx.now,
    note_writer_id: if saved?.note == report.note { saved?.note_writer_id } else { tx.user_id },
  }

  prove every color: Color {
    compared_with(count, color) == expected_on(db, (day, herd_id), herd, color)
  }

  save(edit db, day, herd_id, count)
  report
}

// Makes the herd silent again, as when its count was entered by mistake.
export mutation withdraw(
  edit db: State,
  edit tx: Tx,
  day: Date,
  herd_id: Text,
  seen: Seen<Report>,
) {
  claim if succeeds { keeps_numbers(old db, db, (day, herd_id)) }

  viewer = access.caller(db, tx)
  access.check_open(day, tx.now)
  herd = access.herd_to_count(db, viewer, tx.now, herd_id)
  saved = db.counts.get((day, herd_id)) else return
  seen.check_unchanged(report_of(viewer, saved))
  hold_numbers(edit db, viewer, day, herd_id, herd)  // for a count from before release 3
  db.counts.remove((day, herd_id))
  check_covers_returns(db, day, herd_id)
}

// Keeps the evening to the numbers that it has now, whatever becomes of the register or the count.
pub fn hold_numbers(edit db: State, viewer: Member, day: Date, herd_id: Str, herd: Herd) {
  claim if succeeds {
    db.held_numbers.row((day, herd_id)) is some(held)
      and (every color: Color {
        access.heads_in(held.expected, color) == expected_on(old db, (day, herd_id), herd, color)
      })
  }

  expected = expected_for(db, viewer, day, herd_id, herd)
  db.held_numbers.put((day, herd_id), HeldNumbers { expected: Private(herd_id, expected) })
}

// Gives the evening the register's numbers, and compares a count that's in with them afresh.
pub fn compare_again(edit db: State, viewer: Member, day: Date, herd_id: Str, expected: Tally) {
  claim if succeeds {
    identical(db.registers, (old db).registers) and db.held_numbers.row((day, herd_id)) is none
  }

  claim if succeeds and db.counts.row((day, herd_id)) is some(compared) {
    every color: Color { compared_with(compared, color) == expected.of(color) }
  }

  db.held_numbers.remove((day, herd_id))
  var count = db.counts.get((day, herd_id)) else return
  count.differences = fleece.differences(access.numbers(viewer, count.counted), expected)
  save(edit db, day, herd_id, count)
}

fn save(edit db: State, day: Date, herd_id: Str, count: Count) {
  claim if succeeds { identical(db.counts.row((day, herd_id)), some(count)) }

  earlier = db.counts.get((day, herd_id))
  has_more = fleece.by_color(
    color => count.differences.of(color) > max(0, earlier?.differences.of(color) else 0)
  )

  reopen_suggestions(edit db.rulings, day, herd_id, has_more)
  db.counts.put((day, herd_id), count)
  check_covers_returns(db, day, herd_id)
}

// Nobody has looked at extras that weren't counted before, so those may be suggested again.
fn reopen_suggestions(
  edit rulings: store.Table<(Date, Text), Ruling>,
  day: Date,
  herd_id: Str,
  has_more: ByColor<Bool>,
) {
  claim every key: (Date, Text) {
    if key.0 == day and (old rulings).row(key) is some(it) and is_outdated(it, herd_id, has_more) {
      rulings.row(key) is none
    } else {
      identical(rulings.row(key), (old rulings).row(key))
    }
  }

  ruled_out = rows_on(rulings, day)
  for id, ruling in ruled_out {
    invariant every key: (Date, Text) {
      if key.0 == day
          and not _rest.has(key.1)
          and (old rulings).row(key) is some(it)
          and is_outdated(it, herd_id, has_more) {
        rulings.row(key) is none
      } else {
        identical(rulings.row(key), (old rulings).row(key))
      }
    }

    if is_outdated(ruling, herd_id, has_more) { rulings.remove((day, id)) }
  }
}

fn is_outdated(ruling: Ruling, herd_id: Str, has_more: ByColor<Bool>) -> Bool {
  ruling.pairing.finder_id == herd_id and has_more.of(ruling.pairing.color)
}

fn check_covers_returns(db: State, day: Date, herd_id: Str) {
  if not db.covers_returns(day, herd_id) {
    fail calls.invalid(
      "A return is recorded against this count, so it has to go on showing those animals as they were before they went home."
    )
  }
}

pub fn note_writer(db: State, count: Count) -> Text? {
  count.note_writer_id.map(user_id => account.name_of(db, user_id))
}

fn report_of(viewer: Member, count: Count) -> Report {
  counted = access.numbers(viewer, count.counted)
  Report { pasture_id: count.pasture_id, counted, note: count.note }
}

// The herd's one set of numbers for that evening. A count that's in has them in its differences.
pub fn expected_for(db: State, viewer: Member, day: Date, herd_id: Str, herd: Herd) -> Tally {
  claim if succeeds {
    every color: Color {
      result.of(color) == expected_on(db, (day, herd_id), herd, color)
    }
  }

  count = db.counts.get((day, herd_id)) else {
    held = db.held_numbers.get((day, herd_id))
    return access.numbers(viewer, held?.expected else herd.expected)
  }

  counted = access.numbers(viewer, count.counted)
  fleece.by_color(color => Heads(counted.of(color) - count.differences.of(color)))
}

// ## What the claims mean

// How many of that color the herd is expected to have, for that evening and id.
pub spec fn expected_on(db: State, key: (Date, Text), herd: Herd, color: Color) -> Int {
  if db.counts.row(key) is some(count) { return compared_with(count, color) }
  access.heads_in(db.held_numbers.row(key)?.expected else herd.expected, color)
}

spec fn compared_with(count: Count, color: Color) -> Int {
  access.heads_in(count.counted, color) - count.differences.of(color)
}

// The herd has the numbers that it had for that evening, and so any count was compared with those.
spec fn keeps_numbers(before: State, after: State, key: (Date, Text)) -> Bool {
  identical(after.registers, before.registers)
    and before.register_on(key.0).herds.get(key.1) is some(herd)
    and (every color: Color {
      expected_on(after, key, herd, color) == expected_on(before, key, herd, color)
    })
}
