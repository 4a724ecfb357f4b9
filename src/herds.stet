// The coordinator's list of herds, with each one's herder and expected numbers.
import calls { Edit }
import time { Date }
import server/backend { Now, Staff, Tx }
import server/private_rows { Private }
import ../share/fleece { Color, Tally }
import ./access { Member }
import ./account
import ./calendar { next_evening, open_evening }
import ./counts
import ./register { EarMark, Herd, Name, Register, is_same_name }
import ./state { State }

pub data Details {
  name: Name,
  herder_id: Text?,
  home_id: Text,
  ear_mark: EarMark = "",
  expected: Tally,
  is_retired: Bool = false,
}

// `details` has the newest numbers. If those aren't in force, they wait for the next evening.
pub data ListedHerd { key id: Text, details: Details, in_force: Tally, herder: Text, home: Text }

export query list(staff: Staff, db: State, now: Now) -> List<ListedHerd> {
  viewer = access.coordinator(db, staff, now)
  register = access.register_to_keep(db, staff, now)
  register.herds.map((id, herd) => ListedHerd {
    id,
    details: details_of(viewer, herd),
    in_force: counts.expected_for(db, viewer, open_evening(now), id, herd),
    herder: account.name_of(db, herd.herder_id else ""),
    home: register.pasture_name(herd.home_id),
  })
}

pub data SavedHerd { details: Details, in_force: Tally, tonight: Date, tomorrow: Date }

export query one(staff: Staff, db: State, now: Now, id: Text) -> SavedHerd {
  herd = access.register_to_keep(db, staff, now).herd(id)
  (viewer, tonight) = (access.coordinator(db, staff, now), open_evening(now))
  SavedHerd {
    details: details_of(viewer, herd),
    in_force: counts.expected_for(db, viewer, tonight, id, herd),
    tonight,
    tomorrow: next_evening(now),
  }
}

export mutation add(staff: Staff, edit db: State, edit tx: Tx, details: Details) -> Text {
  var register = access.register_to_keep(db, staff, tx.now)
  id = tx.new_id()
  put_herd(edit register, edit db, open_evening(tx.now), id, details)
  db.registers.put(open_evening(tx.now), register)
  id
}

// Only the coordinator knows whether a herd changed before its count or after, so she says with
// which evening its numbers begin. That's a date, so it means the same if it arrives after 3 pm.
export mutation update(
  staff: Staff,
  edit db: State,
  edit tx: Tx,
  id: Text,
  change: Edit<Details>,
  begins: Date? = none,
) -> Details {
  spec day = open_evening((old tx).now)
  claim if succeeds {
    (old db).register_on(day).herds.get(id) is some(was)
      and db.registers.row(day) is some(changed)
      and changed.herds.get(id) is some(kept)
      and (every color: Color {
        counts.expected_on(db, (day, id), kept, color)
          == if begins == day {
            Int(result.expected.of(color))
          } else {
            counts.expected_on(old db, (day, id), was, color)
          }
      })
  }

  // Numbers that begin with the next evening never change how the open one comes out.
  claim if succeeds and begins != day {
    identical(db, State {
      ..old db,
      registers: db.registers,
      former_keepers: db.former_keepers,
      held_numbers: db.held_numbers,
    })
  }

  var register = access.register_to_keep(db, staff, tx.now)
  (viewer, tonight) = (access.coordinator(db, staff, tx.now), open_evening(tx.now))
  herd = register.herd(id)
  saved = details_of(viewer, herd)
  details = change.over(saved)
  put_herd(edit register, edit db, tonight, id, details)
  if begins == tonight {
    counts.compare_again(edit db, viewer, tonight, id, details.expected)
  } else if begins == next_evening(tx.now) {
    counts.hold_numbers(edit db, viewer, tonight, id, herd)
  } else if begins is not none or details.expected != saved.expected {
    fail calls.invalid("Choose the evening that these numbers begin with.", field: "begins")
  }

  db.registers.put(tonight, register)
  details
}

fn details_of(viewer: Member, herd: Herd) -> Details {
  Herd { name, herder_id, home_id, ear_mark, expected, is_retired, .. } = herd
  Details {
    name,
    herder_id,
    home_id,
    ear_mark,
    expected: access.numbers(viewer, expected),
    is_retired,
  }
}

fn put_herd(edit register: Register, edit db: State, tonight: Date, id: Str, details: Details) {
  claim if succeeds {
    register.herds.get(id) is some(put)
      and (every color: Color {
        access.heads_in(put.expected, color) == details.expected.of(color)
      })
  }

  Details { name, herder_id, home_id, ear_mark, expected, is_retired } = details
  if register.herds.any((other, herd) => other != id and is_same_name(herd.name, name)) {
    fail calls.invalid("Another herd has that name.", field: "name")
  }

  if not register.pastures.has(home_id) {
    fail calls.invalid("Choose one of the pastures.", field: "home_id")
  }

  if herder_id is some(herder) {
    if not db.names.has(herder) {
      fail calls.invalid("That person has no account.", field: "herder_id")
    }

    if not is_retired and register.herd_of(herder) is some(kept) and kept != id {
      fail calls.invalid("They already keep another herd.", field: "herder_id")
    }
  }

  if register.keeper_of(id) is some(keeper) and (herder_id is none or is_retired) {
    db.former_keepers.put((tonight, id), keeper)
  }

  was_due = register.herds.get(id) is some(saved) and saved.is_due_on(tonight)
  register.herds[id] = Herd {
    name,
    herder_id,
    home_id,
    ear_mark,
    expected: Private(id, expected),
    is_retired,
    last_evening: if is_retired and was_due { tonight } else { none },
  }
}
