// The coordinator's map of the pastures.
import calls
import server/backend { Now, Staff, Tx }
import ./access
import ./calendar { open_evening }
import ./register { Name, Pasture, is_same_name }
import ./state { State }

pub data Place { key id: Text, name: Name }

export query list(staff: Staff, db: State, now: Now) -> List<Place> {
  register = access.register_to_keep(db, staff, now)
  register.pastures.map((id, pasture) => Place { id, name: pasture.name })
}

export mutation add(staff: Staff, edit db: State, edit tx: Tx, name: Name) -> Text {
  var register = access.register_to_keep(db, staff, tx.now)
  if register.pastures.any((_, other) => is_same_name(other.name, name)) {
    fail calls.invalid("Another pasture has that name.", field: "name")
  }

  id = tx.new_id()
  register.pastures[id] = Pasture { name }
  db.registers.put(open_evening(tx.now), register)
  id
}
