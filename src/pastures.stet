// The coordinator's map of the pastures.
import calls { Edit, Seen }
import server/backend { Now, Staff, Tx }
import ./access
import ./calendar { open_evening }
import ./register { Border, Name, Pasture, Register, Spot, is_same_name }
import ./state { State }

pub data Details { name: Name, neighbors: List<Text> }
pub data Place { key id: Text, details: Details, spot: Spot }
pub data Land { places: List<Place>, borders: List<Border> }

pub fn land_of(register: Register) -> Land {
  places = register.pastures.keys().map(id => place(register, id))
  Land { places, borders: register.borders }
}

fn place(register: Register, id: Str) -> Place {
  pasture = register.pastures.get(id) else fail calls.not_found("That pasture has been removed.")
  details = Details { name: pasture.name, neighbors: register.neighbors_of(id) }
  Place { id, details, spot: pasture.spot }
}

export query land(staff: Staff, db: State, now: Now) -> Land {
  land_of(access.register_to_keep(db, staff, now))
}

export mutation add(staff: Staff, edit db: State, edit tx: Tx, name: Name) -> Text {
  var register = access.register_to_keep(db, staff, tx.now)
  id = tx.new_id()
  check_name_is_free(register, id, name)
  spot = register.first_free_spot() else fail calls.invalid("The map is full.")
  register.pastures[id] = Pasture { name, spot }
  db.registers.put(open_evening(tx.now), register)
  id
}

export mutation update(
  staff: Staff,
  edit db: State,
  edit tx: Tx,
  id: Text,
  change: Edit<Details>,
) -> Details {
  var register = access.register_to_keep(db, staff, tx.now)
  saved = place(register, id)
  Details { name, neighbors } = change.over(saved.details)
  check_name_is_free(register, id, name)
  if neighbors.any(other => not register.pastures.has(other)) {
    fail calls.invalid("One of those pastures has been removed.")
  }

  register.pastures[id] = Pasture { name, spot: saved.spot }
  register.set_neighbors(id, neighbors)
  db.registers.put(open_evening(tx.now), register)
  place(register, id).details
}

export mutation move(staff: Staff, edit db: State, edit tx: Tx, id: Text, spot: Spot) {
  var register = access.register_to_keep(db, staff, tx.now)
  saved = place(register, id)
  if saved.spot != spot and not register.is_free(spot) {
    fail calls.invalid("Another pasture is already there.")
  }

  register.pastures[id] = Pasture { name: saved.details.name, spot }
  db.registers.put(open_evening(tx.now), register)
}

export mutation remove(staff: Staff, edit db: State, edit tx: Tx, seen: Seen<Place>) {
  var register = access.register_to_keep(db, staff, tx.now)
  id = seen.value.id
  seen.check_unchanged(place(register, id))
  if register.herds.any((_, herd) => herd.home_id == id) {
    fail calls.invalid("It's a herd's home. Give that herd another first.")
  }

  tonights_counts = db.counts.all().under(open_evening(tx.now)).values()
  if tonights_counts.any(count => count.pasture_id == id) {
    fail calls.invalid("A herd was counted there this evening.")
  }

  register.set_neighbors(id, [])
  register.pastures.retain((other, _) => other != id)
  db.registers.put(open_evening(tx.now), register)
}

fn check_name_is_free(register: Register, id: Str, name: Str) {
  if register.pastures.any((other, pasture) => other != id and is_same_name(pasture.name, name)) {
    fail calls.invalid("Another pasture has that name.", field: "name")
  }
}
