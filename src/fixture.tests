// The cooperative that the scenes are played in. Julia is its coordinator, and nobody with an
// account keeps the Huanca herd. Only Far Pampa adjoins nothing.
//
//     Lake ------------ Ridge ------------ Spring            Far Pampa
//     Quispe (Rosa)     Mamani (Mateo)     Condori (Elena)   Huanca
import calls { Edit }
import time { Date }
import server/scenarios { TestClient }
import ../share/fleece { Tally }
import ./counts { Report }
import ./herds
import ./pastures { set_neighbors }
import ./people { invited }
import ./register { Name }
import ./state { Note }

// What every herd is expected to have.
pub const full_herd: Tally = Tally { white: 40, fawn: 12, brown: 9, gray: 0, black: 5, spotted: 2 }

pub data Family { herder: TestClient, user_id: Text, herd_id: Text, home_id: Text }

pub data Cooperative {
  julia: TestClient,
  julia_id: Text,
  rosa: Family,
  mateo: Family,
  elena: Family,
  huanca_id: Text,
  far_pampa_id: Text,
}

// The same without the Huanca herd, for scenes that go on for several evenings.
pub data Valley {
  julia: TestClient,
  julia_id: Text,
  rosa: Family,
  mateo: Family,
  elena: Family,
  far_pampa_id: Text,
}

pub fn cooperative() -> Cooperative {
  Valley { julia, julia_id, rosa, mateo, elena, far_pampa_id } = valley()
  huanca_id = julia.send(Server.herds.add(herd_details("Huanca", none, far_pampa_id)))
  Cooperative { julia, julia_id, rosa, mateo, elena, huanca_id, far_pampa_id }
}

pub fn valley() -> Valley {
  (julia, julia_id) = invited("Julia", :coordinator)
  rosa = family(julia, "Rosa", "Quispe", "Lake")
  mateo = family(julia, "Mateo", "Mamani", "Ridge")
  elena = family(julia, "Elena", "Condori", "Spring")
  set_neighbors(julia, "Ridge", [rosa.home_id, elena.home_id])
  far_pampa_id = julia.send(Server.pastures.add("Far Pampa"))
  Valley { julia, julia_id, rosa, mateo, elena, far_pampa_id }
}

// Every herd sends this many white, from home unless Mateo's pasture is given.
pub fn Valley.count(
  self,
  rosa: Int = 40,
  mateo: Int = 40,
  elena: Int = 40,
  mateo_at: Text? = none,
) {
  count_white(@rosa, rosa)
  count_white(@mateo, mateo, at: mateo_at)
  count_white(@elena, elena)
}

pub fn count_white(family: Family, white: Int, at: Text? = none) {
  report_at(family.herder, family.herd_id, at else family.home_id, off_by(white: white - 40))
}

pub fn weekday(day: Date) -> Str {
  ["Monday", "Tuesday", "Wednesday", "Thursday", "Friday", "Saturday", "Sunday"][day.weekday() - 1]
}

pub fn family(coordinator: TestClient, name: Str, herd: Name, home: Name) -> Family {
  (herder, user_id) = invited(name)
  home_id = coordinator.send(Server.pastures.add(home))
  herd_id = coordinator.send(Server.herds.add(herd_details(herd, user_id, home_id)))
  Family { herder, user_id, herd_id, home_id }
}

pub fn herd_details(name: Name, herder_id: Text?, home_id: Text) -> herds.Details {
  herds.Details { name, herder_id, home_id, ear_mark: "{name} ribbons", expected: full_herd }
}

pub fn change_herd(coordinator: TestClient, id: Str, make_edit: fn(edit herds.Details)) {
  saved = coordinator.send(Server.herds.one(id)).details
  var changed = copy saved
  make_edit(edit changed)
  _ = coordinator.send(Server.herds.update(id, Edit.of(saved, changed)))
}

pub type Begins = tonight | tomorrow

// Changes how many white a herd is expected to have.
pub fn set_white(coordinator: TestClient, id: Str, white: Int, begins: Begins) {
  saved = coordinator.send(Server.herds.one(id))
  var changed = copy saved.details
  changed.expected.white = white
  day = if begins is :tonight { saved.tonight } else { saved.tomorrow }
  _ = coordinator.send(Server.herds.update(id, Edit.of(saved.details, changed), day))
}

pub fn white_on_sheet(family: Family) -> Int {
  family.herder.send(Server.counts.sheet(family.herd_id)).expected.white
}

// Sends or corrects a family's count, on their home pasture.
pub fn report(family: Family, white: Int = 0, black: Int = 0) {
  report_at(family.herder, family.herd_id, family.home_id, off_by(white: white, black: black))
}

pub fn off_by(white: Int = 0, black: Int = 0) -> Tally {
  Tally { ..full_herd, white: full_herd.white + white, black: full_herd.black + black }
}

pub fn report_at(
  sender: TestClient,
  herd_id: Str,
  pasture_id: Str,
  counted: Tally,
  note: Note = "",
) {
  sheet = sender.send(Server.counts.sheet(herd_id))
  change = Edit.of(sheet.sent?.report, some(Report { pasture_id, counted, note }))
  _ = sender.send(Server.counts.send(sheet.day, herd_id, change))
}
