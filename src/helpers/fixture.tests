// The cooperative that the scenes are played in. Julia is its coordinator. Only Far Pampa adjoins
// nothing.
//
//     Lake ------------ Ridge ------------ Spring            Far Pampa
//     Quispe (Rosa)     Mamani (Mateo)     Condori (Elena)
//
// The helpers for accounts are where Stet's starter has them, in account.tests and people.tests.
import calls
import server/scenarios { TestClient }
import ../../share/fleece { Heads, Tally }
import ../herds
import ../pastures
import ../people { invited }
import ../register { Name }
import ./actions { set_neighbors }

// What every herd is expected to have.
pub const full_herd: Tally = Tally { white: 40, fawn: 12, brown: 9, gray: 0, black: 5, spotted: 2 }

// A full herd, but for these numbers.
pub fn tally(white: Heads = full_herd.white, black: Heads = full_herd.black) -> Tally {
  Tally { ..full_herd, white, black }
}

pub data Family { herder: TestClient, user_id: Text, herd_id: Text, home_id: Text }

pub data Cooperative {
  julia: TestClient,
  julia_id: Text,
  rosa: Family,
  mateo: Family,
  elena: Family,
  far_pampa_id: Text,
}

pub fn cooperative() -> Cooperative {
  (julia, julia_id) = invited("Julia", :coordinator)
  rosa = family(julia, "Rosa", "Quispe", "Lake")
  mateo = family(julia, "Mateo", "Mamani", "Ridge")
  elena = family(julia, "Elena", "Condori", "Spring")
  set_neighbors(julia, "Ridge", [rosa.home_id, elena.home_id])
  far_pampa_id = julia.send(Server.pastures.add("Far Pampa"))
  Cooperative { julia, julia_id, rosa, mateo, elena, far_pampa_id }
}

// Adds a fourth herd, which lives on Far Pampa and which nobody with an account keeps.
pub fn add_huanca(coop: Cooperative) -> Text {
  coop.julia.send(Server.herds.add(herd_details("Huanca", none, coop.far_pampa_id)))
}

pub fn family(coordinator: TestClient, name: Str, herd: Name, home: Name) -> Family {
  (herder, user_id) = invited(name)
  home_id = coordinator.send(Server.pastures.add(home))
  herd_id = coordinator.send(Server.herds.add(herd_details(herd, user_id, home_id)))
  Family { herder, user_id, herd_id, home_id }
}

pub fn herd_details(name: Name, herder_id: Text?, home_id: Text) -> herds.Details {
  herds.Details { name, herder_id, home_id, ear_mark: "{name} ribbons", expected: full_herd }
}
