// What people do in the scenes, by the calls that their pages would make.
import calls { Edit, Seen }
import server/scenarios { TestClient }
import ../../share/fleece { Tally }
import ../counts { Report }
import ../herds
import ../leads
import ../matching { Animals }
import ../pastures
import ../profile { Profile }
import ../register { Name }
import ../returns
import ../state { Note, Phone }
import ./fixture { Family, off_by }
import ./readings { first_return, place_named, tonight }

// ## Counting

pub fn count_white(family: Family, white: Int, at: Text? = none) {
  report_at(family.herder, family.herd_id, at else family.home_id, off_by(white: white - 40))
}

// Sends or corrects a family's count, on their home pasture.
pub fn report(family: Family, white: Int = 0, black: Int = 0) {
  report_at(family.herder, family.herd_id, family.home_id, off_by(white: white, black: black))
}

pub fn report_at(
  sender: TestClient,
  herd_id: Str,
  pasture_id: Str,
  counted: Tally,
  note: Note = "",
) {
  sheet = sender.send(Server.counts.sheet(herd_id))
  change = Edit.of(sheet.sent?.report, some(Report { pasture_id, counted, note }))
  _ = sender.send(Server.counts.send(sheet.day, herd_id, change))
}

pub fn withdraw_count(family: Family) {
  sheet = family.herder.send(Server.counts.sheet(family.herd_id))
  sent = Seen.of(sheet.sent?.report else panic("it hasn't been sent"))
  family.herder.send(Server.counts.withdraw(sheet.day, family.herd_id, sent))
}

// ## Answering a suggestion

// Confirms this many of the first lead's animals.
pub fn begin_return(herder: TestClient, animals: Animals) {
  board = tonight(herder)
  herder.send(Server.returns.begin(board.day, Seen.of(board.reckoning.leads[0]), animals))
}

pub fn correct_return(herder: TestClient, typed: Str) {
  herder.send(Server.returns.correct(first_return(herder), typed))
}

pub fn rule_out_first(person: TestClient) {
  board = tonight(person)
  person.send(Server.leads.rule_out(board.day, Seen.of(board.reckoning.leads[0])))
}

// ## Changing the herds, the map and a profile

pub fn change_herd(coordinator: TestClient, id: Str, make_edit: fn(edit herds.Details)) {
  saved = coordinator.send(Server.herds.one(id)).details
  var changed = copy saved
  make_edit(edit changed)
  _ = coordinator.send(Server.herds.update(id, Edit.of(saved, changed)))
}

pub type Begins = tonight | tomorrow

// Changes how many white a herd is expected to have.
pub fn set_white(coordinator: TestClient, id: Str, white: Int, begins: Begins) {
  saved = coordinator.send(Server.herds.one(id))
  var changed = copy saved.details
  changed.expected.white = white
  day = if begins is :tonight { saved.tonight } else { saved.tomorrow }
  _ = coordinator.send(Server.herds.update(id, Edit.of(saved.details, changed), day))
}

pub fn set_neighbors(coordinator: TestClient, name: Name, neighbors: List<Text>) {
  saved = place_named(coordinator, name)
  change = Edit.of(saved.details, pastures.Details { name, neighbors })
  _ = coordinator.send(Server.pastures.update(saved.id, change))
}

pub fn set_phone(person: TestClient, phone: Phone) {
  saved = person.send(Server.profile.mine())
  _ = person.send(Server.profile.update(Edit.of(saved, Profile { ..saved, phone })))
}
