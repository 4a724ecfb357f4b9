// What people do in the scenes, by the calls that their pages would make.
import calls { Edit, Seen }
import server/scenarios { TestClient }
import ../../share/fleece { Heads, Tally }
import ../counts { Report }
import ../herds
import ../leads
import ../matching { Animals }
import ../pastures
import ../profile { Profile }
import ../register { Name }
import ../returns
import ../state { Note }
import ./fixture { Cooperative, Family, full_herd, tally }
import ./readings { first_return, first_suggestion, place_named, sheet_of, tonight }

// ## Counting

// Sends or corrects a family's count. Unless it's said otherwise, their herder sends it from home,
// and it's complete.
pub fn count(
  family: Family,
  white: Heads = full_herd.white,
  black: Heads = full_herd.black,
  at: Text? = none,
  note: Note = "",
  by: TestClient? = none,
) {
  counted = tally(white: white, black: black)
  send_count(by else family.herder, family.herd_id, at else family.home_id, counted, note: note)
}

// Each of the three herders counts this many white.
pub fn count_all(
  coop: Cooperative,
  rosa: Heads = full_herd.white,
  mateo: Heads = full_herd.white,
  elena: Heads = full_herd.white,
  mateo_at: Text? = none,
) {
  count(coop.rosa, white: rosa)
  count(coop.mateo, white: mateo, at: mateo_at)
  count(coop.elena, white: elena)
}

// For a herd that isn't a Family's, or for other colors.
pub fn send_count(
  sender: TestClient,
  herd_id: Str,
  pasture_id: Str,
  counted: Tally,
  note: Note = "",
) {
  sheet = sheet_of(sender, herd_id)
  change = Edit.of(sheet.sent?.report, some(Report { pasture_id, counted, note }))
  _ = sender.send(Server.counts.send(sheet.day, herd_id, change))
}

pub fn withdraw_count(person: TestClient, herd_id: Str) {
  sheet = sheet_of(person, herd_id)
  sent = Seen.of(sheet.sent?.report else panic("it hasn't been sent"))
  person.send(Server.counts.withdraw(sheet.day, herd_id, sent))
}

// ## Answering a suggestion

// Confirms this many of the first suggestion's animals.
pub fn begin_return(herder: TestClient, animals: Animals) {
  board = tonight(herder)
  herder.send(Server.returns.begin(board.day, first_suggestion(board), animals))
}

pub fn confirm_return(herder: TestClient) {
  herder.send(Server.returns.confirm(first_return(herder)))
}

pub fn correct_return(herder: TestClient, typed: Str) {
  herder.send(Server.returns.correct(first_return(herder), typed))
}

pub fn rule_out_first(person: TestClient) {
  board = tonight(person)
  person.send(Server.leads.rule_out(board.day, first_suggestion(board)))
}

// ## Changing the herds, the map and a profile

pub fn change_herd(coordinator: TestClient, id: Str, make_edit: fn(edit herds.Details)) {
  saved = coordinator.send(Server.herds.one(id)).details
  var changed = copy saved
  make_edit(edit changed)
  _ = coordinator.send(Server.herds.update(id, Edit.of(saved, changed)))
}

pub type Begins = tonight | tomorrow

// Changes how many white a herd is expected to have.
pub fn set_white(coordinator: TestClient, id: Str, white: Int, begins: Begins) {
  saved = coordinator.send(Server.herds.one(id))
  var changed = copy saved.details
  changed.expected.white = white
  day = if begins is :tonight { saved.tonight } else { saved.tomorrow }
  _ = coordinator.send(Server.herds.update(id, Edit.of(saved.details, changed), day))
}

pub fn set_neighbors(coordinator: TestClient, name: Name, neighbors: List<Text>) {
  saved = place_named(coordinator, name)
  change = Edit.of(saved.details, pastures.Details { name, neighbors })
  _ = coordinator.send(Server.pastures.update(saved.id, change))
}

pub fn change_profile(person: TestClient, make_edit: fn(edit Profile)) {
  saved = person.send(Server.profile.mine())
  var changed = copy saved
  make_edit(edit changed)
  _ = person.send(Server.profile.update(Edit.of(saved, changed)))
}
