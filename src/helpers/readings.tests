// What the scenes read back from the server.
import calls { Seen }
import time { Date }
import server/scenarios { Reply, TestClient }
import ../board { Board }
import ../carry { FirstMatch, Strays }
import ../counts { Sheet }
import ../evening { Totals }
import ../history
import ../pastures { Place }
import ../reckoning { Reckoning, Suggestion }
import ../returns { Handover }
import ./fixture { Cooperative, Family }

pub fn tonight(viewer: TestClient) -> Board { viewer.send(Server.board.on(none)) }

// All that the reckoning says, in a few words for each line.
pub fn lines_on(board: Board) -> List<Text> {
  Reckoning { suggestions, waiting, unexplained, unclaimed, .. } = board.reckoning
  var said = List<Text>()
  for hold in board.reckoning.held {
    Strays { pairing, animals, .. } = hold.strays
    (owner, finder) = (name(board, pairing.owner_id), name(board, pairing.finder_id))
    said.push("{finder} holds {animals} {pairing.color.name} for {owner}")
  }

  for suggestion in suggestions {
    (owner, finder) =
      (name(board, suggestion.pairing.owner_id), name(board, suggestion.pairing.finder_id))
    said.push("{owner} asks {finder} for {suggestion.animals} {suggestion.pairing.color.name}")
  }

  for gap in waiting {
    silent = gap.silent_neighbors.map(id => name(board, id)).join(" and ")
    said.push("{name(board, gap.herd_id)} waits on {silent} for {gap.animals} {gap.color.name}")
  }

  for gap in unexplained {
    said.push("{name(board, gap.herd_id)} lost {gap.animals} {gap.color.name}")
  }

  for gap in unclaimed {
    said.push("{name(board, gap.herd_id)} has {gap.animals} spare {gap.color.name}")
  }

  said
}

// The same of the open evening.
pub fn lines(coop: Cooperative) -> List<Text> { lines_on(tonight(coop.julia)) }

fn name(board: Board, herd_id: Str) -> Text {
  copy (board.herds.first_where(herd => herd.id == herd_id) else panic("it isn't listed")).name
}

pub fn first_matches(coop: Cooperative) -> List<Text> {
  tonight(coop.julia).strays.map(it => {
    FirstMatch { day, owner_pasture, finder_pasture } = it.first_match
    "{weekday(day)} at {owner_pasture} and {finder_pasture}"
  })
}

// What the board says of each herd's runs, with the date of a silent herd's last count.
pub fn how_long(board: Board) -> List<Text> {
  board.herds.flat_map(herd => herd.off.map(it => {
    counted = if herd.reported is none { " on {weekday(it.counted_on)}" } else { "" }
    "{herd.name} {it.by} {it.color.name}{counted} since {weekday(it.since)}"
  }))
}

fn weekday(day: Date) -> Str {
  ["Monday", "Tuesday", "Wednesday", "Thursday", "Friday", "Saturday", "Sunday"][day.weekday() - 1]
}

// The figures of each evening in the history, with Sunday's first.
pub fn figures(coop: Cooperative) -> List<Totals> {
  coop.julia.send(Server.history.page(none)).evenings.map(it => it.totals).reversed()
}

// How many are returned, half confirmed and suggested.
pub fn progress(viewer: TestClient) -> (Int, Int, Int) {
  totals = tonight(viewer).totals
  (totals.returned, totals.half_confirmed, totals.suggested)
}

pub fn first_suggestion(board: Board) -> Seen<Suggestion> {
  Seen.of(board.reckoning.suggestions[0])
}

pub fn first_return(viewer: TestClient) -> Seen<Handover> { Seen.of(tonight(viewer).returns[0]) }

pub fn sheet_of(viewer: TestClient, herd_id: Str) -> Sheet {
  viewer.send(Server.counts.sheet(herd_id))
}

pub fn white_on_sheet(family: Family) -> Int {
  sheet_of(family.herder, family.herd_id).expected.white
}

pub fn place_named(coordinator: TestClient, name: Str) -> Place {
  places = coordinator.send(Server.pastures.land()).places
  copy (places.first_where(it => it.details.name == name) else panic("no pasture is {name}"))
}

pub fn is_ok(reply: Reply) -> Bool {
  expect reply.status() < 500
  reply.status() < 300
}
