// Answers questions about a board, such as which name goes with an id.
import ../../src/board { Board, HerdLine }
import ../../src/matching { Pairing }

pub fn herd_in(board: Board, id: Str) -> HerdLine {
  copy (board.herds.first_where(herd => herd.id == id) else panic("a board lists all its herds"))
}

pub fn pasture_name(board: Board, id: Str) -> Text {
  board.land.places.first_where(place => place.id == id)?.details.name else ""
}

// Who to talk to about a herd. If its herder has no account, it goes by its own name.
pub fn keeper(herd: HerdLine) -> Text {
  if herd.herder.is_empty() { herd.name } else { herd.herder }
}

pub fn is_party(pairing: Pairing, herd_id: Text?) -> Bool {
  herd_id == pairing.owner_id or herd_id == pairing.finder_id
}

// This only chooses which buttons are drawn. The server decides.
pub fn has_a_say(board: Board, pairing: Pairing) -> Bool {
  board.is_coordinator or is_party(pairing, board.my_herd_id)
}
