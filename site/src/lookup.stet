// Finds the names that go with a board's ids.
import ../../src/board { Board, HerdLine }

pub fn herd_in(board: Board, id: Str) -> HerdLine {
  copy (board.herds.first_where(herd => herd.id == id) else panic("a board lists all its herds"))
}

pub fn pasture_name(board: Board, id: Str) -> Text {
  board.land.places.first_where(place => place.id == id)?.details.name else ""
}

// Who to talk to about a herd. If its herder has no account, it goes by its own name.
pub fn keeper(herd: HerdLine) -> Text {
  if herd.herder.is_empty() { herd.name } else { herd.herder }
}
