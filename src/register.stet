// What the coordinator keeps: the cooperative's herds, its pastures, and which of those adjoin.
import calls
import time { Date }
import unicode
import server/private_rows { Private }
import ../share/fleece { Tally }

// A form shows the message that follows each `where`.
pub type Name = Text
  where not it.is_blank() and it.char_count() <= 40, "Enter a name of up to 40 characters."

pub type EarMark = Text where it.char_count() <= 80, "Describe it in up to 80 characters."

pub type Coordinate = Int where -50 <= it <= 50

// Where a pasture is drawn on the sketch map. It has no bearing on which pastures adjoin.
pub data Spot { column: Coordinate, row: Coordinate }

pub data Pasture { name: Name, spot: Spot }

// Two pastures that adjoin. They're kept in order, so a border can't be recorded one way only.
pub data Border { first: Text, second: Text } where first < second

pub data Herd {
  name: Name,
  herder_id: Text?,
  home_id: Text,
  ear_mark: EarMark = "",
  expected: Private<Tally>,  // the newest, which may not have begun. Its owner is the herd's id.
  is_retired: Bool = false,
  last_evening: Date? = none,  // the one during which it was retired, which still waits for it
}

pub data Register {
  herds: Map<Text, Herd> = Map(),        // by id
  pastures: Map<Text, Pasture> = Map(),  // by id
  borders: List<Border> = [],
}

pub fn Register.herd(self, id: Str) -> Herd {
  copy (@herds.get(id) else fail calls.not_found("There's no such herd."))
}

pub fn Register.herd_of(self, user_id: Str) -> Text? {
  claim if result is some(herd_id) { @is_herder(user_id, herd_id) }
  claim if result is none {
    every herd_id, _ in @herds { not @is_herder(user_id, herd_id) }
  }

  for id, herd in @herds {
    if herd.is_kept_by(user_id) { return id }
  }

  none
}

pub fn Register.is_herder(self, user_id: Str, herd_id: Str) -> Bool {
  // The rules and the mutations both call this, so only this claim would notice a slip in it.
  claim result
    == (@herds.get(herd_id) is some(kept)
      and kept.herder_id == some(user_id)
      and not kept.is_retired)

  @herds.get(herd_id) is some(herd) and herd.is_kept_by(user_id)
}

// A retired herd has nobody, whoever's name it's in.
pub fn Register.keeper_of(self, herd_id: Str) -> Text? {
  claim every user_id: Text { (result == some(user_id)) == @is_herder(user_id, herd_id) }

  herd = try @herds.get(herd_id)
  if herd.is_retired { none } else { herd.herder_id }
}

// Whether that evening's board waits for the herd's count.
pub fn Herd.is_due_on(self, day: Date) -> Bool {
  // The board, its promises and the rules all call this, so only this claim would notice a slip.
  claim result == (not @is_retired or @last_evening == some(day))

  not @is_retired or @last_evening == day
}

fn Herd.is_kept_by(self, user_id: Str) -> Bool {
  not @is_retired and @herder_id is some(herder_id) and herder_id == user_id
}

pub fn Register.pasture_name(self, id: Str) -> Text { @pastures.get(id)?.name else "" }

// Whether the herds, the pastures and the borders agree with one another.
pub fn Register.is_sound(self) -> Bool {
  herders = @herds.values().filter(herd => not herd.is_retired).filter_map(herd => herd.herder_id)
  Set.of(herders).size == herders.size
    and @herds.all((id, herd) => @pastures.has(herd.home_id) and herd.expected.owner == id)
    and @borders.all(border => @pastures.has(border.first) and @pastures.has(border.second))
}

pub fn Register.has_distinct_names(self) -> Bool {
  Set.of(@herds.map((_, herd) => unicode.name_key(herd.name))).size == @herds.size
    and Set.of(@pastures.map((_, pasture) => unicode.name_key(pasture.name))).size == @pastures.size
}

// Whether an animal could have wandered from one pasture to the other.
pub fn are_near(borders: [Border], here: Str, there: Str) -> Bool {
  claim result
    == (here == there or any it in borders {
      (it.first, it.second) == (here, there) or (it.second, it.first) == (here, there)
    })

  here == there or borders.any(border => border.joins(here, there))
}

fn Border.joins(self, here: Str, there: Str) -> Bool {
  (@first == here and @second == there) or (@first == there and @second == here)
}

pub fn Register.neighbors_of(self, id: Str) -> List<Text> {
  @pastures.keys().filter(other => other != id and are_near(@borders, id, other))
}

pub fn Register.set_neighbors(edit self, id: Str, neighbors: [Text]) {
  @borders.retain(border => border.first != id and border.second != id)
  for other in Set.of(neighbors) {
    if id < other { @borders.push(Border { first: id, second: other }) }
    if other < id { @borders.push(Border { first: other, second: id }) }
  }
}

pub fn Register.is_free(self, spot: Spot) -> Bool {
  @pastures.all((_, pasture) => pasture.spot != spot)
}

// New pastures fill the map in rows of four, until the coordinator moves them.
pub fn Register.first_free_spot(self) -> Spot? {
  for row in 0..=50 {
    for column in 0..4 {
      if @is_free(Spot { column, row }) { return Spot { column, row } }
    }
  }

  none
}

pub fn is_same_name(first: Str, second: Str) -> Bool {
  unicode.name_key(first) == unicode.name_key(second)
}
