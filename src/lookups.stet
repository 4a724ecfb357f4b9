// Questions that the rules, the queries and the mutations all ask of the State.
part of state

// ## The register

// The register as it was last left, on that evening or before it.
pub fn State.register_on(self, day: Date) -> Register {
  claim every saved: Date {
    if @is_last_register(saved, day) { identical(@registers.row(saved), some(result)) }
  }

  claim if (every saved: Date { saved > day or @registers.row(saved) is none }) {
    result.herds.is_empty()
  }

  // This compares the dates itself, since a proof doesn't know which ones `through` would keep.
  for row in @registers.all().reversed() {
    if row.key() <= day { return row.value() }
  }

  Register {}
}

spec fn State.is_last_register(self, saved: Date, day: Date) -> Bool {
  saved <= day
    and @registers.row(saved) is not none
    and (every later: Date {
      if saved < later <= day { @registers.row(later) is none }
    })
}

// The register as that evening found it, which nothing can change once the evening has opened.
pub fn State.register_before(self, day: Date) -> Register {
  // The rules and the mutations both call this, so only this claim would notice a slip in it.
  claim day.plus_days(-1) is not some(eve) or (eve < day and identical(result, @register_on(eve)))

  @register_on(day.plus_days(-1) else return Register {})
}

// The last person who kept the herd during that evening, or none if nobody did at any time.
pub fn State.last_keeper(self, day: Date, herd_id: Str) -> Text? {
  // The rules and the mutations both call this, so only this claim would notice a slip in it.
  claim if @register_on(day).keeper_of(herd_id) is some(at_close) {
    result == at_close
  } else {
    result == @former_keepers.row((day, herd_id))
  }

  @register_on(day).keeper_of(herd_id) else @former_keepers.get((day, herd_id))
}

// Where the herd was last counted before that evening, or its home if that's no longer on the map.
pub fn State.likely_pasture(self, register: Register, herd_id: Str, day: Date) -> Text {
  earlier = @counts.all_with_key(it => it.herd, herd_id).before(day)
  last = earlier.reversed().limit(1).values().first()?.pasture_id
  if last is some(id) and register.pastures.has(id) { return id }
  register.herds.get(herd_id)?.home_id else panic("it's on that register")
}

// ## One evening's rows

pub fn State.returns_on(self, day: Date) -> Map<Text, Return> { rows_on(@returns, day) }

// One evening's rows, by the rest of their key.
pub fn rows_on<T: Copy + Owned, By: store.Indexes<(Date, Text), T>>(
  table: store.Table<(Date, Text), T, store.InMemory, By>,
  day: Date,
) -> Map<Text, T> {
  claim every id: Text { identical(result.get(id), table.row((day, id))) }

  rows = table.all().under(day).to_list()
  prove every (key, row) in rows {
    key.0 == day and identical(table.row((day, key.1)), some(row))
  }

  prove every id: Text {
    if table.row((day, id)) is not none {
      any (key, _) in rows { key.1 == id }
    }
  }

  by_id(rows)
}

fn by_id<T: Copy + Owned>(rows: List<((Date, Text), T)>) -> Map<Text, T> {
  claim every (key, _) in rows { result.has(key.1) }
  claim every id, found in result {
    any (key, row) in rows { key.1 == id and identical(row, found) }
  }

  Map.of(rows, ((key, row)) => (key.1, row))
}

// ## Whether a count covers its returns

// Whether the herd was short of all that it got back that evening, and had all that it handed over.
pub fn State.covers_returns(self, day: Date, herd_id: Str) -> Bool {
  // The rules and the mutations both call this, so only this claim would notice a slip in it.
  claim result == promises.covers(@counts.row((day, herd_id)), @returns_on(day).values(), herd_id)

  (count, begun) = (@counts.get((day, herd_id)), @returns_on(day).values())
  Color.all.all(color => covers_color(count, begun, herd_id, color))
}

fn covers_color(count: Count?, begun: [Return], herd_id: Str, color: Color) -> Bool {
  claim result
    == (promises.covers_color(count, begun, herd_id, color, :short)
      and promises.covers_color(count, begun, herd_id, color, :over))

  difference: Int = count?.differences.of(color) else 0
  of_color = begun.filter(it => it.pairing.color == color)
  got_back = of_color.filter(it => it.pairing.owner_id == herd_id).sum(it => Int(it.animals))
  handed_over = of_color.filter(it => it.pairing.finder_id == herd_id).sum(it => Int(it.animals))
  prove got_back == promises.being_returned(begun, herd_id, color, :short)
  prove handed_over == promises.being_returned(begun, herd_id, color, :over)
  got_back <= max(0, -difference) and handed_over <= max(0, difference)
}
