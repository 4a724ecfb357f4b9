// Generated evenings, on four pastures in a line, checked against the brief's own words.
import server/private_rows { Private }
import ../share/fleece { Differences }
import ./helpers/fixture { full_herd }
import ./matching { Gap }
import ./register { Border, Herd, Pasture, Spot }
import ./runs

type PastureNumber = Int where 1 <= it <= 4
type Off = Int where -3 <= it <= 3

data Grazing {
  home: PastureNumber,
  pasture: PastureNumber,
  white: Off,
  black: Off,
  has_reported: Bool,
  is_retired: Bool,
}

const now = time.parse("2027-03-01T18:00:00-05:00") else panic("that's a moment")
const day = Date.of(2027, 3, 1) else panic("that's a date")

fn state_of(herds: [Grazing]) -> State {
  var db = State { upgraded_on: day }
  db.registers.insert(day, register_of(herds, 4))
  add_counts(edit db, day, herds)
  db
}

// A herd's id is its place in the list.
fn register_of(herds: [Grazing], pastures: PastureNumber) -> Register {
  var register = Register {}
  for number in 1..=pastures {
    register.pastures["{number}"] = Pasture {
      name: "Pasture",
      spot: Spot { column: number, row: 0 },
    }

    if number > 1 {
      register.borders.push(Border { first: "{number - 1}", second: "{number}" })
    }
  }

  for at, herd in herds {
    register.herds["{at}"] = Herd {
      name: "Herd",
      herder_id: none,
      home_id: "{herd.home}",
      expected: Private("{at}", full_herd),
      is_retired: herd.is_retired,
    }
  }

  register
}

fn add_counts(edit db: State, evening: Date, herds: [Grazing]) {
  for at, herd in herds {
    if not herd.has_reported { continue }
    differences = Differences {
      white: herd.white,
      black: herd.black,
      fawn: 0,
      brown: 0,
      gray: 0,
      spotted: 0,
    }

    count = Count {
      pasture_id: "{herd.pasture}",
      counted: Private("{at}", full_herd),
      differences,
      note: "",
      sender_id: "",
      sent_at: now,
    }

    db.counts.insert((evening, "{at}"), count)
  }
}

fn loaded(db: State, evening: Date = day) -> Evening { load(db, access.a_coordinator(), evening) }

// Each answer is given to whichever suggestion is first by then.
type Answer = half_confirm | confirm | rule_out

fn answer_suggestions(edit db: State, answers: [Answer]) {
  for at, answer in answers {
    Suggestion { pairing, .. } = copy (loaded(db).reckoning.suggestions.first() else return)
    begun = Return { pairing, animals: 1, owner_word: "a", finder_word: none }
    match answer {
      :half_confirm => db.returns.insert((day, "{at}"), begun)
      :confirm => db.returns.insert((day, "{at}"), Return { ..begun, finder_word: "b" })
      :rule_out => db.rulings.insert((day, "{at}"), Ruling { pairing, by_id: "a" })
    }
  }
}

fn animals_in(gaps: [Gap], id: Str, color: Color) -> Int {
  gaps.filter(gap => gap.herd_id == id and gap.color == color).sum(gap => Int(gap.animals))
}

test "every missing animal and every extra is in exactly one place" (
  herds: [Grazing; 6],
  answers: [Answer; 3],
) {
  var db = state_of(herds)
  answer_suggestions(edit db, answers)
  shown = loaded(db)
  Reckoning { suggestions, waiting, unexplained, unclaimed, .. } = shown.reckoning
  paired = suggestions
    + shown.saved.returns.map((_, it) => Suggestion { pairing: it.pairing, animals: it.animals })
  for at, herd in herds {
    for (color, off) in [(Color.white, herd.white), (Color.black, herd.black)] {
      (id, counted) = ("{at}", if herd.has_reported { Int(off) } else { 0 })
      of_color = paired.filter(it => it.pairing.color == color)
      coming = of_color.filter(it => it.pairing.owner_id == id).sum(it => Int(it.animals))
      going = of_color.filter(it => it.pairing.finder_id == id).sum(it => Int(it.animals))
      expect coming + animals_in(waiting + unexplained, id, color) == max(0, -counted)
      expect going + animals_in(unclaimed, id, color) == max(0, counted)
    }
  }

  it = shown.totals()
  expect it.missing == it.returned + it.half_confirmed + it.suggested + it.waiting + it.unexplained
}

test "whatever the silent herds report, there are no fewer unexplained losses" (
  herds: [Grazing; 6],
) {
  // One that turns up away from where it was looked for can clear up a loss that wasn't waiting.
  at_home = herds.map(herd => Grazing { ..herd, pasture: herd.home, is_retired: false })
  before = loaded(state_of(at_home)).totals()
  after = loaded(state_of(at_home.map(herd => Grazing { ..herd, has_reported: true }))).totals()
  expect after.unexplained >= before.unexplained and after.waiting == 0
}

test "a cooperative of 300 herds, all on the same few pastures, is reckoned" {
  herds = List.filled_by(300, at => Grazing {
    home: 1,
    pasture: at % 4 + 1,
    white: if at % 2 == 0 { -3 } else { 3 },
    black: 0,
    has_reported: true,
    is_retired: false,
  })

  expect loaded(state_of(herds)).totals().suggested == 450
}

// ## Several evenings

// `pastures` is how many the coordinator leaves on the map, or none if she changes nothing.
data Night { herds: [Grazing; 4], pastures: PastureNumber?, days_later: Int where 1 <= it <= 40 }

// A night's herds as they stood, with the homes and the map that were last recorded.
data Stood { day: Date, herds: List<Grazing>, pastures: PastureNumber }

fn play_nights(edit db: State, nights: [Night]) -> List<Stood> {
  var played = List<Stood>(), evening = day
  for night in nights {
    evening = evening.plus_days(night.days_later) else never
    kept = if night.pastures is none { played.last() } else { none }
    pastures = night.pastures else kept?.pastures else 4
    var herds: List<Grazing> = copy night.herds
    for at in 0..herds.size {
      herds[at].pasture = min(herds[at].pasture, pastures)
      herds[at].home = kept?.herds[at].home else min(herds[at].home, pastures)
      herds[at].is_retired = kept?.herds[at].is_retired else herds[at].is_retired
    }

    if kept is none { db.registers.insert(evening, register_of(herds, pastures)) }
    add_counts(edit db, evening, herds)
    played.push(Stood { day: evening, herds, pastures })
  }

  played
}

// A herd that hasn't reported, with where it last grazed, or else its home again.
data Unheard { id: Text, likely: Int, home: Int }

// Those of the last of these nights.
fn unheard(nights: [Stood]) -> List<Unheard> {
  tonight = nights.last() else panic("there's a night")
  var silent = List<Unheard>()
  for at, herd in tonight.herds {
    if herd.has_reported or herd.is_retired { continue }
    last = nights.last_where(night => night.herds[at].has_reported)?.herds[at].pasture
    likely = if last is some(pasture) and pasture <= tonight.pastures { pasture } else { herd.home }
    silent.push(Unheard { id: "{at}", likely, home: herd.home })
  }

  silent
}

fn beside(loss: Gap, silent: [Unheard]) -> List<Text> {
  here = loss.pasture_id.to_int() else panic("a pasture's id is its number")
  silent.filter(it => min((it.likely - here).abs(), (it.home - here).abs()) <= 1).map(it => it.id)
}

// All the nights are saved before any is loaded, so a later one could wrongly change an earlier.
test "a loss waits for just the silent herds that live, or last grazed, beside it" (
  nights: [Night; 6],
) {
  var db = State {}
  played = play_nights(edit db, nights)
  for at, night in played {
    (shown, silent) = (loaded(db, night.day), unheard(played[..at + 1]))
    expect shown.facts.silent.map(it => (it.herd_id, it.pasture_ids[0]))
      == silent.map(it => (it.id, "{it.likely}"))
    expect shown.reckoning.unexplained.all(loss => beside(loss, silent).is_empty())
    for loss in shown.reckoning.waiting {
      expect loss.silent_neighbors == beside(loss, silent) and not loss.silent_neighbors.is_empty()
    }

    totals = shown.totals()
    expect totals.reported == night.herds.count(herd => herd.has_reported)
    expect totals.herds == night.herds.count(herd => herd.has_reported or not herd.is_retired)
  }
}

// ## Evenings that old releases closed

fn white_at(pasture: PastureNumber, white: Off) -> Grazing {
  Grazing { home: pasture, pasture, white, black: 0, has_reported: true, is_retired: false }
}

test "evenings from before release 4 keep their figures, and the first since opens with what they left" {
  days = day.through(day.plus_days(4) else never)
  (near, apart) = ([white_at(1, -3), white_at(2, 3)], [white_at(1, -3), white_at(4, 3)])
  var db = state_of(near)
  pairing = Pairing { owner_id: "0", finder_id: "1", color: :white }
  db.returns.insert((day, "half"), Return {
    pairing,
    animals: 1,
    owner_word: "a",
    finder_word: none,
  })

  was_near = each(true, false)
  add_counts(edit db, days[2], if was_near { near } else { apart })
  add_counts(edit db, days[3], apart)
  as_they_were = days[..3].map(it => loaded(db, it).reckoning)
  expect days[..3].map(it => loaded(db, it).totals().suggested)
    == [2, 0, if was_near { 3 } else { 0 }]

  db.openings.insert(days[3], opening.worked_out(db, days[3]))
  expect days[..3].map(it => loaded(db, it).reckoning) == as_they_were
  first = loaded(db, days[3])
  totals = first.totals()
  expect (totals.in_earlier_returns, totals.suggested, totals.unexplained)
    == if was_near { (1, 2, 0) } else { (1, 0, 2) }
  expect runs.on(db, first, "0", :white)?.since == day
  expect runs.on(db, loaded(db, days[2]), "0", :white) is none
}

test "an evening that closed before release 6 keeps its matches, and leaves them for the next" {
  var db =
    state_of([white_at(1, -2), white_at(1, -3), white_at(2, -3), white_at(2, 3), white_at(3, 3)])
  next = day.plus_days(1) else never
  db.upgraded_on = each(some(day), some(next), none)
  suggestions = loaded(db).reckoning.suggestions
  expect suggestions.map(it => (it.pairing.owner_id, Int(it.animals))).sorted()
    == if db.upgraded_on == day { [("1", 3), ("2", 3)] } else { [("0", 2), ("1", 1), ("2", 3)] }
  expect opening.worked_out(db, next).suggestions.map(it => it.suggestion()) == suggestions
}
