// Generated evenings, on four pastures in a line, checked against the brief's own words.
import server/private_rows { Private }
import ../share/fleece { Differences }
import ./fixture { full_herd }
import ./matching { Gap }
import ./register { Border, Herd, Pasture, Spot }

type PastureNumber = Int where 1 <= it <= 4
type Off = Int where -3 <= it <= 3

data Grazing { pasture: PastureNumber, white: Off, black: Off, has_reported: Bool }

const now = time.parse("2027-03-01T18:00:00-05:00") else panic("that's a moment")
const day = Date.of(2027, 3, 1) else panic("that's a date")

// A herd's id is its place in the list, and it grazes at home.
fn state_of(herds: [Grazing]) -> State {
  var db = State {}, register = Register {}
  for number in 1..=4 {
    register.pastures["{number}"] = Pasture {
      name: "Pasture",
      spot: Spot { column: number, row: 0 },
    }

    if number > 1 {
      register.borders.push(Border { first: "{number - 1}", second: "{number}" })
    }
  }

  for at, herd in herds {
    (id, home_id, tally) = ("{at}", "{herd.pasture}", Private("{at}", full_herd))
    register.herds[id] = Herd { name: "Herd", herder_id: none, home_id, expected: tally }
    if not herd.has_reported { continue }
    differences = Differences {
      white: herd.white,
      black: herd.black,
      fawn: 0,
      brown: 0,
      gray: 0,
      spotted: 0,
    }

    count = Count {
      pasture_id: home_id,
      counted: tally,
      differences,
      note: "",
      sender_id: "",
      sent_at: now,
    }

    db.counts.insert((day, id), count)
  }

  db.registers.insert(day, register)
  db
}

fn loaded(db: State) -> Evening {
  load(db, access.find_member(db, "julia", 1, now) else never, day)
}

// Each answer is given to whichever lead is first by then.
type Answer = half_confirm | confirm | rule_out

fn answer_leads(edit db: State, answers: [Answer]) {
  for at, answer in answers {
    Lead { pairing, .. } = copy (loaded(db).reckoning.leads.first() else return)
    begun = Return { pairing, animals: 1, owner_word: "a", finder_word: none }
    match answer {
      :half_confirm => db.returns.insert((day, "{at}"), begun)
      :confirm => db.returns.insert((day, "{at}"), Return { ..begun, finder_word: "b" })
      :rule_out => db.dismissals.insert((day, "{at}"), Dismissal { pairing, by_id: "a" })
    }
  }
}

fn animals_in(gaps: [Gap], id: Str, color: Color) -> Int {
  gaps.filter(gap => gap.herd_id == id and gap.color == color).sum(gap => Int(gap.animals))
}

test "every missing animal and every extra is in exactly one place" (
  herds: [Grazing; 6],
  answers: [Answer; 3],
) {
  var db = state_of(herds)
  answer_leads(edit db, answers)
  shown = loaded(db)
  Reckoning { leads, waiting, unexplained, unclaimed } = shown.reckoning
  paired =
    leads + shown.saved.returns.map((_, it) => Lead { pairing: it.pairing, animals: it.animals })
  for at, herd in herds {
    for (color, off) in [(Color.white, herd.white), (Color.black, herd.black)] {
      (id, counted) = ("{at}", if herd.has_reported { Int(off) } else { 0 })
      of_color = paired.filter(it => it.pairing.color == color)
      coming = of_color.filter(it => it.pairing.owner_id == id).sum(it => Int(it.animals))
      going = of_color.filter(it => it.pairing.finder_id == id).sum(it => Int(it.animals))
      expect coming + animals_in(waiting + unexplained, id, color) == max(0, -counted)
      expect going + animals_in(unclaimed, id, color) == max(0, counted)
    }
  }

  it = shown.totals()
  expect it.missing == it.returned + it.half_confirmed + it.suggested + it.waiting + it.unexplained
}

test "whatever the silent herds report, there are no fewer unexplained losses" (
  herds: [Grazing; 6],
) {
  before = loaded(state_of(herds)).totals()
  after = loaded(state_of(herds.map(herd => Grazing { ..herd, has_reported: true }))).totals()
  expect after.unexplained >= before.unexplained and after.waiting == 0
}

test "a cooperative of 300 herds, all on the same few pastures, is reckoned" {
  herds = List.filled_by(300, at => Grazing {
    pasture: at % 4 + 1,
    white: if at % 2 == 0 { -3 } else { 3 },
    black: 0,
    has_reported: true,
  })

  expect loaded(state_of(herds)).totals().suggested == 450
}
