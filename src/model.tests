// The proofs say what a mutation may save, and that the board shows what's saved. This plays
// generated calls against the real server and a plain model, to test that each call that should be
// accepted is, and saves what was asked for.
import calls { Seen }
import server/scenarios { TestClient, kill, start, wait }
import ./board { Board }
import ./helpers/actions { change_herd, count, set_white, withdraw_count }
import ./helpers/fixture { Family, add_huanca, cooperative }
import ./helpers/readings { sheet_of, tonight, white_on_sheet }
import ./main { play }
import ./returns

type Herder = rosa | mateo | elena
type Off = Int where -3 <= it <= 3
type Few = Int where 1 <= it <= 2
type Change = Int where -1 <= it <= 1

// A herder who begins a return does so for the first suggestion, and the others answer the last
// return.
type Step =
  | count(Herder, white: Off, at: Herder)
  | withdraw(Herder)
  | begin(Herder, Few)
  | correct(Herder, by: Change)
  | confirm(Herder)
  | call_off(Herder)
  | expect_from_tonight(Herder, white: Change)
  | expect_from_tomorrow(Herder, white: Change)
  | change_ear_mark(Herder)
  | restart

// Each number of white is how many more than 40.
data Counted { white: Int, at: Herder }
data Handed { owner: Herder, finder: Herder, animals: Int, words: List<Herder> }
data Expected { tonight: Int = 0, tomorrow: Int = 0 }

data Model {
  counts: Map<Herder, Counted> = Map(),
  handed: List<Handed> = [],
  expected: List<Expected> = List.filled(3, Expected {}),
}

fn Model.difference(self, herder: Herder) -> Int? {
  (try @counts.get(herder)).white - @expected[Int(herder)].tonight
}

fn Model.would_cover(self, herder: Herder, white: Int) -> Bool {
  @handed.filter(it => it.owner == herder).sum(it => it.animals) <= max(0, -white)
    and @handed.filter(it => it.finder == herder).sum(it => it.animals) <= max(0, white)
}

fn Handed.is_between(self, herder: Herder) -> Bool { herder == @owner or herder == @finder }

fn keeper_of(families: [Family], herd_id: Str) -> Herder {
  Herder.all[families.find_where(it => it.herd_id == herd_id) else panic("nobody keeps it")]
}

fn is_accepted(call: fn() fails calls.CallError) -> Bool {
  call() catch refusal {
    expect refusal.kind is :invalid | :forbidden
    return false
  }

  true
}

fn Model.play(edit self, julia: TestClient, families: [Family], board: Board, step: Step) {
  match step {
    :count(herder, white, at) => {
      (family, pasture_id) = (families[Int(herder)], families[Int(at)].home_id)
      is_sent = is_accepted(() => count(family, white: 40 + white, at: pasture_id))
      expect is_sent == @would_cover(herder, white - @expected[Int(herder)].tonight)
      if is_sent { @counts[herder] = Counted { white, at } }
    }
    :withdraw(herder) => {
      Family { herder: client, herd_id, .. } = families[Int(herder)]
      if sheet_of(client, herd_id).sent is none { return }
      is_gone = is_accepted(() => withdraw_count(client, herd_id))
      expect is_gone == @would_cover(herder, 0)
      if is_gone { _ = @counts.swap_remove(herder) }
    }
    :begin(herder, animals) => @begin(families, board, herder, animals)
    :correct(herder, by) => @correct(families, board, herder, by)
    :confirm(herder) => {
      seen = Seen.of(board.returns.last() else return)
      edit last = @handed[@handed.size - 1]
      is_given = is_accepted(() => families[Int(herder)].herder.send(Server.returns.confirm(seen)))
      expect is_given == (last.is_between(herder) and not last.words.has(herder))
      if is_given { last.words.push(herder) }
    }
    :call_off(herder) => {
      seen = Seen.of(board.returns.last() else return)
      last = copy @handed[@handed.size - 1]
      is_off = is_accepted(() => families[Int(herder)].herder.send(Server.returns.call_off(seen)))
      expect is_off == (last.is_between(herder) and last.words.size == 1)
      if is_off { _ = @handed.pop() }
    }
    :expect_from_tonight(herder, white) => {
      herd_id = families[Int(herder)].herd_id
      is_set = is_accepted(() => set_white(julia, herd_id, 40 + white, :tonight))
      expect is_set
        == (@counts.get(herder) is not some(counted) or @would_cover(herder, counted.white - white))
      if is_set {
        @expected[Int(herder)] = Expected { tonight: white, tomorrow: white }
      }
    }
    :expect_from_tomorrow(herder, white) => {
      set_white(julia, families[Int(herder)].herd_id, 40 + white, :tomorrow)
      @expected[Int(herder)].tomorrow = white
    }
    :change_ear_mark(herder) => {
      change_herd(julia, families[Int(herder)].herd_id, herd => herd.ear_mark += "!")
    }
    :restart => {
      kill()
      start([])
    }
  }
}

fn Model.begin(edit self, families: [Family], board: Board, herder: Herder, animals: Few) {
  suggestion = board.reckoning.suggestions.first() else return
  (owner, finder) = (
    keeper_of(families, suggestion.pairing.owner_id),
    keeper_of(families, suggestion.pairing.finder_id),
  )
  begun = Handed { owner, finder, animals, words: [herder] }
  is_given = is_accepted(
    () => families[Int(herder)].herder.send(
      Server.returns.begin(board.day, Seen.of(suggestion), animals)
    )
  )

  // If the other herder has begun one, this answers it.
  theirs = @handed.find_where(
    it => (it.owner, it.finder) == (owner, finder)
      and it.words.size == 1
      and not it.words.has(herder)
  )
  if theirs is some(at) {
    expect is_given == (begun.is_between(herder) and animals == @handed[at].animals)
    if is_given { @handed[at].words.push(herder) }
  } else {
    expect is_given == (begun.is_between(herder) and animals <= suggestion.animals)
    if is_given { @handed.push(begun) }
  }
}

fn Model.correct(edit self, families: [Family], board: Board, herder: Herder, by: Change) {
  shown = board.returns.last() else return
  edit last = @handed[@handed.size - 1]
  animals = last.animals + by
  suggested =
    board.reckoning.suggestions.filter(it => it.pairing == shown.pairing).sum(it => Int(it.animals))
  correcting = Server.returns.correct(Seen.of(shown), "{animals}")
  is_saved = is_accepted(() => families[Int(herder)].herder.send(correcting))
  expect is_saved
    == (last.is_between(herder)
      and last.words.size == 1
      and 1 <= animals <= last.animals + suggested)
  if is_saved and by != 0 { (last.animals, last.words) = (animals, [herder]) }
}

fn Model.expect_shown(self, families: [Family], board: Board) {
  for herder in Herder.all {
    line = board.herds.first_where(it => it.id == families[Int(herder)].herd_id)
      else panic("it isn't listed")
    counted = @counts.get(herder)
    expect line.reported.map(it => Int(it.differences.white)) == @difference(herder)
    expect white_on_sheet(families[Int(herder)]) == 40 + @expected[Int(herder)].tonight
    expect line.pasture_id == families[Int(counted?.at else herder)].home_id
  }

  expect board.returns.map(
    it => (
      keeper_of(families, it.pairing.owner_id),
      keeper_of(families, it.pairing.finder_id),
      Int(it.animals),
      it.standing is :returned,
    )
  ) == @handed.map(it => (it.owner, it.finder, it.animals, it.words.size == 2))
  it = board.totals
  expect it.missing == Herder.all.sum(herder => max(0, -(@difference(herder) else 0)))
  expect it.missing == it.returned + it.half_confirmed + it.suggested + it.waiting + it.unexplained
}

test "the server agrees with a plain model of an evening" (steps: [Step; 36]) with scenarios {
  set_time_limit(5m)
  play(() => {
    coop = cooperative()
    _ = add_huanca(coop)
    families = [coop.rosa, coop.mateo, coop.elena]
    var model = Model {}, board = tonight(coop.julia)

    // Random counts seldom make a suggestion, so the evening starts with some.
    opening: List<Step> = [:count(:rosa, -3, :rosa), :count(:mateo, 3, :mateo), :begin(:rosa, 1)]
    for step in opening + steps {
      model.play(coop.julia, families, board, step)
      board = tonight(coop.julia)
      model.expect_shown(families, board)
    }

    // The next evening starts afresh, and its counts leave this one as it was.
    wait(24h)
    expect tonight(coop.julia).totals.reported == 0 and tonight(coop.julia).returns.is_empty()
    expect families.map(white_on_sheet) == model.expected.map(it => 40 + it.tomorrow)
    count(coop.elena, white: 39)
    expect coop.julia.send(Server.board.on(board.day)) == Board { ..board, is_open: false }
  })
}
