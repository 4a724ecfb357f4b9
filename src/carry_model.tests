// Plays several evenings of generated calls against the real server, and against a plain model of
// the ticket's words. Only white is counted. The model takes the server's word for which new
// matches are made, once it has seen that they're allowed and that no more could be.
import calls { Seen }
import server/scenarios { kill, start, wait }
import ./account { signed_in }
import ./board { Board }
import ./helpers/actions { count, withdraw_count }
import ./helpers/fixture { Cooperative, Family, cooperative }
import ./helpers/readings { sheet_of, tonight }
import ./leads
import ./main { play }
import ./matching
import ./returns { Handover }

// These are in the order of their herds' names: Condori, Mamani and Quispe.
type Herder = elena | mateo | rosa

// Each of the first three is the home of the herder in the same place.
type Pasture = spring | ridge | lake | pampa
type Off = Int where -4 <= it <= 4
type Pick = Int where 0 <= it <= 2
type Few = Int where 1 <= it <= 2
type Change = Int where -1 <= it <= 1
type Grazed = Pasture?

// On the next evening, those who `repeat` send their last counts again, from those pastures.
type Step =
  | count(Herder, Off, Pasture)
  | drift(Herder, by: Change)
  | withdraw(Herder)
  | begin(Pick, Few)
  | correct(Pick, to: Pick)
  | confirm(Pick)
  | call_off(Pick)
  | rule_out(Pick)
  | restore(Pick)
  | next_evening(repeat: [Grazed; 3])
  | restart

type Pair = (Herder, Herder)
data Counted { off: Int, at: Pasture }
data Offer { pair: Pair, animals: Int, first: Int }

// `holds` is how many it came into this evening with, and `in_count` how many of each herd's last
// count are in it. `were_carried` says of each animal whether it came out of a carried suggestion.
data Handed {
  shown: Handover,
  offer: Offer,
  begun: Int,
  holds: Int,
  were_carried: List<Bool>,
  in_count: List<Int> = List.filled(3, 0),
  confirmed: Int? = none,
  is_off: Bool = false,
}

data Run { off: Int, since: Int }

// Evenings are numbered from 0. `carried`, `old_rulings` and `runs` are from the evening before.
data Model {
  evening: Int = 0,
  counts: Map<Herder, Counted> = Map(),
  last_sent: List<Int> = [-2, 4, -3],
  handed: List<Handed> = [],
  carried: List<Offer> = [],
  old_rulings: List<Pair> = [],
  new_rulings: List<Pair> = [],
  runs: Map<Herder, Run> = Map(),
}

// `left` is what each herd that has reported is still off by.
data Outcome {
  left: Map<Herder, Int>,
  held: Map<Text, Int> = Map(),
  suggested: List<Offer> = [],
  kept: List<Offer> = [],
}

fn are_near(here: Pasture, there: Pasture) -> Bool {
  here == there or (here != :pampa and there != :pampa and (here == :ridge or there == :ridge))
}

fn Outcome.fits(self, pair: Pair, most: Int) -> Int {
  short = @left.get(pair.0).map(off => -off) else most
  max(0, min(most, min(short, @left.get(pair.1) else most)))
}

fn Outcome.use_up(edit self, pair: Pair, animals: Int) {
  if @left.get(pair.0) is some(off) { @left[pair.0] = off + animals }
  if @left.get(pair.1) is some(off) { @left[pair.1] = off - animals }
}

fn Model.rulings(self) -> Set<Pair> {
  Set.of(
    @new_rulings + @old_rulings.filter(((_, finder)) => {
      @counts.get(finder) is not some(counted) or 0 < counted.off <= @not_new(finder)
    })
  )
}

// What the finder was last left with after returns, and what those that came off it still hold.
fn Model.not_new(self, finder: Herder) -> Int {
  last = @runs.get(finder) else return 0
  held = @take_returns().held
  returned = @handed.filter(it => it.confirmed == @evening and it.offer.pair.1 == finder)
  (@less_returned(finder, last)?.off else 0) + returned.sum(it => held.get(it.shown.id) else 0)
}

fn Model.own(self) -> List<Handed> { @handed.filter(it => it.begun == @evening) }

fn Model.earlier(self) -> List<Handed> {
  @handed.filter(it => it.begun < @evening and it.holds > 0)
}

fn Model.take_returns(self) -> Outcome {
  var outcome = Outcome { left: Map.of(@counts.keys(), it => (it, @counts.get(it)?.off else 0)) }
  for it in @own() { outcome.use_up(it.offer.pair, it.offer.animals) }
  for it in @earlier().sorted_by(it => (it.begun, Int(it.offer.pair.0), Int(it.offer.pair.1))) {
    animals = if it.is_off { 0 } else { outcome.fits(it.offer.pair, it.holds) }
    outcome.use_up(it.offer.pair, animals)
    if animals > 0 { outcome.held[it.shown.id] = animals }
  }

  outcome
}

fn Model.carry_over(self) -> Outcome {
  var outcome = @take_returns()
  offers =
    @carried + @earlier().filter(it => it.is_off).map(it => Offer { ..it.offer, animals: it.holds })
  var seen = @rulings()
  for Offer { pair, first, .. } in offers.sorted_by(
    it => (it.first, Int(it.pair.0), Int(it.pair.1))
  ) {
    if seen.has(pair) { continue }
    seen.add(pair)
    answered = @own().filter(it => it.offer.pair == pair)
    most = offers.filter(it => it.pair == pair).sum(it => it.animals)
      - answered.sum(it => it.were_carried.count(was => was))
    animals = outcome.fits(pair, most)
    if animals == 0 { continue }
    if @counts.has(pair.0) and @counts.has(pair.1) {
      outcome.use_up(pair, animals)
      outcome.suggested.push(Offer { pair, animals, first })
    } else {
      outcome.kept.push(Offer { pair, animals, first })
    }
  }

  outcome
}

fn Model.may_match(self, pair: Pair) -> Bool {
  (some(owner), some(finder)) = (@counts.get(pair.0), @counts.get(pair.1)) else return false
  are_near(owner.at, finder.at) and not @rulings().has(pair)
}

fn Model.outcome(self, coop: Cooperative, board: Board) -> Outcome {
  var outcome = @carry_over()
  for suggestion in board.reckoning.suggestions {
    pair = pair_of(coop, suggestion.pairing)
    at = outcome.suggested.find_where(it => it.pair == pair) else outcome.suggested.size
    if at == outcome.suggested.size {
      outcome.suggested.push(Offer { pair, animals: 0, first: @evening })
    }

    added = suggestion.animals - outcome.suggested[at].animals
    expect added == 0 or (@may_match(pair) and outcome.fits(pair, added) == added)
    outcome.use_up(pair, added)
    outcome.suggested[at].animals += added
  }

  for owner in Herder.all {
    for finder in Herder.all {
      expect not @may_match((owner, finder)) or outcome.fits((owner, finder), 1) == 0
    }
  }

  outcome
}

// What's left of a silent herd's last count, or else the run that its count is in.
fn Model.run(self, herder: Herder) -> Run? {
  earlier = @runs.get(herder)
  counted = @counts.get(herder) else return @less_returned(herder, try earlier)
  if counted.off == 0 { return none }
  goes_on = earlier is some(run) and run.off * counted.off > 0
  Run { off: counted.off, since: if goes_on { earlier?.since else 0 } else { @evening } }
}

fn Model.less_returned(self, herder: Herder, run: Run) -> Run? {
  returned = @handed.filter(it => it.confirmed == @evening).sum(it => it.in_count[Int(herder)])
  off = if run.off < 0 { run.off + returned } else { run.off - returned }
  if off == 0 { none } else { Run { ..run, off } }
}

fn Model.close(edit self, outcome: Outcome) {
  standing = @rulings()
  for edit it in @handed {
    holds = if it.begun == @evening {
      it.offer.animals
    } else {
      outcome.held.get(it.shown.id) else 0
    }

    for herder in [it.offer.pair.0, it.offer.pair.1] {
      if @counts.has(herder) { it.in_count[Int(herder)] = holds }
    }

    it.holds = if it.confirmed is none { holds } else { 0 }
  }

  var runs = Map<Herder, Run>()
  for herder in Herder.all {
    run = @run(herder) else continue
    runs[herder] =
      (if @counts.has(herder) { @less_returned(herder, run) } else { some(run) }) else continue
  }

  var rulings = List<Pair>()
  for pair in standing {
    if (runs.get(pair.1)?.off else 0) > 0 { rulings.push(pair) }
  }

  self = Model {
    evening: @evening + 1,
    last_sent: @last_sent,
    handed: @handed,
    carried: outcome.suggested + outcome.kept,
    old_rulings: rulings,
    runs,
  }
}

fn family_of(coop: Cooperative, herder: Herder) -> Family {
  [coop.elena, coop.mateo, coop.rosa][Int(herder)]
}

fn keeper_of(coop: Cooperative, herd_id: Str) -> Herder {
  Herder.all.first_where(it => family_of(coop, it).herd_id == herd_id) else panic("nobody keeps it")
}

fn pair_of(coop: Cooperative, pairing: matching.Pairing) -> Pair {
  (keeper_of(coop, pairing.owner_id), keeper_of(coop, pairing.finder_id))
}

fn picked<T: Copy + Owned>(items: [T], pick: Pick) -> T? {
  if items.is_empty() { none } else { items[pick % items.size] }
}

// Whether this evening's returns would still have their animals.
fn Model.covers(self, herder: Herder, off: Int) -> Bool {
  @own().filter(it => it.offer.pair.0 == herder).sum(it => it.offer.animals) <= max(0, -off)
    and @own().filter(it => it.offer.pair.1 == herder).sum(it => it.offer.animals) <= max(0, off)
}

fn Model.count(edit self, coop: Cooperative, herder: Herder, off: Int, at: Pasture) {
  if not @covers(herder, off) { return }
  pasture_id = if at is :pampa {
    coop.far_pampa_id
  } else {
    family_of(coop, Herder.all[Int(at)]).home_id
  }

  count(family_of(coop, herder), white: 40 + off, at: pasture_id)
  if off > max(0, @counts.get(herder)?.off else 0) { @new_rulings.retain(pair => pair.1 != herder) }
  @counts[herder] = Counted { off, at }
  @last_sent[Int(herder)] = off
}

fn offered(outcome: Outcome, pair: Pair) -> Int {
  outcome.suggested.filter(it => it.pair == pair).sum(it => it.animals)
}

fn Model.correct(edit self, coop: Cooperative, board: Board, at: Int, animals: Int) {
  var it = copy @handed[at]
  pair = it.offer.pair
  (carried, suggested) = (offered(@carry_over(), pair), offered(@outcome(coop, board), pair))
  (finder, most) = (family_of(coop, pair.1).herder, it.offer.animals + suggested)
  correcting = Server.returns.correct(Seen.of(it.shown), "{animals}")
  if animals > most {
    expect finder.send(correcting) fails e and e.message.ends_with("from 1 to {most}.")
    return
  }

  finder.send(correcting)
  it.were_carried.sort_by(was => was != (it.offer.first < @evening))
  it.were_carried.append(List.filled_by(suggested, place => place < carried))
  it.were_carried.truncate(animals)
  (it.offer.animals, it.shown.animals) = (animals, animals)
  @handed[at] = it
}

// The finder always confirms first, and makes the corrections.
fn Model.play(edit self, coop: Cooperative, board: Board, step: Step) {
  unfinished = List
    .filled_by(@handed.size, at => at)
    .filter(at => @handed[at].confirmed is none and not @handed[at].is_off)
  match step {
    :count(herder, off, at) => @count(coop, herder, off, at)
    :drift(herder, by) => {
      @count(coop, herder, @last_sent[Int(herder)] + by, Pasture.all[Int(herder)])
    }
    :withdraw(herder) => {
      Family { herder: client, herd_id, .. } = family_of(coop, herder)
      if sheet_of(client, herd_id).sent is none or not @covers(herder, 0) { return }
      withdraw_count(client, herd_id)
      _ = @counts.swap_remove(herder)
    }
    :begin(pick, few) => {
      suggestion = picked(board.reckoning.suggestions, pick) else return
      (pair, animals) = (pair_of(coop, suggestion.pairing), min(few, suggestion.animals))
      offer = @outcome(coop, board).suggested.first_where(it => it.pair == pair) else never
      family_of(coop, pair.1).herder
        .send(Server.returns.begin(board.day, Seen.of(suggestion), animals))
      shown = tonight(coop.julia).returns.last() else never
      were_carried = List.filled_by(animals, place => place < offered(@carry_over(), pair))
      @handed.push(Handed {
        shown,
        offer: Offer { ..offer, animals },
        begun: @evening,
        holds: 0,
        were_carried,
      })
    }
    :correct(pick, to) => {
      at = picked(unfinished.filter(at => @handed[at].begun == @evening), pick) else return
      @correct(coop, board, at, to + 1)
    }
    :confirm(pick) => {
      edit it = @handed[picked(unfinished, pick) else return]
      family_of(coop, it.offer.pair.0).herder.send(Server.returns.confirm(Seen.of(it.shown)))
      it.confirmed = @evening
    }
    :call_off(pick) => {
      at = picked(unfinished, pick) else return
      coop.julia.send(Server.returns.call_off(Seen.of(@handed[at].shown)))
      if @handed[at].begun == @evening { _ = @handed.remove(at) } else { @handed[at].is_off = true }
    }
    :rule_out(pick) => {
      suggestion = picked(board.reckoning.suggestions, pick) else return
      coop.julia.send(Server.leads.rule_out(board.day, Seen.of(suggestion)))
      @new_rulings.push(pair_of(coop, suggestion.pairing))
    }
    :restore(pick) => {
      ruling = picked(board.ruled_out, pick) else return
      coop.julia.send(Server.leads.restore(board.day, ruling.id))
      @new_rulings.retain(pair => pair != pair_of(coop, ruling.pairing))
      @old_rulings.retain(pair => pair != pair_of(coop, ruling.pairing))
    }
    :next_evening(repeat) => {
      @close(@outcome(coop, board))
      wait(24h)
      for at, herder in Herder.all {
        @count(coop, herder, @last_sent[at], repeat[at] else continue)
      }
    }
    :restart => {
      kill()
      start([])
    }
  }
}

fn Model.expect_shown(self, coop: Cooperative, board: Board) {
  (outcome, shown) = (@outcome(coop, board), board.reckoning)
  number_of = board.day.day_number() - @evening
  expect Map.of(shown.held, it => (it.id, Int(it.strays.animals))) == outcome.held
  expect Set.of(board.strays.map(it => Offer {
    pair: pair_of(coop, it.pairing),
    animals: it.animals,
    first: it.first_match.day.day_number() - number_of,
  })) == Set.of(outcome.suggested)

  expect board.ruled_out.map(it => pair_of(coop, it.pairing)).size
    == @rulings().count(pair => @counts.has(pair.0) and @counts.has(pair.1))

  for line in board.herds {
    herder = keeper_of(coop, line.id)
    expect line.off.first().map(it => Run { off: it.by, since: it.since.day_number() - number_of })
      == @run(herder)
    (lost, waiting) = (animals_of(shown.unexplained, line.id), animals_of(shown.waiting, line.id))
    expect animals_of(shown.unclaimed, line.id) - lost - waiting
      == (outcome.left.get(herder) else 0)
    if outcome.kept.any(it => it.pair.0 == herder) { expect lost == 0 }
  }

  it = board.totals
  expect it.missing
    == it.returned
      + it.half_confirmed
      + it.in_earlier_returns
      + it.suggested
      + it.waiting
      + it.unexplained
}

fn animals_of(gaps: [matching.Gap], herd_id: Str) -> Int {
  gaps.filter(gap => gap.herd_id == herd_id).sum(gap => Int(gap.animals))
}

// A session lasts for 30 days, and a run of this test can too.
fn sign_in_again(edit coop: Cooperative) {
  coop.julia = signed_in("Julia")
  coop.rosa.herder = signed_in("Rosa")
  coop.mateo.herder = signed_in("Mateo")
  coop.elena.herder = signed_in("Elena")
}

fn expect_agreement(steps: [Step]) {
  var coop = cooperative()
  var model = Model {}, board = tonight(coop.julia), closed = List<Board>()
  for step in steps {
    if step is :next_evening(_) {
      closed.push(board)
      if closed.size % 20 == 0 { sign_in_again(edit coop) }
    }

    model.play(coop, board, step)
    board = tonight(coop.julia)
    model.expect_shown(coop, board)
  }

  // Only calling off one of its own returns can change how a closed evening came out.
  for evening, was in closed {
    is_now = coop.julia.send(Server.board.on(was.day))
    begun = model.handed.filter(it => it.begun == evening)
    expect begun.any(it => it.is_off)
      or (is_now.reckoning == was.reckoning and is_now.ruled_out == was.ruled_out)
    expect is_now.totals.returned
      == begun.filter(it => it.confirmed is not none).sum(it => it.offer.animals)
  }
}

// Each round is a few steps and then a new evening.
data Round { steps: [Step; 4], repeat: [Grazed; 3] }

test "the server agrees with a plain model of several evenings" (rounds: [Round; 6])
    with scenarios {
  set_time_limit(5m)

  // Random counts seldom make a suggestion, so the first evening starts with two, and a return.
  opening = Herder.all.map(herder => Step.drift(herder, 0)) + [Step.begin(0, 1)]
  play(
    () => expect_agreement(
      opening + rounds.flat_map(it => it.steps + [Step.next_evening(it.repeat)])
    )
  )
}

type UpToFour = Int where 0 <= it <= 4

// Mateo's and Elena's counts, if they send any, and how many of the three counts are in when a
// return is confirmed.
data Aftermath { over: UpToFour?, short: UpToFour?, confirmed_after: UpToFour }

// Random steps seldom have a ruling meet its finder's return, so here they always do.
test "the server agrees with it on how long a ruling outlasts its finder's returns" (
  handed: [Few; 2],
  evenings: [Aftermath; 3],
) with scenarios {
  set_time_limit(5m)
  var steps: List<Step> = [
    :count(:rosa, -4, :lake),
    :count(:mateo, 4, :ridge),
    :rule_out(0),
    :count(:elena, -4, :spring),
    :begin(0, handed[0]),
    :begin(0, handed[1]),
  ]

  for it in evenings {
    var sent: List<Step> = [:count(:rosa, -4, :lake)]
    if it.over is some(over) { sent.push(:count(:mateo, over, :ridge)) }
    if it.short is some(short) { sent.push(:count(:elena, -short, :spring)) }
    if it.confirmed_after <= sent.size { sent.insert(it.confirmed_after, :confirm(0)) }
    steps.push(:next_evening([none; 3]))
    steps.append(sent)
  }

  play(() => expect_agreement(steps))
}
