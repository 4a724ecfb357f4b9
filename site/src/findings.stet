// What an evening's counts add up to, for the whole cooperative or for one herd.
import locale
import messages { translate }
import ../../src/board { Board }
import ../../src/matching { Gap, Pairing }
import ../../src/returns { Handover }
import ./fleece_views { Animals }
import ./lookup { herd_in, is_party, keeper, pasture_name }
import ./note_views { HerdNote }
import ./pair_card { CallLink }
import ./return_card { HoldCard, ReturnCard }
import ./run_views { Since, off_in }
import ./suggestion_card { RulingCard, SuggestionCard }

table Say                   | text: Literal? {
  not_reported(names: Text) | `No count from {names}`
}

Say is translated

pub view Findings(board: Board, only_herd: Text? = none) {
  live suggestions =
    board.reckoning.suggestions.filter(suggestion => concerns(suggestion.pairing, only_herd))
  live handovers = board.returns.filter(handover => concerns(handover.pairing, only_herd))
  live held = board.reckoning.held.filter(hold => concerns(hold.strays.pairing, only_herd))
  live ruled_out = board.ruled_out.filter(it => concerns(it.pairing, only_herd))

  <Returns
    board={board}
    handovers={@handovers.filter(handover => handover.standing is :awaiting(_))}
    kind="half-confirmed"
    title={translate("Confirmed by one herder")}
    detail={translate("These count as returned once the other confirms too.")}
  />
  if not @held.is_empty() {
    <Group
      kind="earlier"
      title={translate("In an earlier return")}
      detail={translate(
        "These are offered to nobody. A return counts on the evening when it began."
      )}
    >
      for hold in @held key hold.id { <HoldCard board={board} hold={hold}/> }
    </Group>
  }
  if not @suggestions.is_empty() {
    <Group
      kind="suggested"
      title={translate("Who should talk to whom")}
      detail={translate("A neighbor has extras of the missing color.")}
    >
      for suggestion in @suggestions key suggestion.pairing {
        <SuggestionCard board={board} suggestion={suggestion}/>
      }
    </Group>
  }
  <Gaps
    board={board}
    gaps={longest_first(board, of_herd(board.reckoning.unexplained, only_herd))}
    kind="unexplained"
    title={translate("Unexplained losses")}
    detail={translate("Every neighbor has reported, and nobody has these to spare.")}
  />
  <Gaps
    board={board}
    gaps={of_herd(board.reckoning.waiting, only_herd)}
    kind="waiting"
    title={translate("Waiting on a neighbor")}
    detail={translate("These may be with a herd that hasn't reported.")}
  />
  <Gaps
    board={board}
    gaps={of_herd(board.reckoning.unclaimed, only_herd)}
    kind="unclaimed"
    title={translate("Unclaimed extras")}
    detail={translate("Nobody nearby has been matched with these.")}
  />
  <Returns
    board={board}
    handovers={@handovers.filter(handover => handover.standing is :returned)}
    kind="returned"
    title={translate("Returned")}
    detail={translate("Both herders have confirmed these.")}
  />
  if not @ruled_out.is_empty() {
    <Group
      kind="ruled-out"
      title={translate("Ruled out")}
      detail={translate("Someone has looked, and these aren't the same animals.")}
    >
      for it in @ruled_out { <RulingCard board={board} ruling={it}/> }
    </Group>
  }
}

fn concerns(pairing: Pairing, herd_id: Text?) -> Bool {
  herd_id is none or is_party(pairing, herd_id)
}

fn of_herd(gaps: [Gap], herd_id: Text?) -> List<Gap> {
  gaps.filter(gap => herd_id is none or herd_id == gap.herd_id)
}

fn longest_first(board: Board, losses: [Gap]) -> List<Gap> {
  losses.sorted_by(loss => off_in(herd_in(board, loss.herd_id), loss.color)?.since else board.day)
}

view Group(kind: Literal, title: Str, detail: Str, children: view()) {
  <div class="group stack {kind}" role="group" aria-label={title}>
    <hgroup><h2>{title}</h2><p>{detail}</p></hgroup>
    <ul class="stack">children()</ul>
  </div>
}

view Returns(board: Board, handovers: List<Handover>, kind: Literal, title: Str, detail: Str) {
  if not handovers.is_empty() {
    <Group kind={kind} title={title} detail={detail}>
      for handover in handovers { <ReturnCard board={board} handover={handover}/> }
    </Group>
  }
}

view Gaps(board: Board, gaps: List<Gap>, kind: Literal, title: Str, detail: Str) {
  if not gaps.is_empty() {
    <Group kind={kind} title={title} detail={detail}>
      for gap in gaps key (gap.herd_id, gap.color) { <GapCard board={board} gap={gap}/> }
    </Group>
  }
}

view GapCard(board: Board, gap: Gap) {
  live herd = herd_in(board, gap.herd_id)
  live silent = gap.silent_neighbors.map(id => herd_in(board, id))

  <li class="card finding">
    <header>
      <div class="party">
        <h3>{keeper(@herd)}</h3>
        <small class="muted">"{@herd.name} · {pasture_name(board, gap.pasture_id)}"</small>
        <Since herd={@herd} color={gap.color}/>
      </div>
      <Animals color={gap.color} count={gap.animals}/>
    </header>
    <HerdNote herd={@herd}/>
    if not @silent.is_empty() {
      <p class="awaited">{say(:not_reported(locale.list(@silent.map(keeper), :disjunction)))}</p>
      <p class="words">
        for neighbor in @silent { <CallLink board={board} herd={neighbor}/> }
      </p>
    }
  </li>
}
