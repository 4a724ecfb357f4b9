// A return that one herder has confirmed, or both.
import calls
import icons { Icon }
import messages { translate }
import ../../src/board { Board }
import ../../src/returns { Handover }
import ./lookup { has_a_say, herd_in, keeper }
import ./pair_card { BorrowedHerdNotice, PairCard }

table Say                             | text: Literal? {
  returned(owner: Text, finder: Text) | `Back with {owner}, from {finder}`
  did_you_get(name: Text)             | `Did {name} bring these back?`
  did_you_give(name: Text)            | `Did you hand these to {name}?`
  waiting_for(name: Text)             | `Waiting for {name} to confirm`
  confirmed(name: Text)               | `{name} confirmed`
  not_confirmed(name: Text)           | `{name} hasn''t confirmed`
}

Say is translated

// The herd whose herder has yet to confirm, or none once both have.
fn awaited_id(handover: Handover) -> Text? {
  match handover.standing {
    :returned => none
    :awaiting(:owner) => handover.pairing.owner_id
    :awaiting(:finder) => handover.pairing.finder_id
  }
}

pub view ReturnCard(board: Board, handover: Handover) {
  live decision = calls.deciding_on(handover)
  live pairing = handover.pairing
  live is_borrowed = awaited_id(handover) is some(herd_id) and board.borrowed_herd_id == herd_id
  live is_my_turn =
    awaited_id(handover) is some(herd_id) and board.my_herd_id == herd_id and not @is_borrowed

  <PairCard
    board={board}
    pairing={@pairing}
    animals={handover.animals}
    title={title(board, handover)}
  >
    <p class="words">
      <Word given_by={handover.owner_name} expected={keeper(herd_in(board, @pairing.owner_id))}/>
      <Word given_by={handover.finder_name} expected={keeper(herd_in(board, @pairing.finder_id))}/>
    </p>
    if @is_borrowed { <BorrowedHerdNotice/> }
    if handover.standing is :awaiting(_) and has_a_say(board, @pairing) {
      <div class="row">
        if @is_my_turn {
          <button class="primary" on.click={await Server.returns.confirm(@decision.seen)}>
            {translate("Yes, I confirm")}
          </button>
        }
        <button on.click={await Server.returns.call_off(@decision.seen)}>
          if @is_my_turn { {translate("No, that's not right")} } else { {translate("Call it off")} }
        </button>
      </div>
    }
  </PairCard>
}

fn title(board: Board, handover: Handover) -> Text {
  (owner, finder) =
    (herd_in(board, handover.pairing.owner_id), herd_in(board, handover.pairing.finder_id))
  herd_id = awaited_id(handover) else return say(:returned(keeper(owner), keeper(finder)))
  awaited = herd_in(board, herd_id)
  if board.my_herd_id != awaited.id { return say(:waiting_for(keeper(awaited))) }
  if board.borrowed_herd_id == awaited.id { return say(:waiting_for(awaited.name)) }
  if awaited.id == owner.id {
    say(:did_you_get(keeper(finder)))
  } else {
    say(:did_you_give(keeper(owner)))
  }
}

view Word(given_by: Text?, expected: Str) {
  if given_by is some(name) {
    <span class="success"><Icon name={icons.circle_check}/> {say(:confirmed(name))}</span>
  } else {
    <span class="muted"><Icon name={icons.circle_dashed}/> {say(:not_confirmed(expected))}</span>
  }
}
