// A return that one herder has confirmed, or both.
import calls { Seen }
import icons { Icon }
import messages { translate }
import ../../src/board { Board, Parties }
import ../../src/carry { Hold }
import ../../src/returns { Handover }
import ./lookup { herd_in, is_party, keeper }
import ./pair_card { BorrowedHerdNotice, PairCard }
import ./wording { day_name }

table Say                             | text: Literal? {
  returned(owner: Text, finder: Text) | `Back with {owner}, from {finder}`
  did_you_get(name: Text)             | `Did {name} bring these back?`
  did_you_give(name: Text)            | `Did you hand these to {name}?`
  waiting_for(name: Text)             | `Waiting for {name} to confirm`
  confirmed(name: Text)               | `{name} confirmed`
  not_confirmed(name: Text)           | `{name} hasn''t confirmed`
  asked_again(name: Text)             | `Saving a new number confirms it. {name} is then asked to confirm it too.`
  begun(day: Text, animals: Int)      | `Begun on {day}, as a return of {animals, number}`
  not_counted(herd: Text)             | `{herd} hasn''t reported, so these aren''t in this evening''s figures.`
}

Say is translated

// The herd whose herder has yet to confirm, or none once both have.
fn awaited_id(handover: Handover) -> Text? {
  match handover.standing {
    :returned => none
    :awaiting(:owner) => handover.pairing.owner_id
    :awaiting(:finder) => handover.pairing.finder_id
  }
}

pub view ReturnCard(board: Board, handover: Handover) {
  live parties = Parties {
    owner: keeper(herd_in(board, handover.pairing.owner_id)),
    finder: keeper(herd_in(board, handover.pairing.finder_id)),
    my_herd_id: board.my_herd_id,
    borrowed_herd_id: board.borrowed_herd_id,
  }

  <PairCard
    board={board}
    pairing={handover.pairing}
    animals={handover.animals}
    title={title(board, @parties, handover)}
  >
    <Words board={board} parties={@parties} handover={handover}/>
  </PairCard>
}

// The animals that a return from an earlier evening holds, which may be fewer than it's for.
pub view HoldCard(board: Board, hold: Hold) {
  live earlier = board.earlier_returns.first_where(it => it.handover.id == hold.id)
  live owner = herd_in(board, hold.strays.pairing.owner_id)

  <PairCard
    board={board}
    pairing={hold.strays.pairing}
    animals={hold.strays.animals}
    title={
      @earlier.map(it => title(board, it.parties, it.handover))
        else translate("Called off on a later evening")
    }
  >
    if @owner.reported is none { <p class="muted">{say(:not_counted(@owner.name))}</p> }
    if @earlier is some(earlier) {
      <p class="begun">
        <Icon name={icons.calendar_days}/>
        {say(:begun(day_name(hold.day), earlier.handover.animals))}
      </p>
      <Words board={board} parties={earlier.parties} handover={earlier.handover}/>
    }
  </PairCard>
}

// Who has confirmed, and the viewer's buttons.
view Words(board: Board, parties: Parties, handover: Handover) {
  var is_correcting = false
  live decision = calls.deciding_on(handover)
  live is_borrowed = awaited_id(handover) is some(herd_id) and parties.borrowed_herd_id == herd_id
  live is_my_turn =
    awaited_id(handover) is some(herd_id) and parties.my_herd_id == herd_id and not @is_borrowed
  live has_a_say = board.is_coordinator or is_party(handover.pairing, parties.my_herd_id)
  live may_correct = board.is_open
    and handover.day == board.day
    and is_party(handover.pairing, parties.my_herd_id)
    and parties.borrowed_herd_id is none
  live other = if parties.my_herd_id == handover.pairing.owner_id {
    parties.finder
  } else {
    parties.owner
  }

  <p class="words">
    <Word given_by={handover.owner_name} expected={parties.owner}/>
    <Word given_by={handover.finder_name} expected={parties.finder}/>
  </p>
  if @is_borrowed { <BorrowedHerdNotice/> }
  if handover.standing is :returned or not @has_a_say { return }
  if @is_correcting {
    <Correction seen={@decision.seen} other={@other} on.close={@is_correcting = false}/>
  } else {
    <div class="row" class.answer={@may_correct}>
      if @is_my_turn {
        <button class="primary" on.click={await Server.returns.confirm(@decision.seen)}>
          {translate("Yes, I confirm")}
        </button>
      }
      if @may_correct {
        <button on.click={@is_correcting = true}>{translate("Correct the number")}</button>
      }
      <button on.click={await Server.returns.call_off(@decision.seen)}>
        if @is_my_turn { {translate("No, that's not right")} } else { {translate("Call it off")} }
      </button>
    </div>
  }
}

view Correction(seen: Seen<Handover>, other: Str, on.close) {
  <form
    class="correction"
    key={seen.value.id}
    on.submit={
      await Server.returns.correct(seen, form)
      on.close()
    }
  >
    <div>
      <label>
        {translate("The right number")}
        // The server tests it, so that any refusal gives the range.
        <input
          name="typed"
          inputmode="numeric"
          autocomplete="off"
          value="{seen.value.animals}"
          autofocus
        />
      </label>
    </div>
    <p class="muted">{say(:asked_again(other))}</p>
    <div class="row">
      <button class="primary">{translate("Save")}</button>
      <button type="button" on.click={on.close()}>{translate("Cancel")}</button>
    </div>
  </form>
}

fn title(board: Board, parties: Parties, handover: Handover) -> Text {
  Parties { owner, finder, my_herd_id, borrowed_herd_id } = parties
  herd_id = awaited_id(handover) else return say(:returned(owner, finder))
  is_owner = herd_id == handover.pairing.owner_id
  if my_herd_id != herd_id {
    return say(:waiting_for(if is_owner { owner } else { finder }))
  }

  if borrowed_herd_id == herd_id { return say(:waiting_for(herd_in(board, herd_id).name)) }
  say(if is_owner { :did_you_get(finder) } else { :did_you_give(owner) })
}

view Word(given_by: Text?, expected: Str) {
  if given_by is some(name) {
    <span class="success"><Icon name={icons.circle_check}/> {say(:confirmed(name))}</span>
  } else {
    <span class="muted"><Icon name={icons.circle_dashed}/> {say(:not_confirmed(expected))}</span>
  }
}
