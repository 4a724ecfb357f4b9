// A suggestion that two herders talk.
import calls
import icons { Icon }
import locale
import messages { translate }
import ../../src/board { Board, HerdLine, ShownRuling }
import ../../src/carry { FirstMatch }
import ../../src/leads
import ../../src/reckoning { Suggestion }
import ../../src/returns
import ./fleece_views { Alpaca, color_name }
import ./lookup { has_a_say, herd_in, is_party, keeper }
import ./note_views { HerdNote }
import ./pair_card { BorrowedHerdNotice, PairCard }
import ./wording { day_name }

table Say                                  | text: Literal? {
  talk_to(name: Text)                      | `Talk to {name}`
  should_talk(owner: Text, finder: Text)   | `{owner} should talk to {finder}`
  not_theirs(owner: Text, finder: Text)    | `{finder} doesn''t have {owner}''s`
  look_for(mark: Text)                     | `Look for: {mark}`
  first_matched(day: Text, pastures: Text) | `First matched on {day}, at {pastures}`
  note_of(herd: Text)                      | `With the count for {herd}`
  ruled_out_by(name: Text)                 | `Ruled out by {name}`
}

Say is translated

pub view SuggestionCard(board: Board, suggestion: Suggestion) {
  live owner = herd_in(board, suggestion.pairing.owner_id)
  live finder = herd_in(board, suggestion.pairing.finder_id)
  live is_borrowed = is_party(suggestion.pairing, board.borrowed_herd_id)
  live title = if board.my_herd_id == suggestion.pairing.owner_id {
    say(:talk_to(keeper(@finder)))
  } else if board.my_herd_id == suggestion.pairing.finder_id {
    say(:talk_to(keeper(@owner)))
  } else {
    say(:should_talk(keeper(@owner), keeper(@finder)))
  }

  <PairCard board={board} pairing={suggestion.pairing} animals={suggestion.animals} title={@title}>
    if board.strays.first_where(it => it.pairing == suggestion.pairing) is some(strays) {
      <p class="first-match"><Icon name={icons.calendar_days}/> {described(strays.first_match)}</p>
    }
    if not @owner.ear_mark.is_blank() {
      <p><Icon name={icons.ribbon}/> {say(:look_for(@owner.ear_mark))}</p>
    }
    <SideNote herd={@owner}/>
    <SideNote herd={@finder}/>
    if board.is_open and is_party(suggestion.pairing, board.my_herd_id) and not @is_borrowed {
      <Answer board={board} suggestion={suggestion}/>
    } else if board.is_open and board.is_coordinator {
      if @is_borrowed { <BorrowedHerdNotice/> }
      <div class="row"><RuleOutButton board={board} suggestion={suggestion}/></div>
    }
  </PairCard>
}

// Its writer's name may not show which of the two counts a note came with.
view SideNote(herd: HerdLine) {
  if herd.reported is some(it) and not it.note.is_blank() {
    <small class="muted note-of">{say(:note_of(herd.name))}</small>
  }
  <HerdNote herd={herd}/>
}

fn described(first_match: FirstMatch) -> Text {
  FirstMatch { day, owner_pasture, finder_pasture } = first_match
  pastures = if owner_pasture == finder_pasture {
    owner_pasture
  } else {
    locale.list([owner_pasture, finder_pasture])
  }

  say(:first_matched(day_name(day), pastures))
}

view Answer(board: Board, suggestion: Suggestion) {
  live decision = calls.deciding_on(suggestion)

  <form
    class="row answer"
    on.submit={
      await Server.returns.begin(board.day, @decision.seen, form)
      form.reset()
    }
  >
    if suggestion.animals == 1 {
      <input name="animals" type="hidden" value="1"/>
    } else {
      <label>
        {translate("How many?")}
        <input
          name="animals"
          type="number"
          min="1"
          max={suggestion.animals}
          value={suggestion.animals}
          required
        />
      </label>
    }
    <button class="primary">
      if board.my_herd_id == suggestion.pairing.owner_id {
        {translate("They're back with me")}
      } else {
        {translate("I handed them over")}
      }
    </button>
    <RuleOutButton board={board} suggestion={suggestion}/>
  </form>
}

view RuleOutButton(board: Board, suggestion: Suggestion) {
  live decision = calls.deciding_on(suggestion)

  <button type="button" on.click={await Server.leads.rule_out(board.day, @decision.seen)}>
    if board.my_herd_id == suggestion.pairing.owner_id {
      {translate("They aren't mine")}
    } else {
      {translate("Not the same animals")}
    }
  </button>
}

pub view RulingCard(board: Board, ruling: ShownRuling) {
  live pairing = ruling.pairing
  live owner = keeper(herd_in(board, @pairing.owner_id))
  live finder = keeper(herd_in(board, @pairing.finder_id))

  <li class="card finding">
    <header>
      <div class="party">
        <h3>{say(:not_theirs(@owner, @finder))}</h3>
        <small class="muted">{say(:ruled_out_by(ruling.by))}</small>
      </div>
      <span class="animals"><Alpaca color={@pairing.color}/> {color_name(@pairing.color)}</span>
    </header>
    if board.is_open and has_a_say(board, @pairing) {
      <div class="row">
        <button on.click={await Server.leads.restore(board.day, ruling.id)}>
          {translate("Undo")}
        </button>
      </div>
    }
  </li>
}
