// A suggestion that two herders talk.
import calls
import messages { translate }
import ../../src/board { Board }
import ../../src/reckoning { Lead }
import ../../src/returns
import ./lookup { herd_in, is_party, keeper }
import ./pair_card { PairCard }

table Say                                | text: Literal? {
  talk_to(name: Text)                    | `Talk to {name}`
  should_talk(owner: Text, finder: Text) | `{owner} should talk to {finder}`
}

Say is translated

pub view LeadCard(board: Board, lead: Lead) {
  live owner = keeper(herd_in(board, lead.pairing.owner_id))
  live finder = keeper(herd_in(board, lead.pairing.finder_id))
  live title = if board.my_herd_id == lead.pairing.owner_id {
    say(:talk_to(@finder))
  } else if board.my_herd_id == lead.pairing.finder_id {
    say(:talk_to(@owner))
  } else {
    say(:should_talk(@owner, @finder))
  }

  <PairCard board={board} pairing={lead.pairing} animals={lead.animals} title={@title}>
    if board.is_open and is_party(lead.pairing, board.my_herd_id) {
      <Answer board={board} lead={lead}/>
    }
  </PairCard>
}

view Answer(board: Board, lead: Lead) {
  live decision = calls.deciding_on(lead)

  <form
    class="row answer"
    on.submit={
      await Server.returns.begin(board.day, @decision.seen, form)
      form.reset()
    }
  >
    <label hidden={lead.animals == 1}>
      {translate("How many?")}
      <input name="animals" type="number" min="1" max={lead.animals} value={lead.animals} required/>
    </label>
    <button class="primary">
      if board.my_herd_id == lead.pairing.owner_id {
        {translate("They're back with me")}
      } else {
        {translate("I handed them over")}
      }
    </button>
  </form>
}
