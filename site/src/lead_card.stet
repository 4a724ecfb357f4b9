// A suggestion that two herders talk.
import messages
import ../../src/board { Board }
import ../../src/reckoning { Lead }
import ./lookup { herd_in, keeper }
import ./pair_card { PairCard }

table Say                                | text: Literal? {
  talk_to(name: Text)                    | `Talk to {name}`
  should_talk(owner: Text, finder: Text) | `{owner} should talk to {finder}`
}

Say is translated

pub view LeadCard(board: Board, lead: Lead) {
  live owner = keeper(herd_in(board, lead.pairing.owner_id))
  live finder = keeper(herd_in(board, lead.pairing.finder_id))
  live title = if board.my_herd_id == lead.pairing.owner_id {
    say(:talk_to(@finder))
  } else if board.my_herd_id == lead.pairing.finder_id {
    say(:talk_to(@owner))
  } else {
    say(:should_talk(@owner, @finder))
  }

  <PairCard board={board} pairing={lead.pairing} animals={lead.animals} title={@title}/>
}
