// The first screen. A herder sends their count here, and sees what has come of it.
import locale
import messages { translate }
import ../../src/account
import ../../src/board { Board, HerdLine }
import ../../src/counts { Sheet }
import ./board_screen { BoardView }
import ./count_card { CountCard }
import ./findings { Findings }
import ./layout { Shell }
import ./lookup { keeper }
import ./run_views { LastLeft }
import ./wording { evening_name, open_until }

table Say                        | text: Literal? {
  awaited_by(names: Text)        | `Animals are missing near you. Your count could help {names}.`
  awaited_from_afar(names: Text) | `Your count could help {names}.`
  unconfirmed(evening: Text)     | `A return from {evening} is waiting for your answer.`
}

Say is translated

view HomeScreen() at "/" in Shell {
  live sheet = await Server.counts.my_sheet()
  live board = await Server.board.if_member()

  match (@sheet, @board) {
    (some(sheet), some(board)) => <MyHerd sheet={sheet} board={board}/>
    (none, some(board)) => <BoardView board={board}/>
    else => {
      <div class="empty">
        <h1>{translate("You don't have a herd yet")}</h1>
        <p>{translate("Tell the coordinator that you've joined. Your herd will appear here.")}</p>
      </div>
    }
  }
}

view MyHerd(sheet: Sheet, board: Board) {
  live hopeful = waiting_on(board, sheet.herd_id)
  live near = @hopeful.filter(herd => board.near_me.has(herd.id)).map(keeper)
  live far = @hopeful.filter(herd => not board.near_me.has(herd.id)).map(keeper)

  <title>{sheet.herd_name}</title>
  <SheetHeading sheet={sheet} board={board}/>
  if not @near.is_empty() {
    <p class="alert warning">{say(:awaited_by(locale.list(@near)))}</p>
  }
  if not @far.is_empty() {
    <p class="alert warning">{say(:awaited_from_afar(locale.list(@far)))}</p>
  }
  for day in board.unconfirmed_days key day {
    <p class="alert warning"><a href="/history/{day}">{say(:unconfirmed(evening_name(day)))}</a></p>
  }
  <div class="halves">
    <CountCard key={sheet.day} sheet={sheet}/>
    <div class="findings mine"><Findings board={board} only_herd={sheet.herd_id}/></div>
  </div>
}

// The herds whose losses this herd's count might clear up.
fn waiting_on(board: Board, herd_id: Str) -> List<HerdLine> {
  losses = board.reckoning.waiting.filter(loss => loss.silent_neighbors.has(herd_id))
  board.herds.filter(herd => losses.any(loss => loss.herd_id == herd.id))
}

// Where the coordinator enters a count that has come by radio, or on foot.
view CountScreen(herd_id: Text) at "/herds/{herd_id}/count" in Shell {
  live sheet = await Server.counts.sheet(herd_id)
  live board = await Server.board.on(none)
  live me = await Server.account.me()

  <title>{@sheet.herd_name}</title>
  <SheetHeading sheet={@sheet} board={@board}/>
  <div class="sheet"><CountCard key={@sheet.day} sheet={@sheet}/></div>
  <a href={if @me.has_herd { "/board" } else { "/" }}>
    {translate("Back to the board")}
  </a>
}

view SheetHeading(sheet: Sheet, board: Board) {
  <hgroup>
    <h1>{sheet.herd_name}</h1>
    <p>"{evening_name(sheet.day)} · {open_until(sheet.day)}"</p>
  </hgroup>
  if board.herds.first_where(it => it.id == sheet.herd_id) is some(herd) { <LastLeft herd={herd}/> }
}
