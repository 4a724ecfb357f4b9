// One evening, for the whole cooperative.
import locale
import messages { translate }
import time { Date }
import ../../src/board { Board }
import ../../src/evening { Totals }
import ./evening_map { EveningMap }
import ./findings { Findings }
import ./herd_table { HerdTable }
import ./layout { Shell }
import ./wording { evening_name, open_until }

table Say                             | text: Literal? {
  reported(reported: Int, herds: Int) | `{reported} of {herds, plural, one {# herd} other {# herds}} counted`
}

Say is translated

view BoardScreen() at "/board" in Shell {
  live board = await Server.board.on(none)

  <BoardView board={@board}/>
}

view EarlierBoardScreen(day: Date) at "/history/{day}" in Shell {
  live board = await Server.board.on(day)

  <BoardView board={@board}/>
}

pub view BoardView(board: Board) {
  <title>{evening_name(board.day)}</title>
  <hgroup>
    <h1>{evening_name(board.day)}</h1>
    <p>
      {say(:reported(board.totals.reported, board.totals.herds))}
      " · "
      if board.is_open { {open_until(board.day)} } else { {translate("Closed")} }
    </p>
  </hgroup>
  if board.totals.herds > 0 {
    <Evening board={board}/>
  } else {
    <p class="empty">
      {translate("The cooperative has no herds on this evening.")}
      if board.is_coordinator and board.is_open {
        <a class="button primary" href="/herds/new">{translate("Add a herd")}</a>
      }
    </p>
  }
}

view Evening(board: Board) {
  <Figures totals={board.totals}/>
  <div class="halves">
    <div class="findings">
      if board.totals.missing == 0 { <NothingMissing totals={board.totals}/> }
      <Findings board={board}/>
    </div>
    <EveningMap board={board}/>
  </div>
  <section>
    <h2>{translate("Every herd")}</h2>
    <HerdTable board={board}/>
  </section>
}

view Figures(totals: Totals) {
  <dl class="figures">
    <Figure kind="missing" label={translate("Counted short")} animals={totals.missing}/>
    <Figure kind="returned" label={translate("Returned")} animals={totals.returned}/>
    <Figure
      kind="half-confirmed"
      label={translate("Confirmed by one")}
      animals={totals.half_confirmed}
    />
    <Figure
      kind="earlier"
      label={translate("In an earlier return")}
      animals={totals.in_earlier_returns}
    />
    <Figure kind="suggested" label={translate("Probably nearby")} animals={totals.suggested}/>
    <Figure kind="waiting" label={translate("Waiting on a neighbor")} animals={totals.waiting}/>
    <Figure kind="unexplained" label={translate("Unexplained")} animals={totals.unexplained}/>
  </dl>
}

view Figure(kind: Literal, label: Str, animals: Int) {
  <div class="{kind}" class.nil={animals == 0}>
    <dt>{label}</dt><dd>{locale.number(animals)}</dd>
  </div>
}

// All is only said to be well once every herd has reported.
view NothingMissing(totals: Totals) {
  if totals.reported == 0 {
    <p class="empty">{translate("No counts have come in.")}</p>
  } else if totals.reported < totals.herds {
    <p class="empty">{translate("No count so far is short, but some herds haven't reported.")}</p>
  } else {
    <p class="alert success">{translate("Every herd has reported, and no animal is missing.")}</p>
  }
}
