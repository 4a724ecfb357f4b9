// The form for a herd's evening count.
import editing { Draft }
import locale
import messages { translate }
import ../../share/fleece { Color, Heads }
import ../../src/counts { Report, Sheet }
import ./fleece_views { Difference, TallyFields }

table Say              | text: Literal? {
  expected(heads: Int) | `{heads, number} expected`
}

Say is translated

pub view CountForm(sheet: Sheet, on.close) {
  var draft = Draft.of(sheet.sent?.report).preset((edit new) => {
    if sheet.sent is none { suggest(edit new, sheet) }
  })

  live pastures = in_order(sheet.pastures)

  <form
    class="card"
    edits={edit @draft}
    key={(sheet.day, sheet.herd_id)}
    on.submit={
      await Server.counts.send(sheet.day, sheet.herd_id, form)
      on.close()
    }
  >
    <div>
      <label>
        {translate("Where did they graze?")}
        <select value={edit @draft.pasture_id} required>
          for pasture in @pastures { <option value={pasture.id}>{pasture.name}</option> }
        </select>
      </label>
    </div>
    if sheet.has_returns {
      <p class="alert warning">
        {translate(
          "Give the numbers as they were before any strays went home. Those returns are recorded already."
        )}
      </p>
    }
    <TallyFields tally={edit @draft.counted}>
      view hint(color, typed) {
        <Hint expected={sheet.expected.of(color)} typed={typed}/>
      }
    </TallyFields>
    <div>
      <label>
        {translate("A note for the neighbors, if you like")}
        <textarea value={edit @draft.note} rows="2"></textarea>
      </label>
    </div>
    <footer>
      <button class="primary">{translate("Send the count")}</button>
      if sheet.sent is not none {
        <button type="button" on.click={on.close()}>{translate("Cancel")}</button>
      }
    </footer>
  </form>
}

// A color that the herd has is left blank, so that nobody sends the expected number uncounted.
fn suggest(edit draft: Draft<Report?>, sheet: Sheet) {
  draft.pasture_id.set(sheet.likely_pasture_id)
  if sheet.expected.white == 0 { draft.counted.white.set(0) }
  if sheet.expected.fawn == 0 { draft.counted.fawn.set(0) }
  if sheet.expected.brown == 0 { draft.counted.brown.set(0) }
  if sheet.expected.gray == 0 { draft.counted.gray.set(0) }
  if sheet.expected.black == 0 { draft.counted.black.set(0) }
  if sheet.expected.spotted == 0 { draft.counted.spotted.set(0) }
}

fn in_order(take pastures: List<counts.PastureChoice>) -> List<counts.PastureChoice> {
  locale.sort_by(edit pastures, pasture => pasture.name)
  pastures
}

view Hint(expected: Heads, typed: Heads?) {
  <small class="hint">
    <span class="muted">{say(:expected(expected))}</span>
    if typed is some(counted) and counted != expected { <Difference by={counted - expected}/> }
  </small>
}
