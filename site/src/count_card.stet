// A herd's count for the open evening: the form until it's sent, and then what was sent.
import calls
import locale
import messages { translate }
import widgets/dialog
import ../../share/fleece { Color }
import ../../src/counts { Sent, Sheet }
import ./count_form { CountForm }
import ./fleece_views { Difference, Swatch, color_name }
import ./note_views { Note }
import ./wording { clock_time }

table Say                         | text: Literal? {
  counted(counted: Int, expected: Int, pasture: Text) | `{counted, number} of {expected, number} counted at {pasture}`
  sent_by(name: Text, time: Text) | `Sent by {name}, {time}`
}

Say is translated

pub view CountCard(sheet: Sheet) {
  var is_correcting = false

  if sheet.sent is some(sent) and not @is_correcting {
    <SentCount sheet={sheet} sent={sent} on.correct={@is_correcting = true}/>
  } else {
    <CountForm sheet={sheet} on.close={@is_correcting = false}/>
  }
}

view SentCount(sheet: Sheet, sent: Sent, on.correct) {
  live report = sent.report
  live decision = calls.deciding_on(@report)
  live pasture = sheet.pastures.first_where(it => it.id == @report.pasture_id)?.name else ""

  <div class="card stack sent-count">
    <hgroup>
      <h2>
        {say(:counted(fleece.total(@report.counted), fleece.total(sheet.expected), @pasture))}
      </h2>
      <p>{say(:sent_by(sent.sender, clock_time(sent.at)))}</p>
    </hgroup>
    <dl class="tally">
      for color in Color.all {
        (counted, expected) = (@report.counted.of(color), sheet.expected.of(color))
        if counted == 0 and expected == 0 { continue }
        <div>
          <dt><Swatch color={color}/> {color_name(color)}</dt>
          <dd>
            <strong>{locale.number(counted)}</strong>
            if counted != expected { <Difference by={counted - expected}/> }
          </dd>
        </div>
      }
    </dl>
    <Note text={@report.note} writer={sent.note_writer}/>
    <div class="row">
      <button on.click={on.correct()}>{translate("Correct the count")}</button>
      <button
        class="ghost"
        on.click={
          if await ask_to_withdraw() {
            await Server.counts.withdraw(sheet.day, sheet.herd_id, @decision.seen)
          }
        }
      >
        {translate("Withdraw")}
      </button>
    </div>
  </div>
}

fn ask_to_withdraw() -> Bool {
  await dialog.confirm(
    translate("Withdraw this count?"),
    detail: translate("The herd will show as not having reported."),
    accept: translate("Withdraw it"),
    is_destructive: true,
  )
}
