// The first screen, where a herder sends their count.
import messages { translate }
import ../../src/counts
import ./count_card { CountCard }
import ./layout { Shell }
import ./wording { evening_name }

view HomeScreen() at "/" in Shell {
  live sheet = await Server.counts.my_sheet()

  if @sheet is some(sheet) {
    <hgroup><h1>{sheet.herd_name}</h1><p>{evening_name(sheet.day)}</p></hgroup>
    <CountCard key={sheet.day} sheet={sheet}/>
  } else {
    <h1>{translate("You don't have a herd yet")}</h1>
  }
}

// Where the coordinator enters a count that has come by radio, or on foot.
view CountScreen(herd_id: Text) at "/herds/{herd_id}/count" in Shell {
  live sheet = await Server.counts.sheet(herd_id)

  <title>{@sheet.herd_name}</title>
  <hgroup><h1>{@sheet.herd_name}</h1><p>{evening_name(@sheet.day)}</p></hgroup>
  <div class="sheet"><CountCard key={@sheet.day} sheet={@sheet}/></div>
}
