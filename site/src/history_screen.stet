// The evenings so far, and how each one's missing animals came out.
import fields
import messages { translate }
import time { Date }
import extra/data_table
import ../../src/evening { Totals }
import ../../src/history
import ./layout { Shell }
import ./wording { evening_name }

data Row { day: Date, totals: Totals }

Row is fields.Fields

view HistoryScreen(through: Date? = none) at "/history" in Shell {
  live page = await Server.history.page(through)
  live rows = @page.evenings.map(it => Row { day: it.day, totals: it.totals })
  live columns = [
    data_table.column("day", translate("Evening")),
    data_table.column("totals.reported", translate("Herds counted")),
    data_table.column("totals.missing", translate("Counted short")),
    data_table.column("totals.returned", translate("Returned")),
    data_table.column("totals.in_earlier_returns", translate("In an earlier return")),
    data_table.column("totals.unexplained", translate("Unexplained")),
    data_table.column("unsettled", translate("Not settled"), numeric: true, has_data: false),
  ]
  live table =
    data_table.table(@rows, row => "{row.day}", @columns, default_sort: "-day", is_paged: false)

  <title>{translate("History")}</title>
  <hgroup>
    <h1>{translate("History")}</h1>
    <p>{translate("An animal that stays away is counted short again on each evening.")}</p>
  </hgroup>
  <data_table.Table
    table={@table}
    label={translate("History")}
    empty={translate("No evenings yet.")}
  >
    view cell(row, field) {
      totals = row.totals
      match field {
        "day" => <a class="row-link" href="/history/{row.day}">{evening_name(row.day)}</a>
        "totals.reported" => {
          <span class="badge" class.warning={totals.reported < totals.herds}>
            "{totals.reported} / {totals.herds}"
          </span>
        }
        _ if totals.reported == 0 => <span class="muted">"–"</span>
        "totals.unexplained" if totals.unexplained > 0 => <b class="danger">
          "{totals.unexplained}"
        </b>
        "unsettled" => "{totals.half_confirmed + totals.suggested + totals.waiting}"
        else => "{@table.cell_text(row, field)}"
      }
    }
  </data_table.Table>
  <nav class="row">
    if through is not none { <a href="/history">{translate("Newest evenings")}</a> }
    if @page.older is some(older) {
      <a class="end" href="/history?through={older}">{translate("Older evenings")}</a>
    }
  </nav>
}
