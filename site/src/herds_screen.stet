// The coordinator's table of the herds, and how many of each color they should have.
import fields
import icons { Icon }
import messages { translate }
import extra/data_table
import ../../share/fleece { Color, Tally }
import ../../src/herds { ListedHerd }
import ./fleece_views { color_name }
import ./layout { Shell }

data Row {
  id: Text,
  name: Text,
  herder: Text,
  home: Text,
  expected: Tally,
  total: Int,
  is_retired: Bool,
  is_waiting: Bool,
}

Row is fields.Fields

fn row_of(herd: ListedHerd) -> Row {
  ListedHerd { id, details, in_force, herder, home } = herd
  Row {
    id,
    name: details.name,
    herder,
    home,
    expected: in_force,
    total: fleece.total(in_force),
    is_retired: details.is_retired,
    is_waiting: details.expected != in_force,
  }
}

view HerdsScreen() at "/herds" in Shell {
  live listed = await Server.herds.list()
  live rows = @listed.map(row_of)
  live columns = [
    data_table.column("name", translate("Herd")),
    data_table.column("herder", translate("Herder")),
    data_table.column("home", translate("Home pasture")),
  ]
    + Color.all.map(color => data_table.column("expected.{color.name}", color_name(color)))
    + [data_table.column("total", translate("Total"))]
  live table = data_table.table(@rows, row => row.id, @columns, default_sort: "name")

  <title>{translate("Herds")}</title>
  <header>
    <hgroup>
      <h1>{translate("Herds")}</h1>
      <p>{translate("Each evening's count is compared with these numbers.")}</p>
    </hgroup>
    <a class="button primary" href="/herds/new">
      <Icon name={icons.plus}/>{translate("Add a herd")}
    </a>
  </header>
  <data_table.DataTable
    table={@table}
    label={translate("Herds")}
    empty={translate("No herds yet.")}
  >
    view cell(row, field) {
      match field {
        "name" => {
          <a class="row-link" href="/herds/{row.id}">{row.name}</a>
          if row.is_retired { " " <span class="badge">{translate("Retired")}</span> }
          if row.is_waiting {
            " " <span class="badge">{translate("New numbers waiting")}</span>
          }
        }
        "herder" if row.herder.is_empty() => <span class="muted">{translate("Nobody")}</span>
        else => "{@table.cell_text(row, field)}"
      }
    }
  </data_table.DataTable>
}
