// Every herd on a board, with how to reach its herder, where it grazed and how its count came out.
import fields
import messages { translate }
import extra/data_table
import ../../share/fleece { Color }
import ../../src/board { Board, HerdLine }
import ./fleece_views { Difference, Swatch, color_name }
import ./lookup { herd_in, pasture_name }
import ./note_views { HerdNote }
import ./pair_card { dial }
import ./run_views { LastLeft, Since }
import ./wording { clock_time }

table Say               | text: Literal? {
  count_for(herd: Text) | `Count for {herd}`
}

Say is translated

data Row { id: Text, name: Text, herder: Text, pasture: Text, at: Moment? }

Row is fields.Fields

fn columns_for(may_count: Bool) -> List<data_table.Column> {
  var columns: List<data_table.Column> = [
    data_table.column("name", translate("Herd")),
    data_table.column("herder", translate("Herder")),
    data_table.column("pasture", translate("Grazed at")),
    data_table.column("outcome", translate("Count"), cell_class: "wrap", has_data: false),
    data_table.column("at", translate("Sent")),
  ]

  if may_count {
    columns.push(data_table.actions_column(translate("Enter count"), width: 150))
  }

  columns
}

pub view HerdTable(board: Board) {
  live rows = board.herds.map(herd => Row {
    id: herd.id,
    name: herd.name,
    herder: herd.herder,
    pasture: if herd.reported is none { "" } else { pasture_name(board, herd.pasture_id) },
    at: herd.reported?.at,
  })

  live columns = columns_for(board.is_coordinator and board.is_open)
  live table =
    data_table.table(@rows, row => row.id, @columns, default_sort: "name", is_paged: false)

  <data_table.Table table={@table} label={translate("Every herd")} class="every-herd">
    view cell(row, field) {
      match field {
        "herder" => <Herder herd={herd_in(board, row.id)}/>
        "outcome" => <Outcome herd={herd_in(board, row.id)}/>
        "at" => {
          if row.at is some(at) { {clock_time(at)} }
        }
        "actions" => {
          <a
            class="button small"
            href="/herds/{row.id}/count"
            aria-label={say(:count_for(row.name))}
          >
            if row.at is none { {translate("Enter count")} } else { {translate("See count")} }
          </a>
        }
        else => "{@table.cell_text(row, field)}"
      }
    }
  </data_table.Table>
}

view Herder(herd: HerdLine) {
  {herd.herder}
  if not herd.phone.is_blank() {
    <a class="phone" href={dial(herd.phone)}>{herd.phone}</a>
  }
}

view Outcome(herd: HerdLine) {
  <span class="outcome">
    if herd.reported is some(reported) {
      off = Color.all.filter(color => reported.differences.of(color) != 0)
      if off.is_empty() { <span class="badge success">{translate("Complete")}</span> }
      for color in off {
        <span>
          <Swatch color={color}/>
          " {color_name(color)} "
          <Difference by={reported.differences.of(color)}/>
          <Since herd={herd} color={color}/>
        </span>
      }
    } else {
      <span class="badge warning">{translate("Hasn't reported")}</span>
    }
  </span>
  <LastLeft herd={herd}/>
  <HerdNote herd={herd}/>
}
