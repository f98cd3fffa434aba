// The assembly map in words, with a row for each sheet.
import fields
import extra/data_table
import /site/src/rules/cell { Side }
import /site/src/rules/poster { Poster }
import /site/src/rules/sheet { Edge, edge }

pub data SheetRow { number: Int, top: Text, left: Text, right: Text, bottom: Text }
pub SheetRow is fields.Fields

pub view SheetTable(poster: Poster) {
  live columns = [data_table.column("number", "Sheet", width: 80)]
    + Side.all.map(side => data_table.column(side.name, side.label, sortable: false, width: 124))

  live rows = List.filled_by(poster.sheets.size, index => row_for(poster, index))
  live table = data_table.table(@rows, row => "{row.number}", @columns, is_paged: false)

  <data_table.Table
    table={@table}
    label="Edges to cut and glue"
    cards={false}
    style.max-height="24rem"
  />
}

fn row_for(poster: Poster, index: Size) -> SheetRow {
  cell = poster.sheets[index]
  SheetRow {
    number: index + 1,
    top: task_for(edge(poster, cell, :top)),
    left: task_for(edge(poster, cell, :left)),
    right: task_for(edge(poster, cell, :right)),
    bottom: task_for(edge(poster, cell, :bottom)),
  }
}

fn task_for(edge: Edge) -> Text {
  match edge {
    :outer => "–"
    :cut(none) => "cut"
    :cut(some(other)) => "cut, over {other}"
    :glue(other) => "glue, under {other}"
  }
}
