// The table, with the cells behind the chosen claim lit up.
import fields
import extra/data_table
import ../links/inputs { Input }
import ../selection
import ../tables/table { Table }

// The rows stay in the spreadsheet's order, and each cell is drawn as it was written there.
data Line { position: Int, name: Text }
Line is fields.Fields

// Some cells of one column, by position.
data Lit { row: Int?, column: Int }

// `former` has what the original said in each cell that a revision has changed.
pub view Cells(shown: Table, former: List<List<Text?>>, follows_claim: Bool) {
  live columns = columns_of(shown, former)
  live lines =
    List.filled_by(shown.rows.size, at => Line { position: at, name: shown.rows[at].name })
  live grid = data_table.table(@lines, line => "{line.position}", @columns, is_paged: false)
  live total_width = @columns.sum(column => Int(column.width else 0))
  live subjects = locate(shown, selection.shown_source.map(found => inputs.subjects(found)) else [])
  live backdrop = locate(shown, selection.shown_source.map(found => inputs.backdrop(found)) else [])

  task scroll_to_subject {
    run while follows_claim
    restart on @subjects

    lit = @subjects.first() else return
    row = lit.row else 0
    Window.reveal_row("cells", "{row}")
    await next_draw()
    Window.scroll_into_view("cell-{row}-{lit.column}")
  }

  <data_table.Table
    id="cells"
    table={@grid}
    label="The table"
    cards={false}
    class="pin-first"
    style.max-width="{@total_width + 40}px"
  >
    view cell(line, field) {
      if field.to_int() is some(column) {
        if former_text(former, line.position, column) is some(was) { <del>{was}</del>" " }
        <span
          id="cell-{line.position}-{column}"
          class="cell"
          class.subject={covers(@subjects, shown, line.position, column)}
          class.backdrop={covers(@backdrop, shown, line.position, column)}
        >
          "{shown.rows.get(line.position)?.cells.get(column)?.text else ""}"
        </span>
      } else {
        <span class="row-name">{line.name}</span>
      }
    }
  </data_table.Table>
}

fn columns_of(shown: Table, former: [List<Text?>]) -> List<data_table.Column> {
  heading = shown.key_headings.join(", ")
  room = width(heading, shown.rows.map(row => row.name))
  var columns: List<data_table.Column> = [
    data_table.column("name", heading, sortable: false, width: room),
  ]
  for at, column in shown.columns {
    texts = List.filled_by(
      shown.rows.size,
      row => "{former_text(former, row, at) else ""}{shown.rows[row].cells[at].text}",
    )
    columns.push(
      data_table.column(
        "{at}",
        column.name,
        width: width(column.name, texts),
        numeric: column.is_numeric,
        has_data: false,
      )
    )
  }

  columns
}

// Only the rows in view are drawn, so the browser can't size a column to its longest cell.
fn width(heading: Str, texts: [Text]) -> data_table.Width {
  longest = texts.map(text => text.char_count() * 15 / 2).max() else 0
  (max(longest, heading.char_count() * 6) + 26).clamp(64, 320)
}

fn former_text(former: [List<Text?>], row: Int, column: Int) -> Text? {
  try (try former.get(row)).get(column)
}

fn locate(shown: Table, wanted: [Input]) -> List<Lit> {
  wanted.filter_map(input => {
    column = try shown.position(:column, input.column)
    name = input.row else return Lit { row: none, column }
    Lit { row: try shown.position(:row, name), column }
  })
}

fn covers(lit: [Lit], shown: Table, row: Int, column: Int) -> Bool {
  is_counted = shown.total_row() == row or shown.rows.get(row)?.is_summary == false
  lit.any(it => it.column == column and (it.row == row or (it.row is none and is_counted)))
}
