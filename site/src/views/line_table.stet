// How each line of the log was read, so that nothing is dropped out of sight.
import fields
import extra/data_table { DataTable, column }
import ../explanations { explain_kind }
import ../workspace

data LineRow { line: Int, text: Text, reading: Text, tick: Int?, is_lost: Bool }
pub LineRow is fields.Fields

fn line_rows() -> List<LineRow> {
  stamps = workspace.converted.clock.by_line
  List.filled_by(stamps.size, at => {
    kind = workspace.converted.lines[at].kind
    LineRow {
      line: at + 1,
      text: workspace.log_lines[at],
      reading: explain_kind(kind),
      tick: stamps[at]?.tick,
      is_lost: kind.sign_of_loss() is not none,
    }
  })
}

pub view LineTable() {
  live columns = [
    column("line", "Line"),
    column("text", "Text", cell_class: "wrap"),
    column("reading", "Read as", filter: true),
    column("tick", "Unwrapped tick"),
  ]
  live rows = line_rows()
  live table = data_table.table(@rows, row => "{row.line}", @columns)

  <DataTable table={@table} label="All lines" cards={false}>
    view cell(row, field) {
      <span class.mono={field == "text"} class.danger={row.is_lost}>
        if field == "tick" {
          "{row.tick?.with_commas() else ""}"
        } else {
          "{@table.cell_text(row, field)}"
        }
      </span>
    }
  </DataTable>
}
