// The stretches where events were lost, and what gave each away.
import fields
import extra/data_table { column }
import ../attention
import ../explanations { explain_loss }
import ../workspace

data GapRow { index: Size, sign: Text, line: Int, from: Int, to: Int }
pub GapRow is fields.Fields

fn gap_row(index: Size) -> GapRow {
  gap = workspace.converted.trace.gaps[index]
  sign = explain_loss(gap.loss, workspace.converted)
  GapRow { index, sign, line: gap.loss.line, from: gap.from.tick, to: gap.to.tick }
}

pub view GapTable() {
  live columns = [
    column("sign", "What shows it", cell_class: "wrap"),
    column("line", "Line"),
    column("from", "From"),
    column("to", "To"),
  ]
  live rows = List.filled_by(workspace.converted.trace.gaps.size, index => gap_row(index))
  live table = data_table.table(@rows, row => "{row.index}", @columns)

  <data_table.Table
    table={@table}
    label="All gaps"
    empty="There's no sign that any events were lost."
  >
    view cell(row, field) {
      if field == "sign" {
        <button class="plain row-link" on.click={attention.show_gap(row.index)}>{row.sign}</button>
      } else {
        "{@table.cell_text(row, field).with_commas()}"
      }
    }
  </data_table.Table>
  if @table.page_count > 1 { <data_table.Footer table={@table}/> }
  <p class="footnote">
    "The counter may have wrapped unseen in a gap, so ticks after one may be too low. That changes no complete job's timings."
  </p>
}
