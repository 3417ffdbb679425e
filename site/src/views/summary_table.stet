// Each task's timings.
import extra/data_table { column }
import ../attention
import ../report/task_rows { TaskRow, task_rows }
import ../workspace
import ./response_table { ResponseTable }
import ./still_ready_list { StillReadyList }
import ./task_name { TaskName }

pub view SummaryTable() {
  live columns = [
    column("task", "Task"),
    column("complete", "Complete"),
    column("left_out", "Left out"),
    column("least_running", "Min run"),
    column("mean_running", "Mean run"),
    column("most_running", "Max run"),
    column("mean_waiting", "Mean wait"),
    column("most_waiting", "Max wait"),
    column("longest", "Longest"),
  ]
  live rows = task_rows(workspace.converted, workspace.format.deadlines)
  live table = data_table.table(@rows, row => row.task, @columns)

  <StillReadyList/>
  <ResponseTable tasks={@rows}/>
  <data_table.Table table={@table} label="Summary by task" class="pin-first" cards={false}>
    view cell(row, field) {
      match field {
        "task" => <TaskName name={row.task}/>
        "left_out" => <span class.danger={row.left_out > 0}>{row.left_out.with_commas()}</span>
        "mean_running" => "{mean_text(row.mean_running)}"
        "mean_waiting" => "{mean_text(row.mean_waiting)}"
        "longest" => if row.longest is some(ticks) {
          <button
            class="link"
            aria-label="Show the longest job of {row.task}"
            on.click={show_longest(row)}
          >
            {ticks.with_commas()}
          </button>
        }
        else => "{@table.cell_text(row, field).with_commas()}"
      }
    }
  </data_table.Table>
  if @table.page_count > 1 { <data_table.Footer table={@table}/> }
  <p class="footnote">
    "Times are in ticks, and only complete jobs count. A job waits while it's paused or interrupted."
  </p>
}

fn show_longest(row: TaskRow) {
  attention.show_first_job(row.task, job => job.is_complete() and job.length() == row.longest)
}

fn mean_text(mean: F64?) -> Text { mean?.to_fixed(1).with_commas() else "" }
