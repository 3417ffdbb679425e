// Every job, as the export lists it.
import extra/data_table { DataTable, column }
import ../attention
import ../report { job_rows }
import ../workspace
import ./task_name { TaskName }

fn show_job(first_line: Int) {
  attention.choose_job(first_line)
  attention.look_at_choice()
}

pub view JobTable() {
  live columns = [
    column("task", "Task", filter: true),
    column("status", "Status", filter: true, also_shows: ["reason"]),
    column("start", "Start"),
    column("end", "End", hidden: true),
    column("length", "Length"),
    column("running", "Running"),
    column("waiting", "Waiting"),
    column("paused", "Paused", hidden: true),
    column("interrupted", "Interrupted", hidden: true),
  ]
  live rows = job_rows(workspace.converted, workspace.format.deadlines)
  live table = data_table.table(@rows, row => "{row.first_line}", @columns, default_sort: "start")

  <DataTable table={@table} label="All jobs" cards={false}>
    view cell(row, field) {
      match field {
        "task" => <button
          class="plain row-link"
          aria-label="Show {row.task} #{row.job}"
          on.click={show_job(row.first_line)}
        >
          <TaskName name={row.task}/><span class="muted">" #{row.job}"</span>
        </button>
        "status" => if row.reason.is_empty() {
          <span class="muted">"Complete"</span>
        } else {
          <span class="badge danger">"Incomplete: {row.reason}"</span>
        }
        else => "{@table.cell_text(row, field).with_commas()}"
      }
    }
  </DataTable>
}
