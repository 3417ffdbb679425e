// Every job, as the export lists it.
import extra/data_table { DataTable, column }
import ../attention
import ../report/job_rows { job_rows }
import ../workspace
import ./task_name { TaskName }
import ./verdict_badge { VerdictBadge }

// A column is left out while it would be blank for want of ready lines or of deadlines.
fn has_something(field: Str, has_responses: Bool, has_deadlines: Bool) -> Bool {
  match field {
    "ready" | "delay" | "response" => has_responses
    "deadline" | "verdict" => has_deadlines
    else => true
  }
}

pub view JobTable() {
  live rows = job_rows(workspace.converted, workspace.format.deadlines)
  live has_responses = @rows.any(row => row.response is not none)
  live has_deadlines = @rows.any(row => row.deadline is not none)
  live columns = [
    column("task", "Task", filter: true),
    column("status", "Status", filter: true, also_shows: ["reason"]),
    column("verdict", "Verdict", filter: true, cell_class: "card-top"),
    column("start", "Start", cell_class: "wide-only"),
    column("end", "End", hidden: true),
    column("length", "Length"),
    column("running", "Running"),
    column("waiting", "Waiting"),
    column("paused", "Paused", hidden: true),
    column("interrupted", "Interrupted", hidden: true),
    column("ready", "Ready", hidden: true),
    column("delay", "Delay"),
    column("response", "Response"),
    column("deadline", "Deadline"),
  ].filter(one => has_something(one.field, @has_responses, @has_deadlines))
  live table = data_table.table(@rows, row => "{row.first_line}", @columns, default_sort: "start")

  <DataTable table={@table} label="All jobs" class="jobs">
    view cell(row, field) {
      match field {
        "task" => <button
          class="plain row-link"
          aria-label="Show {row.task} #{row.job}"
          on.click={attention.show_job(row.first_line)}
        >
          <TaskName name={row.task}/><span class="muted">" #{row.job}"</span>
        </button>
        "status" => if row.reason.is_empty() {
          <span class="muted">"Complete"</span>
        } else {
          <span class="badge danger">"Incomplete: {row.reason}"</span>
        }
        "verdict" => if row.verdict is some(verdict) { <VerdictBadge verdict={verdict}/> }
        else => "{@table.cell_text(row, field).with_commas()}"
      }
    }
  </DataTable>
}
