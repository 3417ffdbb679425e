// The part of the summary that says which tasks were late.
import extra/data_table { column }
import ../attention
import ../report/task_rows { TaskRow }
import ./task_name { TaskName }

// It has the tasks that have a response or a deadline, and isn't drawn if none has.
pub view ResponseTable(tasks: List<TaskRow>) {
  live rows = tasks.filter(row => row.most_response is not none or row.deadline is not none)
  live responses = [column("most_delay", "Max delay"), column("most_response", "Max response")]
  live verdicts = [
    column("deadline", "Deadline"),
    column("met", "Met"),
    column("missed", "Missed"),
    column("unknown", "Unknown"),
  ]
  live columns = [column("task", "Task")]
    + @responses.filter(_ => @rows.any(row => row.most_response is not none))
    + @verdicts.filter(_ => @rows.any(row => row.deadline is not none))
  live table = data_table.table(@rows, row => row.task, @columns)

  if not @rows.is_empty() {
    <div class="responses">
      <data_table.Table table={@table} label="Responses by task">
        view cell(row, field) {
          match field {
            "task" => <TaskName name={row.task}/>
            "most_response" => if row.most_response is some(ticks) {
              <button
                class="link"
                aria-label="Show the worst response of {row.task}"
                on.click={show_worst(row)}
              >
                {ticks.with_commas()}
              </button>
            }
            "missed" => if row.missed is some(count) {
              <span class.danger={count > 0}>{count.with_commas()}</span>
            }
            else => "{@table.cell_text(row, field).with_commas()}"
          }
        }
      </data_table.Table>
      if @table.page_count > 1 { <data_table.Footer table={@table}/> }
      <p class="footnote">
        "A job's delay runs from its ready to its start, and its response from its ready to its finish."
      </p>
    </div>
  }
}

fn show_worst(row: TaskRow) {
  attention.show_first_job(row.task, job => job.response() == row.most_response)
}
