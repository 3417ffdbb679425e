// The fifth step, in which the engineer says how soon each task has to respond.
import ../workspace
import ./number_field { NumberField }
import ./step { Step }

pub view DeadlineSettings() {
  live in_log =
    Set.of(workspace.converted.tasks + workspace.converted.still_ready.map(ready => ready.task))
  live tasks =
    @in_log.keys() + workspace.format.deadlines.keys().filter(task => not @in_log.has(task))

  <Step number={5} title="Set the deadlines">
    <p class="muted">
      "A job is late if it takes more ticks than this from its ready to its finish."
    </p>
    <div class="deadlines">
      for task in @tasks row_height 34 {
        <div class="deadline setting">
          <span title={task}>
            {task}
            if not @in_log.has(task) { <small class="muted">" not in this log"</small> }
          </span>
          <NumberField
            title="Deadline of {task}"
            number={workspace.format.deadlines.get(task)}
            least={1}
            aria-label="Deadline of {task}"
            placeholder="None"
            on.accept={workspace.set_deadline(task, value)}
          />
        </div>
      }
    </div>
  </Step>
}
