// The fourth step, with the things about a customer's scheduler that its log doesn't say.
import ../workspace
import ./number_field { NumberField }
import ./step { Step }

pub view PairingSettings() {
  live format = workspace.format

  <Step number={4} title="Pair the events">
    <p class="muted">
      "A task that starts or resumes interrupts the one that's running. "
      "If a switch is logged as two lines, they may come in either order, this far apart."
    </p>
    <label class="setting">
      "Slack, in ticks"
      <NumberField
        title="Slack, in ticks"
        number={@format.slack}
        least={0}
        may_be_blank={false}
        on.accept={if value is some(slack) { workspace.set_slack(slack) }}
      />
    </label>
    <label>
      <input
        type="checkbox"
        checked={@format.resumes_unpaused}
        on.change={workspace.set_resumes_unpaused(checked)}
      />
      "An interrupted task may resume without a pause"
    </label>
    if @format.resumes_unpaused {
      <p class="warning">"A lost pause can then go unseen, unless the lines are numbered."</p>
    }
    if @format.marks.has(:processor) {
      <label>
        <input
          type="checkbox"
          checked={@format.tasks_migrate}
          on.change={workspace.set_tasks_migrate(checked)}
        />
        "One name on two processors is one task"
      </label>
    }
  </Step>
}
