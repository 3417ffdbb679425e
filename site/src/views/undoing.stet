// Offers to undo a step that replaced the log, or much of its format.
import widgets/toasts
import ../workspace { Snapshot }

data Step { notice: Text, before: Snapshot }

// The latest is on offer, and undoing it offers the one before. They last as long as the toast.
var steps: List<Step> = []

// Call this just before making the change.
pub action offer(notice: Text) {
  restart if running

  @steps.push(Step { notice, before: workspace.snapshot() })
  while @steps.last()?.notice is some(latest) and await toasts.show_with_button(latest, "Undo") {
    step = @steps.pop() else panic("a new step would have restarted this")
    workspace.restore(step.before)
  }

  @steps.clear()
}
