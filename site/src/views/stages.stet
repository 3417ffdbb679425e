// What each stage of the conversion came to.
import ../workspace
import ./wording { counted }

pub view Stages() {
  live lines = workspace.converted.lines
  live jobs = workspace.converted.trace.jobs
  live gaps = workspace.converted.trace.gaps.size
  live incomplete = @jobs.count(job => not job.is_complete())
  live interrupted = @jobs.sum(job => if job.is_complete() { i128(job.interrupted) } else { 0 })

  <dl class="stages">
    <Stage
      name="Read"
      figure={counted(@lines.count(line => line.kind.is_event()), "event")}
      note="from {counted(@lines.size, "line")}"
    />
    <Stage
      name="Unwrapped"
      figure={counted(workspace.converted.clock.wraps().size, "wrap")}
      note="in {counted(workspace.converted.clock.duration(), "tick")}"
    />
    <Stage
      name="Paired"
      figure={counted(@jobs.size, "job")}
      note="{(@jobs.size - @incomplete).with_commas()} complete"
    />
    <Stage name="Subtracted" figure={"{@interrupted}".with_commas()} note="interrupted ticks"/>
    <Stage
      name="Lost"
      figure={counted(@gaps, "gap")}
      note="{counted(@incomplete, "job")} incomplete"
      class.has-loss={@gaps > 0}
    />
  </dl>
}

view Stage(name: Str, figure: Str, note: Str, ...div) {
  <div ...><dt>{name}</dt><dd class="figure">{figure}</dd><dd class="muted">{note}</dd></div>
}
