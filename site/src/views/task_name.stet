import ../workspace

// The style sheet has this many, from task-0 on.
pub const task_colors = 8

// A task's name after a dot of its color.
pub view TaskName(name: Str) {
  live task = workspace.converted.tasks.find_where(other => other == name) else 0

  <span class="task-name task-{@task % task_colors}">{name}</span>
}
