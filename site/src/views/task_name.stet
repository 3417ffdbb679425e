import ../workspace

// The style sheet has this many, from task-0 on.
pub const task_colors = 8

// A task's name after a dot of its color.
pub view TaskName(task: Size) {
  <span class="task-name task-{task % task_colors}">
    {workspace.converted.tasks.get(task) else ""}
  </span>
}
