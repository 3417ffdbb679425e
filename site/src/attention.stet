// What the engineer is looking at: the part of the timeline that's in view, and the job or the gap
// that's chosen.
import ./rules/job { Job }
import ./timeline/viewport { Viewport }
import ./workspace

var zoomed: Viewport? = none

live whole =
  Viewport.whole(workspace.converted.clock.first_tick(), workspace.converted.clock.duration())

// A change that moves the log's ends shows all of it again.
pub live viewport = if @zoomed is some(part) and part.is_part_of(@whole) { part } else { @whole }

pub fn look_at(part: Viewport) { @zoomed = part }
pub fn look_at_all() { @zoomed = none }

// Jobs and gaps are known by their first lines, so a choice outlasts a change to the format.
type Choice = job(first_line: Int) | gap(first_line: Int)

var choice: Choice? = none

live converted_trace = workspace.converted.trace

// Positions in the trace's jobs and gaps.
pub live chosen_job = @converted_trace.jobs.find_where(job => @choice == Choice.job(job.start.line))
pub live chosen_gap = @converted_trace.gaps.find_where(gap => @choice == Choice.gap(gap.from.line))

pub fn choose_job(first_line: Int) { @choice = :job(first_line) }
pub fn choose_gap(index: Size) { @choice = :gap(@converted_trace.gaps[index].from.line) }
pub fn choose_nothing() { @choice = none }

// These choose a job or a gap for someone who's looking at a table, and so they zoom to it too.
pub fn show_job(first_line: Int) {
  choose_job(first_line)
  look_at_choice()
}

pub fn show_first_job(task: Str, fits: fn(Job) -> Bool) {
  for job in @converted_trace.jobs {
    if workspace.converted.tasks[job.task] == task and fits(job) { return show_job(job.start.line) }
  }
}

pub fn show_gap(index: Size) {
  choose_gap(index)
  look_at_choice()
}

// Zooms to what's chosen, and scrolls the timeline into sight.
fn look_at_choice() {
  if @chosen_job is some(index) {
    job = @converted_trace.jobs[index]
    look_at(@whole.around((job.ready() else job.start).tick, job.end.tick))
  } else if @chosen_gap is some(index) {
    gap = @converted_trace.gaps[index]
    look_at(@whole.around(gap.from.tick, gap.to.tick))
  }

  Window.scroll_into_view("timeline")
}

task start_over_with_each_log {
  restart on workspace.log

  look_at_all()
  choose_nothing()
}
