// The job or the gap that's chosen, beside the lines that it came from.
import icons { Icon }
import extra/code_view
import ../attention
import ../explanations { explain_loss }
import ../report/job_rows { why_incomplete }
import ../rules/clock { Rate }
import ../rules/deadlines { Deadline, judge }
import ../rules/gaps { Gap }
import ../rules/job { Job }
import ../rules/microseconds { in_microseconds }
import ../workspace
import ./task_name { TaskName, task_colors }
import ./verdict_badge { VerdictBadge }
import ./wording { counted }

const most_lines = 500

pub view Inspector() {
  if attention.chosen_job is some(index) {
    job = workspace.converted.trace.jobs[index]
    <Frame first_line={(job.ready() else job.start).line} last_line={job.end.line}>
      <JobFacts job={job}/>
    </Frame>
  } else if attention.chosen_gap is some(index) {
    gap = workspace.converted.trace.gaps[index]
    <Frame first_line={max(gap.from.line, 1)} last_line={gap.to.line}><GapFacts gap={gap}/></Frame>
  }
}

view Frame(first_line: Int, last_line: Int, children: view()) {
  live end = min(last_line, first_line - 1 + most_lines)

  <section class="inspector" aria-label="Inspector">
    <div class="facts">children()</div>
    <div class="source">
      <code_view.Code
        title="Lines {first_line} to {@end}{if @end < last_line { ", and on to {last_line}" } else { "" }}"
        text={workspace.log_lines[first_line - 1..@end].join("\n")}
        first_number={u32(first_line)}
        wrap={true}
      />
    </div>
    <button
      class="ghost icon small"
      aria-label="Close the inspector"
      on.click={attention.choose_nothing()}
    >
      <Icon name={icons.x}/>
    </button>
  </section>
}

view JobFacts(job: Job) {
  live number = workspace.converted.trace.jobs.count(
    other => other.task == job.task and other.start.line <= job.start.line
  )

  <h2><TaskName name={workspace.converted.tasks[job.task]}/>" #{@number}"</h2>
  <p class="muted">"Ticks {job.start.tick.with_commas()} to {job.end.tick.with_commas()}"</p>
  if job.is_complete() {
    <Breakdown job={job}/>
  } else {
    <p class="danger">"Incomplete: {why_incomplete(job.status)}. It's left out of the summary."</p>
  }
  <Response job={job}/>
  if workspace.format.deadlines.get(workspace.converted.tasks[job.task]) is some(deadline) {
    <p><VerdictBadge verdict={judge(job, deadline)}/>" {why_judged(job, deadline)}"</p>
  }
  if workspace.format.rate is some(rate) { <Microseconds job={job} rate={rate}/> }
}

view Response(job: Job) {
  if job.ready() is some(ready)
      and job.delay() is some(delay)
      and job.response() is some(response) {
    <p class="muted">"Ready at tick {ready.tick.with_commas()}, on line {ready.line}"</p>
    <p class="sum">
      <Term ticks={delay} name="delay"/>" + "
      <Term ticks={job.running} name="running"/>" + "
      <Term ticks={job.waiting()} name="waiting"/>" = "
      <Term ticks={response} name="response"/>
    </p>
  } else {
    <p class="muted">"It has no response, since {why_no_response(job)}."</p>
  }
}

fn why_no_response(job: Job) -> Str {
  if not job.is_complete() {
    "it's incomplete"
  } else if job.request is :in_doubt {
    "a gap before its start may hide its ready, or an earlier one"
  } else {
    "no ready line asked for it"
  }
}

fn why_judged(job: Job, deadline: Deadline) -> Text {
  limit = "the deadline of {counted(deadline, "tick")}"
  match judge(job, deadline) {
    :met => "Its response is within {limit}."
    :missed if job.response() is none => "Its length alone is over {limit}."
    :missed => "Its response is over {limit}."
    :unknown => "It may or may not have kept to {limit}."
  }
}

view Breakdown(job: Job) {
  <div class="breakdown task-{job.task % task_colors}" aria-hidden="true">
    <span class="running" style.flex-grow={job.running}></span>
    <span class="interrupted" style.flex-grow={job.interrupted}></span>
    <span class="paused" style.flex-grow={job.paused}></span>
  </div>
  <p class="sum">
    <Term ticks={job.running} name="running"/>" + "
    <Term ticks={job.interrupted} name="interrupted"/>" + "
    <Term ticks={job.paused} name="paused"/>" = "
    <Term ticks={job.length()} name="in all"/>
  </p>
}

view Term(ticks: Int, name: Str) {
  <span class="term"><b>{ticks.with_commas()}</b><small class="muted">" {name}"</small></span>
}

view Microseconds(job: Job, rate: Rate) {
  at_rate = "At {counted(rate, "tick")} per second"

  match in_microseconds(job, rate) {
    :converted(figures) => <div class="microseconds">
      <p class="muted">{at_rate}</p>
      <Figure microseconds={figures.length} name="in all"/>
      <Figure microseconds={figures.running} name="running"/>
      <Figure microseconds={figures.waiting} name="waiting"/>
      <Figure microseconds={figures.paused} name="paused"/>
      <Figure microseconds={figures.interrupted} name="interrupted"/>
      if figures.delay is some(delay) { <Figure microseconds={delay} name="delay"/> }
      if figures.response is some(response) { <Figure microseconds={response} name="response"/> }
    </div>
    :too_long => <div class="microseconds">
      <p class="warning">"{at_rate}, it's too long to convert to microseconds."</p>
    </div>
    :incomplete => {}
  }
}

view Figure(microseconds: Int, name: Str) {
  <span class="term">
    <b>"{microseconds.with_commas()} µs"</b><small class="muted">" {name}"</small>
  </span>
}

view GapFacts(gap: Gap) {
  live spoiled =
    workspace.converted.trace.jobs.count(job => gap.falls_between(job.start.line, job.end.line))

  <h2 class="danger">"Events were lost"</h2>
  <p class="muted">
    "Somewhere in ticks {gap.from.tick.with_commas()} to {gap.to.tick.with_commas()}"
  </p>
  <p>"Line {gap.loss.line}: {explain_loss(gap.loss, workspace.converted)}."</p>
  <p>"It overlaps {counted(@spoiled, "job")}."</p>
}
