// The result of a conversion. The page draws, sums up and exports nothing but a Trace, so the
// brief's three rules are stated here, on the type.
import ./gaps { Gap, Gaps }
import ./job { Job, Span }

pub type Trace { pub readonly jobs: List<Job>, pub readonly gaps: List<Gap> }
  // No tick on one processor is credited to two tasks.
  claim share_no_tick(@jobs)
  // A job that spans lost events is marked incomplete.
  claim every job in @jobs {
    every gap in @gaps {
      if job.is_complete() {
        job.end.line <= gap.from.line or gap.to.line <= job.start.line
      }
    }
  }
  // Running and paused ticks add up exactly to each complete job's length. An interruption is a
  // pause that the log only implies.
  claim every job in @jobs {
    if job.is_complete() {
      job.running + job.paused + job.interrupted == job.end.tick - job.start.tick
    }
  }

pub spec fn share_no_tick(jobs: [Job]) -> Bool {
  every i, one in jobs {
    every j, other in jobs {
      i == j or every a in one.spans {
        every b in other.spans { not clash(a, b) }
      }
    }
  }
}

// Whether both spans run on the same processor during some tick.
pub spec fn clash(a: Span, b: Span) -> Bool {
  a.state is :running(_) and a.state == b.state and a.from < b.to and b.from < a.to
}

// Some gaps are only noticed after the jobs inside them have finished, so jobs are marked here.
pub fn Trace.new(take jobs: List<Job>, gaps: Gaps) -> Trace {
  proved require share_no_tick(jobs)
  claim result.gaps == gaps.all and result.jobs.size == jobs.size

  // Only a job's status changes, and only if a gap overlaps it.
  claim every at, job in jobs {
    marked = result.jobs[at]
    is_spoiled = any gap in gaps.all {
      job.start.line < gap.to.line and gap.from.line < job.end.line
    }

    (marked.task, marked.start, marked.end) == (job.task, job.start, job.end)
      and marked.spans == job.spans
      and marked.status == if is_spoiled { :spans_loss } else { job.status }
  }

  for at in 0..jobs.size {
    if gaps.any_between(jobs[at].start.line, jobs[at].end.line) { jobs[at].note_loss() }
  }

  Trace { jobs, gaps: gaps.all }
}

// Leaves out each job that starts or finishes on one of these lines, whose times may be wrong.
pub fn Trace.doubt_times(edit self, lines: Set<Int>) {
  claim @gaps == old @gaps and @jobs.size == old @jobs.size
  claim every at, job in old @jobs {
    marked = @jobs[at]
    is_doubted = job.status == :complete and (lines.has(job.start.line) or lines.has(job.end.line))
    (marked.task, marked.start, marked.end) == (job.task, job.start, job.end)
      and marked.spans == job.spans
      and marked.status == if is_doubted { :doubtful_time } else { job.status }
  }

  for at in 0..@jobs.size {
    if lines.has(@jobs[at].start.line) or lines.has(@jobs[at].end.line) {
      @jobs[at].note_doubtful_time()
    }
  }
}
