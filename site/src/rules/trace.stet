// The result of a conversion. The page draws, sums up and exports nothing but a Trace, so the
// brief's three rules, and those of responses, are stated here, on the type.
import ./gaps { Gap, Gaps, are_in_order }
import ./job { Job, Request, Span }
import ./requests { Lead }

pub type Trace { pub readonly jobs: List<Job>, pub readonly gaps: List<Gap> }
  // No tick on one processor is credited to two tasks.
  claim share_no_tick(@jobs)
  // A job that spans lost events is marked incomplete.
  claim every job in @jobs {
    every gap in @gaps {
      if job.is_complete() {
        job.end.line <= gap.from.line or gap.to.line <= job.start.line
      }
    }
  }
  // Running and paused ticks add up exactly to each complete job's length. An interruption is a
  // pause that the log only implies.
  claim every job in @jobs {
    if job.is_complete() {
      job.running + job.paused + job.interrupted == job.end.tick - job.start.tick
    }
  }
  // A job's delay, running and waiting ticks add up exactly to its response.
  claim every job in @jobs {
    if job.response() is some(response) {
      job.delay() is some(delay)
        and delay >= 0
        and delay + job.running + job.paused + job.interrupted == response
    }
  }
  // No response reaches across a gap.
  claim every job in @jobs {
    every gap in @gaps {
      if job.request is :seen(ready) { job.end.line <= gap.from.line or gap.to.line <= ready.line }
    }
  }
  claim are_in_order(@gaps)

pub spec fn share_no_tick(jobs: [Job]) -> Bool {
  every i, one in jobs {
    every j, other in jobs {
      i == j or every a in one.spans {
        every b in other.spans { not clash(a, b) }
      }
    }
  }
}

// Whether both spans run on the same processor during some tick.
pub spec fn clash(a: Span, b: Span) -> Bool {
  a.state is :running(_) and a.state == b.state and a.from < b.to and b.from < a.to
}

// Some gaps are only noticed after the jobs inside them have finished, so jobs are marked here.
pub fn Trace.new(take jobs: List<Job>, gaps: Gaps) -> Trace {
  proved require share_no_tick(jobs)
  proved require every job in jobs { job.request is :unseen }
  claim result.gaps == gaps.all and result.jobs.size == jobs.size

  // Only a job's status changes, and only if a gap overlaps it.
  claim every at, job in jobs {
    marked = result.jobs[at]
    is_spoiled = any gap in gaps.all {
      job.start.line < gap.to.line and gap.from.line < job.end.line
    }

    (marked.task, marked.start, marked.end) == (job.task, job.start, job.end)
      and marked.spans == job.spans
      and marked.status == if is_spoiled { :spans_loss } else { job.status }
  }

  for at in 0..jobs.size {
    if gaps.any_between(jobs[at].start.line, jobs[at].end.line) { jobs[at].note_loss() }
  }

  Trace { jobs, gaps: gaps.all }
}

// Leaves out each job that starts or finishes on one of these lines, whose times may be wrong.
pub fn Trace.doubt_times(edit self, lines: Set<Int>) {
  claim @gaps == old @gaps and @jobs.size == old @jobs.size
  claim every at, job in old @jobs {
    marked = @jobs[at]
    is_doubted = job.status == :complete and (lines.has(job.start.line) or lines.has(job.end.line))
    (marked.task, marked.start, marked.end) == (job.task, job.start, job.end)
      and marked.spans == job.spans
      and marked.status == if is_doubted { :doubtful_time } else { job.status }
  }

  for at in 0..@jobs.size {
    if lines.has(@jobs[at].start.line) or lines.has(@jobs[at].end.line) {
      @jobs[at].note_doubtful_time()
    }
  }
}

// Gives each job the ready that led to its start, unless a gap may hide an earlier one.
pub fn Trace.note_requests(edit self, leads: Map<Int, Lead>) {
  claim @gaps == old @gaps and @jobs.size == old @jobs.size

  // The pairing stays as it was.
  claim every at, job in old @jobs {
    marked = @jobs[at]
    (marked.task, marked.start, marked.end, marked.status)
        == (job.task, job.start, job.end, job.status)
      and marked.spans == job.spans
  }

  claim every job in @jobs {
    if leads.get(job.start.line) is some(lead) {
      is_in_doubt = any gap in @gaps {
        lead.previous_start < gap.to.line and gap.from.line < job.end.line
      }

      match job.request {
        :in_doubt => is_in_doubt
        :seen(ready) => not is_in_doubt and lead.ready == ready
        :unseen => not is_in_doubt and lead.ready is none
      }
    } else {
      job.request is :unseen
    }
  }

  gaps = Gaps(all: @gaps)
  for at in 0..@jobs.size {
    request = request_for(@jobs[at], leads, gaps)
    @jobs[at].note_request(request)
  }
}

fn request_for(job: Job, leads: Map<Int, Lead>, gaps: Gaps) -> Request {
  lead = leads.get(job.start.line) else return :unseen
  if gaps.any_between(lead.previous_start, job.end.line) { return :in_doubt }
  :seen(lead.ready else return :unseen)
}
