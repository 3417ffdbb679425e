// Credits ticks to jobs. In whatever order it's called, it gives a processor to one job at a time.
import ./clock { Place, Tick }
import ./gaps { Gaps }
import ./job { Job, State }
import ./trace { Trace, share_no_tick }

pub type Ledger {
  pub readonly now: Place,
  jobs: List<Job> = [],
  // The job that each processor was last given to.
  holders: Map<Size, Size> = Map(),
}
  claim share_no_tick(@jobs)
  claim every job in @jobs { job.request is :unseen }
  claim every job in @jobs { job.end.tick <= @now.tick and job.end.line <= @now.line }
  claim every id, job in @jobs {
    if job.state is some(:running(processor)) { @holders.get(processor) == id }
  }
  // Nobody has been credited with a tick on a processor since its running job got it.
  claim every runner in @jobs {
    every job in @jobs {
      every span in job.spans {
        if span.state is :running(_) and runner.state == span.state { span.to <= runner.end.tick }
      }
    }
  }

pub fn Ledger.new(now: Place) -> Ledger { Ledger { now } }

pub fn Ledger.advance(edit self, to: Place) {
  require to.tick >= @now.tick and to.line >= @now.line

  @now = to
}

// Adds a job that begins now, and returns its id.
pub fn Ledger.open(edit self, task: Size, has_start: Bool) -> Size {
  @jobs.push(Job(task, @now, has_start))
  @jobs.size - 1
}

pub fn Ledger.state(self, id: Size) -> State? { @jobs[id].state }

pub fn Ledger.in_state_since(self, id: Size) -> Tick { @jobs[id].end.tick }

// Puts a job in a state, or closes it with none. To run, it interrupts the job that's running
// there.
pub fn Ledger.set_state(edit self, id: Size, next: State?) {
  if next is some(:running(processor)) {
    if @holders.get(processor) is some(holder) and @jobs[holder].state == next {
      if holder == id { return }
      @jobs[holder].enter(:interrupted, @now)
    }

    @holders[processor] = id
  }

  @jobs[id].enter(next, @now)
}

pub fn Ledger.finish(edit self, id: Size) {
  @set_state(id, none)
  @jobs[id].note_finish()
}

pub fn Ledger.into_trace(take self, gaps: Gaps) -> Trace {
  claim result.gaps == gaps.all
  claim every job in result.jobs { job.end.line <= @now.line }

  Trace(take @jobs, gaps)
}
