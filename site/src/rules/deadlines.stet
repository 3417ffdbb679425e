// Says whether a job was late. A deadline is applied to jobs that are already paired.
import ./job { Job }

// The longest response, in ticks, that a task's jobs may have.
pub type Deadline = Int where it >= 1

// Each task's deadline, by its name.
pub type Deadlines = Map<Text, Deadline>

pub type Verdict = met | missed | unknown

// The table in README.md.
pub spec fn deserves(job: Job, deadline: Int, verdict: Verdict) -> Bool {
  if job.status != :complete { return verdict == :unknown }
  if job.request is :seen(ready) {
    verdict == if job.end.tick - ready.tick <= deadline { :met } else { :missed }
  } else {
    verdict == if job.end.tick - job.start.tick > deadline { :missed } else { :unknown }
  }
}

pub fn judge(job: Job, deadline: Deadline) -> Verdict {
  claim deserves(job, deadline, result)

  // Only a job with a response is called met, and never one that ran and waited for too long.
  claim if result == :met {
    job.response() is not none and job.running + job.waiting() <= deadline
  }

  // A job whose timings can't be trusted isn't blamed either.
  claim if not job.is_complete() { result == :unknown }

  if job.response() is some(response) {
    return if response <= deadline { :met } else { :missed }
  }

  if job.is_complete() and job.length() > deadline { :missed } else { :unknown }
}
