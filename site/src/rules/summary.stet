// Timing summaries, which leave out every job that's incomplete.
import ./job { Job }

pub data Spread { least: Int, most: Int, total: Int, count: Int } where count > 0

pub fn Spread.mean(self) -> F64 { F64(@total) / F64(@count) }

spec fn is_spread_of(given: Spread?, values: [Int]) -> Bool {
  found = given else return values.is_empty()
  are_ends = values.has(found.least) and values.has(found.most)
  are_bounds = every value in values { found.least <= value <= found.most }
  are_ends and are_bounds and found.total == values.sum() and found.count == values.size
}

fn spread(values: [Int]) -> Spread? {
  claim is_spread_of(result, values)

  Spread {
    least: try values.min(),
    most: try values.max(),
    total: values.sum(),
    count: values.size,
  }
}

// A spread is none if no job has that timing.
pub data Summary {
  complete: Int,
  left_out: Int,
  running: Spread?,
  waiting: Spread?,
  length: Spread?,
  delay: Spread?,
  response: Spread?,
}

// Sums up one task's jobs.
pub fn summarize(jobs: [Job]) -> Summary {
  spec whole = jobs.filter(job => job.status == :complete)
  claim result.complete == whole.size and result.complete + result.left_out == jobs.size
  claim is_spread_of(result.running, whole.map(job => Int(job.running)))
  claim is_spread_of(result.waiting, whole.map(job => job.paused + job.interrupted))
  claim is_spread_of(result.length, whole.map(job => job.end.tick - job.start.tick))
  claim is_spread_of(result.delay, jobs.filter_map(job => job.delay()))
  claim is_spread_of(result.response, jobs.filter_map(job => job.response()))

  complete = jobs.filter(job => job.is_complete())
  Summary {
    complete: complete.size,
    left_out: jobs.size - complete.size,
    running: spread(complete.map(job => Int(job.running))),
    waiting: spread(complete.map(job => job.waiting())),
    length: spread(complete.map(job => job.length())),
    delay: spread(jobs.filter_map(job => job.delay())),
    response: spread(jobs.filter_map(job => job.response())),
  }
}

pub fn by_task(jobs: [Job], task_count: Size) -> List<List<Job>> {
  claim result.size == task_count and every job in jobs { job.task < task_count }
  claim every task, own in result { own == jobs.filter(job => job.task == task) }

  var groups = List.filled(task_count, List<Job>())
  for job in jobs { groups[job.task].push(job) }

  groups
}
