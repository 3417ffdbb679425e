// Gives a job's timings in whole microseconds that still add up. A rate is applied to jobs that are
// already paired.
import ./clock { Rate, Tick }
import ./job { Job }

const microseconds_a_second = 1_000_000
const most_microseconds = 1_000_000_000_000_000

pub data Figures {
  length: Int,
  running: Int,
  waiting: Int,
  paused: Int,
  interrupted: Int,
  delay: Int?,
  response: Int?,
}

pub type Timings = converted(Figures) | incomplete | too_long

pub fn Timings.figures(self) -> Figures? {
  if self is :converted(figures) { figures } else { none }
}

// Rounding each timing by itself would break the sums. So this lays them end to end, rounds the
// points where they meet, and takes each figure as the distance between two of those.
pub fn in_microseconds(job: Job, rate: Rate) -> Timings {
  if not job.is_complete() { return :incomplete }

  // No timing is longer than this one.
  longest = job.response() else job.length()
  if i128(longest) * microseconds_a_second > i128(most_microseconds) * rate { return :too_long }

  running = nearest(job.running, rate)
  running_or_paused = nearest(job.running + job.paused, rate)
  length = nearest(job.length(), rate)
  response = job.response().map(ticks => nearest(ticks, rate))
  :converted(Figures {
    length,
    running,
    waiting: length - running,
    paused: running_or_paused - running,
    interrupted: length - running_or_paused,
    delay: response.map(whole => whole - length),
    response,
  })
}

// A half goes up.
fn nearest(ticks: Tick, rate: Rate) -> Int {
  Int((i128(ticks) * microseconds_a_second + rate / 2) / rate)
}
