// Gives a job's timings in whole microseconds that still add up. A rate is applied to jobs that are
// already paired.
import ./clock { Rate, Tick }
import ./job { Job }

must only panic explicitly

const microseconds_a_second = 1_000_000
const most_microseconds = 1_000_000_000_000_000

pub type Figures {
  pub readonly length: Int,
  pub readonly running: Int,
  pub readonly waiting: Int,
  pub readonly paused: Int,
  pub readonly interrupted: Int,
  pub readonly delay: Int?,
  pub readonly response: Int?,
}
  // A customer who checks the sums finds that they're exact, as they are in ticks.
  claim @paused + @interrupted == @waiting and @running + @waiting == @length
  claim if @response is some(whole) {
    @delay is some(delay) and delay >= 0 and delay + @length == whole
  }
  claim @running >= 0 and @paused >= 0 and @interrupted >= 0

pub type Timings = converted(Figures) | incomplete | too_long

pub fn Timings.figures(self) -> Figures? {
  if self is :converted(figures) { figures } else { none }
}

// Whether the figure is less than 1 µs from the true time of these ticks, or both are blank.
pub spec fn is_near(figure: Int?, ticks: Int?, rate: Int) -> Bool {
  timing = ticks else return figure is none
  figure is some(whole) and (whole - 1) * rate < timing * 1_000_000 < (whole + 1) * rate
}

pub spec fn is_too_long(ticks: Int?, rate: Int) -> Bool {
  ticks is some(timing) and timing * 1_000_000 > 1_000_000_000_000_000 * rate
}

// Rounding each timing by itself would break the sums. So this lays them end to end, rounds the
// points where they meet, and takes each figure as the distance between two of those.
pub fn in_microseconds(job: Job, rate: Rate) -> Timings {
  spec timings = [
    some(job.length()),
    some(Int(job.running)),
    some(job.waiting()),
    some(Int(job.paused)),
    some(Int(job.interrupted)),
    job.delay(),
    job.response(),
  ]
  claim (result is :incomplete) == (job.status != :complete)
  claim (result is :too_long)
    == (job.status == :complete and any ticks in timings { is_too_long(ticks, rate) })
  claim if result is :converted(figures) {
    is_near(figures.length, job.length(), rate)
      and is_near(figures.running, job.running, rate)
      and is_near(figures.waiting, job.waiting(), rate)
      and is_near(figures.paused, job.paused, rate)
      and is_near(figures.interrupted, job.interrupted, rate)
      and is_near(figures.delay, job.delay(), rate)
      and is_near(figures.response, job.response(), rate)
  }

  if not job.is_complete() { return :incomplete }

  // No timing is longer than this one.
  longest = job.response() else job.length()
  if i128(longest) * microseconds_a_second > i128(most_microseconds) * rate { return :too_long }

  running = nearest(job.running, rate)
  running_or_paused = nearest(job.running + job.paused, rate)
  length = nearest(job.length(), rate)
  response = job.response().map(ticks => nearest(ticks, rate))
  :converted(Figures {
    length,
    running,
    waiting: length - running,
    paused: running_or_paused - running,
    interrupted: length - running_or_paused,
    delay: response.map(whole => whole - length),
    response,
  })
}

// A half goes up.
fn nearest(ticks: Tick, rate: Rate) -> Int {
  proved require not is_too_long(ticks, rate)

  Int((i128(ticks) * microseconds_a_second + rate / 2) / rate)
}
