import ./clock { Place }
import ./job { State }

// A complete job that has a ready if it has a delay.
fn job_of(running: Tick, paused: Tick = 0, interrupted: Tick = 0, delay: Tick? = none) -> Job {
  var job = Job(0, Place { line: 2, tick: delay else 0 }, true), at = job.start
  for (state, ticks) in [
    (State.paused, paused),
    (State.interrupted, interrupted),
    (State.running(0), running),
  ] {
    job.enter(state, at)
    at = Place { line: at.line + 1, tick: at.tick + ticks }
  }

  job.enter(none, at)
  job.note_finish()
  if delay is not none { job.note_request(:seen(Place { line: 1, tick: 0 })) }
  job
}

test nearest {
  32_768, 32_768 => 1_000_000
  1, 32_768      => 31
  1, 3           => 333_333
  1, 2_000_000   => 1
  1, 2_000_001   => 0
  9_223_372_036_854_775_807, 9_223_372_036_854_775_807 => 1_000_000
}

// Each tick is 30.52 µs, so by itself each of the four would be 31, in a response of 122.
expect in_microseconds(job_of(1, paused: 1, interrupted: 1, delay: 1), 32_768).figures()
  == Figures {
    length: 92,
    running: 31,
    waiting: 61,
    paused: 30,
    interrupted: 31,
    delay: 30,
    response: 122,
  }

test "a job is too long if any true time is over the limit, however slightly" {
  // At this rate the limit is 4e18 ticks, and one more is only 0.00025 µs.
  (rate, limit) = (4_000_000_000, 4_000_000_000_000_000_000)
  expect in_microseconds(job_of(limit), rate).figures()?.length == 1_000_000_000_000_000
  expect in_microseconds(job_of(1, delay: limit - 1), rate).figures()?.response
    == 1_000_000_000_000_000
  for job in [job_of(limit + 1), job_of(limit, paused: 1), job_of(1, delay: limit)] {
    expect in_microseconds(job, rate) is :too_long
  }

  expect in_microseconds(job_of(Int.max_value()), 1) is :too_long
}

test "the figures are within 1 µs of the true times, and add up" (ticks: [u16; 4], drawn: u32) {
  rate = each(1, 3, 32_768, 168_000_000, Int(drawn) + 1)
  job = job_of(ticks[0], paused: ticks[1], interrupted: ticks[2], delay: Int(ticks[3]))
  shown = in_microseconds(job, rate).figures() else panic("the job isn't too long")
  (some(delay), some(response)) = (shown.delay, shown.response) else panic("the job has a ready")
  for (figure, timing) in [
    (shown.length, job.length()),
    (shown.running, job.running),
    (shown.waiting, job.waiting()),
    (shown.paused, job.paused),
    (shown.interrupted, job.interrupted),
    (delay, Int(ticks[3])),
    (response, job.end.tick),
  ] {
    expect (figure * rate - timing * 1_000_000).abs() < rate
  }

  expect shown.paused + shown.interrupted == shown.waiting
  expect shown.running + shown.waiting == shown.length and delay + shown.length == response

  // A ready line changes none of the other figures.
  unasked = job_of(ticks[0], paused: ticks[1], interrupted: ticks[2])
  expect in_microseconds(unasked, rate).figures()
    == Figures { ..shown, delay: none, response: none }
}
