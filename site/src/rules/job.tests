fn at(tick: Tick) -> Place { Place { line: tick, tick } }

fn finish(edit job: Job, tick: Tick) {
  job.enter(none, at(tick))
  job.note_finish()
}

test "each tick goes to the state that the job was in" {
  var job = Job(0, at(10), true)
  job.enter(:running(0), at(10))
  job.enter(:interrupted, at(15))
  job.enter(:paused, at(18))
  job.enter(:running(1), at(38))
  finish(edit job, 40)
  expect job.is_complete() and job.spans.size == 4
  expect (job.length(), job.running, job.waiting()) == (30, 7, 23)
  expect (job.paused, job.interrupted) == (20, 3)
}

test "a finish doesn't make up for a missing start" {
  var job = Job(0, at(10), false)
  finish(edit job, 40)
  expect job.status == :no_start
}

test "a finish doesn't make up for a time when the job's state was unknown" {
  var job = Job(0, at(10), true)
  job.enter(:unknown, at(20))
  job.enter(:running(0), at(20))
  finish(edit job, 40)
  expect job.status == :spans_loss
}
