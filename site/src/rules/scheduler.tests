// Plays a scheduler tick by tick, so that the truth about each job is known, and compares that with
// what the pairing makes of its log, whole and with lines taken out.
import ./clock { Place }
import ./gaps { Loss }
import ./pairing { Entry, Event, Verb, pair }
import ./trace { Trace }

type Small = Int where 0 <= it <= 3

// After the delay, the task does whatever it can do next.
data Move { delay: Small, task: Small, on_second_processor: Bool, would_pause: Bool }

data Truth {
  first_line: Int,
  last_line: Int = 0,
  running: Int = 0,
  paused: Int = 0,
  interrupted: Int = 0,
}

type Scheduler {
  now: Size = 0,
  stacks: List<List<Size>> = [[], []],
  open: Map<Size, Truth> = Map(),
  finished: List<Truth> = [],
  log: List<Entry> = [],
}

fn Scheduler.tick(edit self) {
  @now += 1
  for task in @open.keys() {
    if @stacks.any(stack => stack.last() == task) {
      @open[task].running += 1
    } else if @stacks.any(stack => stack.has(task)) {
      @open[task].interrupted += 1
    } else {
      @open[task].paused += 1
    }
  }
}

fn Scheduler.write(edit self, task: Size, verb: Verb, processor: Size) {
  line = @log.size + 1
  @log.push(Entry { place: Place { line, tick: @now }, event: Event { task, verb, processor } })
  if verb is :start { @open[task] = Truth { first_line: line } }
  if verb is :finish and @open.swap_remove(task) is some(truth) {
    @finished.push(Truth { ..truth, last_line: line })
  }
}

fn Scheduler.play(edit self, move: Move) {
  for _ in 0..move.delay { @tick() }
  task = move.task
  if @stacks.find_where(stack => stack.last() == task) is some(processor) {
    _ = @stacks[processor].pop()
    @write(task, if move.would_pause { :pause } else { :finish }, processor)
  } else if not @stacks.any(stack => stack.has(task)) {
    processor = if move.on_second_processor { 1 } else { 0 }
    @stacks[processor].push(task)
    @write(task, if @open.has(task) { :resume } else { :start }, processor)
  }
}

fn played(moves: [Move]) -> Scheduler {
  var scheduler = Scheduler {}
  for move in moves { scheduler.play(move) }
  scheduler.finished.sort_by(truth => truth.first_line)
  scheduler
}

fn complete_jobs(trace: Trace) -> List<Truth> {
  trace.jobs.filter(job => job.is_complete()).map(job => Truth {
    first_line: job.start.line,
    last_line: job.end.line,
    running: job.running,
    paused: job.paused,
    interrupted: job.interrupted,
  })
}

test "a whole log gives every finished job its true ticks, and has no gaps" (moves: [Move; 40]) {
  scheduler = played(moves)
  trace = pair(scheduler.log, 0)
  expect trace.gaps.is_empty()
  expect complete_jobs(trace) == scheduler.finished
}

test "a reported loss costs just the jobs that span it" (moves: [Move; 40], extra: Small) {
  scheduler = played(moves)
  for first in 0..scheduler.log.size - extra - 1 {
    next = first + extra + 1
    var log = scheduler.log[..first] + scheduler.log[next..]
    log[first].loss = Loss { sign: :reported, line: next }
    clear = scheduler.finished.filter(truth => truth.last_line <= first or truth.first_line > next)
    expect complete_jobs(pair(log, 0)) == clear
  }
}

test "when a line is silently dropped, the first gap that's found covers it" (moves: [Move; 40]) {
  scheduler = played(moves)
  for at in 0..scheduler.log.size {
    gaps = pair(scheduler.log[..at] + scheduler.log[at + 1..], 0).gaps
    if gaps.first() is some(gap) { expect gap.from.line < at + 1 < gap.to.line }
  }
}
