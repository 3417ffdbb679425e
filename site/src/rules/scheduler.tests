// Plays a scheduler tick by tick, so that the truth about each job is known, and compares that with
// what the pairing makes of its log, whole and with lines taken out.
import ./clock { Place }
import ./gaps { Loss }
import ./pairing { Entry, Event, Verb, pair }
import ./trace { Trace }

pub type Small = Int where 0 <= it <= 3

// After the delay, the task does whatever it can do next.
pub data Move { delay: Small, task: Small, on_second_processor: Bool, would_pause: Bool }

// A switch between two tasks may be logged as a line for each, in either order, `lag` ticks apart.
pub type Logging = one_line | stop_first | stop_last
pub data Switch { move: Move, logging: Logging, lag: Small }

pub data Truth {
  first_line: Int,
  last_line: Int = 0,
  running: Int = 0,
  paused: Int = 0,
  interrupted: Int = 0,
}

// A tick that a processor gave to the job that started on this line.
pub data Credit { processor: Size, tick: Int, first_line: Int }

pub type Scheduler {
  now: Size = 0,
  stacks: List<List<Size>> = [[], []],
  open: Map<Size, Truth> = Map(),
  pub readonly finished: List<Truth> = [],
  pub readonly credits: List<Credit> = [],
  pub readonly log: List<Entry> = [],
  pub readonly needed_slack: Size = 0,
  // Where in the log each switch of two lines has its second.
  pub readonly second_halves: List<Int> = [],
}

fn Scheduler.tick(edit self) {
  for processor, stack in @stacks {
    if stack.last() is some(task) {
      @credits.push(Credit { processor, tick: @now, first_line: @open[task].first_line })
    }
  }

  @now += 1
  for task in @open.keys() {
    if @stacks.any(stack => stack.last() == task) {
      @open[task].running += 1
    } else if @stacks.any(stack => stack.has(task)) {
      @open[task].interrupted += 1
    } else {
      @open[task].paused += 1
    }
  }
}

fn Scheduler.write(edit self, task: Size, verb: Verb, processor: Size) {
  line = @log.size + 1
  @log.push(Entry { place: Place { line, tick: @now }, event: Event { task, verb, processor } })
  if verb is :start { @open[task] = Truth { first_line: line } }
  if verb is :finish and @open.swap_remove(task) is some(truth) {
    @finished.push(Truth { ..truth, last_line: line })
  }
}

fn Scheduler.run(edit self, task: Size, processor: Size) {
  for edit stack in @stacks { stack.retain(other => other != task) }
  @stacks[processor].push(task)
  @write(task, if @open.has(task) { :resume } else { :start }, processor)
}

fn Scheduler.stop(edit self, task: Size, processor: Size, would_pause: Bool) {
  @stacks[processor].retain(other => other != task)
  @write(task, if would_pause { :pause } else { :finish }, processor)
}

fn Scheduler.play(edit self, move: Move) {
  for _ in 0..move.delay { @tick() }
  task = move.task
  if @stacks.find_where(stack => stack.last() == task) is some(processor) {
    @stop(task, processor, move.would_pause)
  } else if not @stacks.any(stack => stack.has(task)) {
    @run(task, if move.on_second_processor { 1 } else { 0 })
  }
}

// A task takes the processor from the one that's running, hands it back to the one beneath, or
// leaves for the other processor if it's interrupted.
fn Scheduler.switch(edit self, switch: Switch) {
  Switch { move, logging, lag } = switch
  task: Size = move.task
  wanted = if move.on_second_processor { 1 } else { 0 }
  processor = @stacks.find_where(stack => stack.has(task)) else wanted
  stack = copy @stacks[processor]
  other = stack.last_where(nested => nested != task) else return @play(move)
  if logging is :one_line { return @play(move) }
  for _ in 0..move.delay { @tick() }
  if stack.has(task) and stack.last() != task { return @run(task, 1 - processor) }
  (leaving, coming) = if stack.has(task) { (task, other) } else { (other, task) }
  if logging is :stop_first {
    @stop(leaving, processor, move.would_pause)
    for _ in 0..lag { @tick() }
    @run(coming, processor)
  } else {
    @run(coming, processor)
    for _ in 0..lag { @tick() }
    @stop(leaving, processor, move.would_pause)
  }

  @second_halves.push(@log.size - 1)

  // A stop and then a newcomer are two ordinary events, however far apart.
  if logging is :stop_last or stack.has(task) { @needed_slack = max(@needed_slack, lag) }
}

// Finishes every job that's still open.
fn Scheduler.wind_down(edit self) {
  while @open.size > 0 {
    for task in @open.keys() {
      @play(Move { delay: 1, task, on_second_processor: false, would_pause: false })
    }
  }
}

fn played(moves: [Move], to_the_end: Bool = false) -> Scheduler {
  var scheduler = Scheduler {}
  for move in moves { scheduler.play(move) }
  if to_the_end { scheduler.wind_down() }
  scheduler.finished.sort_by(truth => truth.first_line)
  scheduler
}

pub fn switched(switches: [Switch]) -> Scheduler {
  var scheduler = Scheduler {}
  for switch in switches { scheduler.switch(switch) }
  scheduler.wind_down()
  scheduler.finished.sort_by(truth => truth.first_line)
  scheduler
}

fn complete_jobs(trace: Trace) -> List<Truth> {
  trace.jobs.filter(job => job.is_complete()).map(job => Truth {
    first_line: job.start.line,
    last_line: job.end.line,
    running: job.running,
    paused: job.paused,
    interrupted: job.interrupted,
  })
}

test "a whole log gives every finished job its true ticks, and has no gaps" (moves: [Move; 40]) {
  scheduler = played(moves)
  trace = pair(scheduler.log, 0, resumes_unpaused: each(false, true))
  expect trace.gaps.is_empty()
  expect complete_jobs(trace) == scheduler.finished
}

test "switches in two lines give the true ticks, with enough slack" (
  switches: [Switch; 30],
  spare: Small,
) {
  scheduler = switched(switches)
  trace = pair(scheduler.log, scheduler.needed_slack + spare, resumes_unpaused: true)
  expect trace.gaps.is_empty()
  expect complete_jobs(trace) == scheduler.finished
}

test "too little slack makes gaps, and no wrong ticks" (switches: [Switch; 10]) {
  scheduler = switched(switches)
  for slack in 0..scheduler.needed_slack {
    trace = pair(scheduler.log, slack, resumes_unpaused: true)
    expect not trace.gaps.is_empty()
    expect complete_jobs(trace).filter(job => not scheduler.finished.has(job)) == []
  }
}

test "a reported loss costs just the jobs that span it" (moves: [Move; 40], extra: Small) {
  (scheduler, resumes_unpaused) = (played(moves), each(false, true))
  for first in 0..scheduler.log.size - extra - 1 {
    next = first + extra + 1
    var log = scheduler.log[..first] + scheduler.log[next..]
    log[first].loss = Loss { sign: :reported, line: next }
    clear = scheduler.finished.filter(truth => truth.last_line <= first or truth.first_line > next)
    expect complete_jobs(pair(log, 0, resumes_unpaused: resumes_unpaused)) == clear
  }
}

// What the pairing makes of a log that has silently lost one line.
fn without(log: [Entry], at: Size, resumes_unpaused: Bool) -> Trace {
  pair(log[..at] + log[at + 1..], 0, resumes_unpaused: resumes_unpaused)
}

test "when a line is silently dropped, the first gap that's found covers it" (moves: [Move; 40]) {
  (scheduler, resumes_unpaused) = (played(moves), each(false, true))
  for at in 0..scheduler.log.size {
    gaps = without(scheduler.log, at, resumes_unpaused).gaps
    if gaps.first() is some(gap) { expect gap.from.line < at + 1 < gap.to.line }
  }
}

pub fn event_in(entry: Entry) -> Event { entry.event else panic("the scheduler only logs events") }

// How many jobs are nested on the processor after these events.
fn depth_after(events: [Event], processor: Size) -> Int {
  here = events.filter(event => event.processor == processor)
  here.sum(event => if event.verb is :start | :resume { 1 } else { -1 })
}

// Where the same task has its next event.
fn next_of(events: [Event], at: Size) -> Int? {
  at + 1 + try events[at + 1..].find_where(event => event.task == events[at].task)
}

// Whether the log still looks whole without this event, if no two lines share a tick.
fn leaves_no_sign(events: [Event], at: Size, resumes_unpaused: Bool) -> Bool {
  Event { task, verb, processor } = events[at]
  depth = depth_after(events[..=at], processor)
  match verb {
    // The job seems to be cut off by the log's beginning or end.
    :start => depth == 1 and not events[..at].any(event => event.task == task)
    :finish => depth == 0 and next_of(events, at) is none
    :resume => false
    :pause if not resumes_unpaused => false
    // The job seems to have been interrupted, and then to have moved to the other processor.
    :pause => {
      next = next_of(events, at) else panic("every job is played to its end")
      depths = List.filled_by(next - at, step => depth_after(events[..=at + step], processor))
      events[next].processor != processor and depths.min() == depth and depths.last() != depth
    }
  }
}

test "a silently dropped line makes a gap, unless the log still looks whole" (moves: [Move; 40]) {
  apart = moves.map(move => Move { ..move, delay: max(move.delay, 1) })
  log = played(apart, to_the_end: true).log
  (events, resumes_unpaused) = (log.map(event_in), each(false, true))
  for at in 0..log.size {
    gaps = without(log, at, resumes_unpaused).gaps
    if leaves_no_sign(events, at, resumes_unpaused) {
      expect gaps.is_empty()
    } else {
      expect gaps.size == 1 and gaps[0].from.line < at + 1 < gaps[0].to.line
    }
  }
}

// Whether this is a pause whose resume would pass for a move to another processor, or for the
// return from an interruption that ends on the same tick. README.md gives both as limits.
fn is_pause_that_can_hide(log: [Entry], at: Size) -> Bool {
  events = log.map(event_in)
  if events[at].verb is not :pause { return false }
  next = next_of(events, at) else return false
  processor = events[at].processor
  if events[next].processor != processor { return depth_after(events[..next], processor) > 0 }
  beside = log[at + 1..].filter(entry => entry.place.tick == log[next].place.tick).map(event_in)
  beside.any(event => {
    event.verb is :pause | :finish
      and event.processor == processor
      and event.task != events[at].task
  })
}

test "where a resume needs no pause, only a lost pause can leave wrong ticks" (moves: [Move; 40]) {
  scheduler = played(moves, to_the_end: true)
  for at in 0..scheduler.log.size {
    trace = without(scheduler.log, at, true)
    if trace.gaps.is_empty() and is_pause_that_can_hide(scheduler.log, at) { continue }
    expect complete_jobs(trace).filter(job => not scheduler.finished.has(job)) == []
  }
}

test "whichever line is silently dropped, each complete job has its true ticks" (
  moves: [Move; 40],
) {
  scheduler = played(moves, to_the_end: true)
  for at in 0..scheduler.log.size {
    trace = without(scheduler.log, at, false)
    expect complete_jobs(trace).filter(job => not scheduler.finished.has(job)) == []
    if event_in(scheduler.log[at]).verb is :pause { expect not trace.gaps.is_empty() }
  }
}
