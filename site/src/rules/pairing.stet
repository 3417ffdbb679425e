// Pairs events into jobs. A task that starts or resumes on a busy processor interrupts the one
// that's there, which gets the processor back when the newcomer pauses or finishes.
import ./clock { Place, Tick }
import ./gaps { Gap, Gaps, Loss, Sign }
import ./ledger { Ledger }
import ./trace { Trace }

pub table Verb | out_of_turn: Sign {
  start        | :started_twice
  pause        | :paused_while_stopped
  resume       | :resumed_unpaused
  finish       | :finished_while_stopped
}

pub data Event { task: Size, verb: Verb, processor: Size }

// A line whose time is known. `loss` says that events went missing between it and the entry before.
pub data Entry { place: Place, event: Event?, loss: Loss? = none }

pub spec fn line_before(entries: [Entry], at: Int) -> Int { entries.get(at - 1)?.place.line else 0 }

// The two lines of one task switch may come in either order, up to `slack` ticks apart.
// A resume that has no pause before it is a gap, unless `resumes_unpaused` says that this scheduler
// writes such lines.
pub fn pair(entries: [Entry], slack: Tick, resumes_unpaused: Bool = false) -> Trace {
  // Wherever the log is known to have lost events, no job that's called complete reaches across, or
  // ends among the lines just before that entry.
  claim every at, entry in entries {
    every job in result.jobs {
      if entry.loss is not none and job.is_complete() {
        job.end.line <= line_before(entries, at) or entry.place.line <= job.start.line
      }
    }
  }

  // No job ends after the last entry of all.
  claim every job in result.jobs { job.end.line <= line_before(entries, entries.size) }

  // Each such loss is a gap, back to the entry before.
  claim every at, entry in entries {
    entry.loss is none or any gap in result.gaps {
      gap.from.line == line_before(entries, at) and gap.to.line == entry.place.line
    }
  }

  beginning = Place { line: 0, tick: entries.first()?.place.tick else 0 }
  var system = System { ledger: Ledger(beginning), slack, resumes_unpaused }, gaps = Gaps()
  for at, entry in entries {
    invariant system.ledger.now.line == line_before(entries, at)
    invariant every done in 0..at {
      entries[done].loss is none or any gap in gaps.all {
        gap.from.line == line_before(entries, done) and gap.to.line == entries[done].place.line
      }
    }

    if system.gap_before(entry, entries[at + 1..]) is some(gap) {
      gaps.add(gap)
      system.forget()
    }

    system.ledger.advance(entry.place)
    if entry.event is some(event) { system.apply(event) }
  }

  for _, id in system.open_jobs { system.ledger.set_state(id, none) }
  system.ledger.into_trace(gaps)
}

data Sighting { place: Place, processor: Size }

// What the events so far have shown of the customer's system.
type System {
  ledger: Ledger,
  slack: Tick,
  resumes_unpaused: Bool,
  // Each task's unfinished job.
  open_jobs: Map<Size, Size> = Map(),
  // Each task's latest event, if it has had one since the last gap.
  seen: Map<Size, Sighting> = Map(),
  // Each processor's nested tasks, with the running one last.
  stacks: Map<Size, List<Size>> = Map(),
}

fn System.apply(edit self, event: Event) {
  if event.verb is :start and @open_jobs.swap_remove(event.task) is some(abandoned) {
    @ledger.set_state(abandoned, none)
  }

  id = @open_jobs.get(event.task) else @ledger.open(event.task, event.verb is :start)
  @open_jobs[event.task] = id
  @leave_stack(event.task)
  @seen[event.task] = Sighting { place: @ledger.now, processor: event.processor }
  match event.verb {
    :start | :resume => @stacks.get_or_insert(event.processor, []).push(event.task)
    :pause => @ledger.set_state(id, :paused)
    :finish => {
      @ledger.finish(id)
      _ = @open_jobs.swap_remove(event.task)
    }
  }

  if @stacks.get(event.processor)?.last() is some(top) {
    @ledger.set_state(@open_jobs[top], :running(event.processor))
  }
}

fn System.leave_stack(edit self, task: Size) {
  processor = @seen.get(task)?.processor else return
  if edit @stacks.get(processor) is some(stack) { stack.retain(other => other != task) }
}

// After a gap, nothing is known of a task until its next event, so it's credited with nothing.
fn System.forget(edit self) {
  for task, _ in @seen {
    if @open_jobs.get(task) is some(id) { @ledger.set_state(id, :unknown) }
  }

  @seen.clear()
  @stacks.clear()
}

fn System.gap_before(self, entry: Entry, later: [Entry]) -> Gap? {
  to = entry.place
  if entry.loss is some(loss) { return Gap { from: @ledger.now, to, loss } }
  event = try entry.event
  if @is_possible(event, to.tick, later) { return none }
  Gap { from: @last_sure_of(event), to, loss: Loss { sign: event.verb.out_of_turn, line: to.line } }
}

// Whether the event can follow those before it, with nothing missing.
fn System.is_possible(self, event: Event, now: Tick, later: [Entry]) -> Bool {
  if not @seen.has(event.task) {
    // It may have been running unseen, unless another task had the processor.
    bottom = @stacks.get(event.processor)?.first() else return true
    return event.verb is :start | :resume or now - @seen[bottom].place.tick <= @slack
  }

  id = @open_jobs.get(event.task) else return event.verb is :start
  is_here = @seen[event.task].processor == event.processor
  is_mid_switch = is_here and now - @ledger.in_state_since(id) <= @slack
  match (event.verb, @ledger.state(id)) {
    (:resume, some(:paused)) => true
    (:resume, _) if not @resumes_unpaused => false
    (:resume, some(:interrupted)) => not is_here or @is_handed_back(event, now, later)
    (:resume, some(:running(_))) => is_mid_switch
    (:pause | :finish, some(:running(_))) => is_here
    (:pause | :finish, some(:interrupted)) => is_mid_switch
    else => false
  }
}

// Whether each task that's on top of this one is about to stop. If one isn't, this task wasn't
// beneath it, and so its pause was lost.
fn System.is_handed_back(self, event: Event, now: Tick, later: [Entry]) -> Bool {
  stack = @stacks[event.processor]
  depth = stack.find(event.task) else panic("an interrupted task is on its processor's stack")
  soon = later[..later.partition_point(entry => entry.place.tick - now <= @slack)]
  stack[depth + 1..].all(task => {
    next = soon.first_where(entry => entry.event?.task == task)?.event else return false
    next.verb is :pause | :finish and next.processor == event.processor
  })
}

// An impossible event means that a line is missing, either of its own task or of the one that seems
// to be running. That line could have been anywhere after their latest ones.
fn System.last_sure_of(self, event: Event) -> Place {
  runner = @stacks.get(event.processor)?.last() else event.task
  places = [event.task, runner].filter_map(task => @seen.get(task)?.place)
  places.min_by(place => place.line) else panic("an event can only contradict an earlier one")
}
