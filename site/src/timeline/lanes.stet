// Lays a trace out in lanes, one for each processor and one for each task, and finds what's in
// view.
import ../conversion { Conversion }
import ../rules/clock { Tick }
import ../rules/deadlines { Deadlines, judge }
import ../rules/job { Job, State }
import ./viewport { Viewport }

// A bar's top and thickness, in pixels, tell the looks apart without relying on color.
pub table Look | label: Str    | top: Int | thickness: Int {
  running      | "Running"     | 5        | 18
  interrupted  | "Interrupted" | 9        | 10
  paused       | "Paused"      | 13       | 2
  unknown      | "Unknown"     | 13       | 2
  delayed      | "Delay"       | 23       | 4
  missed       | "Missed"      | 2        | 2
}

pub table look_of(state: State) -> Look {
  :running(_)  => :running
  :interrupted => :interrupted
  :paused      => :paused
  :unknown     => :unknown
}

// `job` is a position in the trace's jobs.
pub data Piece { from: Tick, to: Tick, look: Look, job: Size, task: Size, is_complete: Bool }

// In each list, the pieces are in order and don't overlap. A processor's lane has no task.
pub data Lane {
  label: Text,
  task: Size?,
  pieces: List<Piece> = [],
  // These go below the bars, since a job can be delayed while the one before it runs.
  delays: List<Piece> = [],
  // These go above them, and are thinned out separately, so that no crowd of jobs can hide one.
  misses: List<Piece> = [],
}

pub fn lanes_of(converted: Conversion, deadlines: Deadlines) -> List<Lane> {
  var processors =
    converted.processors.map(name => Lane { label: processor_label(name), task: none })
  var tasks =
    List.filled_by(converted.tasks.size, task => Lane { label: converted.tasks[task], task })
  for id, job in converted.trace.jobs {
    if job.spans.is_empty() {
      tasks[job.task].pieces.push(piece_of(id, job, job.start.tick, job.end.tick, :running))
    }

    for span in job.spans {
      piece = piece_of(id, job, span.from, span.to, look_of(span.state))
      tasks[job.task].pieces.push(piece)
      if span.state is :running(processor) { processors[processor].pieces.push(piece) }
    }

    if job.ready() is some(ready) and ready.tick < job.start.tick {
      tasks[job.task].delays.push(piece_of(id, job, ready.tick, job.start.tick, :delayed))
    }

    if deadlines.get(converted.tasks[job.task]) is some(deadline)
        and judge(job, deadline) is :missed {
      tasks[job.task].misses.push(piece_of(id, job, job.start.tick, job.end.tick, :missed))
    }
  }

  for edit lane in processors { lane.pieces.sort_by(piece => piece.from) }
  processors.sorted_by(lane => lane.label) + tasks
}

fn piece_of(id: Size, job: Job, from: Tick, to: Tick, look: Look) -> Piece {
  Piece { from, to, look, job: id, task: job.task, is_complete: job.is_complete() }
}

pub fn processor_label(name: Str) -> Text {
  if name.is_empty() {
    "Processor"
  } else if name.to_int() is none {
    name
  } else {
    "Processor {name}"
  }
}

// A missed job's mark hangs this many pixels from the top of its lane.
pub const mark_height = 12

// What a press is meant for, when it's `depth` pixels below the lane's top.
pub fn Lane.piece_near(self, viewport: Viewport, position: F64, reach: F64, depth: Int) -> Piece? {
  miss = nearest_of(@misses, viewport, position, reach)
  delay = nearest_of(@delays, viewport, position, reach)
  if depth < mark_height and miss is not none { return miss }
  if depth >= Look.delayed.top and delay is not none { return delay }
  nearest_of(@pieces, viewport, position, reach) else delay
}

// The piece at a position, or else the nearest one that's within reach of it.
fn nearest_of(pieces: [Piece], viewport: Viewport, position: F64, reach: F64) -> Piece? {
  next = pieces.partition_point(piece => viewport.position(piece.to) < position)
  near = pieces[max(next - 1, 0)..min(next + 1, pieces.size)]
  nearest = try near.min_by(piece => distance(piece, viewport, position))
  if distance(nearest, viewport, position) <= reach { nearest } else { none }
}

fn distance(piece: Piece, viewport: Viewport, position: F64) -> F64 {
  max(0.0, max(viewport.position(piece.from) - position, position - viewport.position(piece.to)))
}

// Where to draw the item at `index`, in percent of the timeline's width.
pub data Bar { key index: Size, left: F64, width: F64 }

// About a pixel, as a part of the timeline's width.
const sliver = 0.0016

// Places the items that are in view. Each is at least a sliver wide, and those that such a sliver
// covers are left out, so a long log draws no more than a short one.
pub fn bars<T>(items: [T], viewport: Viewport, ticks_of: fn(T) -> (Tick, Tick)) -> List<Bar> {
  var placed = List<Bar>()
  var at = items.partition_point(item => viewport.position(ticks_of(item).1) < 0.0)
  while at < items.size and viewport.position(ticks_of(items[at]).0) <= 1.0 {
    (from, to) = ticks_of(items[at])
    left = viewport.position(from).clamp(0.0, 1.0 - sliver)
    right = max(min(viewport.position(to), 1.0), left + sliver)
    placed.push(Bar { index: at, left: left * 100.0, width: (right - left) * 100.0 })
    at += 1 + items[at + 1..].partition_point(item => viewport.position(ticks_of(item).1) < right)
  }

  placed
}
