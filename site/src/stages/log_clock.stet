// A log's clock once it's unwrapped. Only the lines that tell the time have a reading, and this is
// the one place that matches those with their stamps.
import ../reading/lines { Line }
import ../reading/log_format { LogFormat }
import ../rules/clock { Stamp, Tick, unwrap }
import ./signs { clock_jumps, time_in }

pub type LogClock {
  // The counter's value in each line that tells the time, and what that was unwrapped to.
  pub readonly readings: List<Tick>,
  pub readonly stamps: List<Stamp>,
  // The same stamps at their lines' positions, with none for every other line.
  pub readonly by_line: List<Stamp?>,
}

pub fn LogClock.new(lines: [Line], format: LogFormat) -> LogClock {
  claim result.by_line.size == lines.size
  claim every at, line in lines { (result.by_line[at] is none) == (time_in(line) is none) }
  claim every at in 0..lines.size {
    if clock_jumps(lines, at, format) { result.by_line[at]?.step is some(:jumped | :too_long(_)) }
  }

  readings = lines.filter_map(line => line.trusted_time())
  stamps = unwrap(readings, format.period, longest_silence: format.longest_silence)
  prove readings == lines.filter_map(time_in)
  var by_line = List<Stamp?>(), next = 0
  for index, line in lines {
    invariant next == lines[..index].filter_map(time_in).size
    invariant every at in 0..index { (by_line[at] is none) == (time_in(lines[at]) is none) }
    invariant every at in 0..index {
      if clock_jumps(lines, at, format) { by_line[at]?.step is some(:jumped | :too_long(_)) }
    }

    if line.trusted_time() is none {
      by_line.push(none)
    } else {
      proof reading_of_line(lines, index)
      by_line.push(stamps[next])
      next += 1
    }
  }

  LogClock { readings, stamps, by_line }
}

// A line's reading comes right after those of the lines before it.
proof fn reading_of_line(lines: [Line], at: Int) {
  require 0 <= at < lines.size and time_in(lines[at]) is not none

  spec earlier = lines[..at].filter_map(time_in)
  claim lines.filter_map(time_in).get(earlier.size) == time_in(lines[at])
  claim lines.filter_map(time_in).get(earlier.size - 1) == earlier.last()
}

pub fn LogClock.first_tick(self) -> Tick { @stamps.first()?.tick else 0 }

pub fn LogClock.last_tick(self) -> Tick { @stamps.last()?.tick else 0 }

pub fn LogClock.duration(self) -> Tick { @last_tick() - @first_tick() }

// The ticks at which the counter started over.
pub fn LogClock.wraps(self) -> List<Tick> {
  var ticks = List<Tick>()
  for at, stamp in @stamps {
    if stamp.step is :wrapped { ticks.push(stamp.tick - @readings[at]) }
  }

  ticks
}

// A step of the clock, and the line that it ends on.
pub data Stride { ticks: Tick, line: Int }

// The longest step that wasn't taken for a jump, or the first of several.
pub fn LogClock.longest_step(self) -> Stride? {
  var longest: Stride? = none, previous: Tick? = none
  for index, slot in @by_line {
    stamp = slot else continue
    if previous is some(before) and not stamp.step.is_jump() {
      ticks = stamp.tick - before
      if ticks > (longest?.ticks else -1) { longest = Stride { ticks, line: index + 1 } }
    }

    previous = stamp.tick
  }

  longest
}

// When the clock jumps, the reading before may be too high, or the one after too low.
pub fn LogClock.lines_beside_jumps(self) -> Set<Int> {
  var lines = Set<Int>(), previous_line = 0
  for index, slot in @by_line {
    stamp = slot else continue
    if stamp.step.is_jump() {
      lines.add(previous_line)
      lines.add(index + 1)
    }

    previous_line = index + 1
  }

  lines
}
