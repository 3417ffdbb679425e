// Unwraps the readings of a counter that keeps starting over, into ticks that only go forward.

pub type Tick = Int where it >= 0

// How many values the counter goes through before it repeats, such as 65,536 for 16 bits.
pub type Period = Int where it >= 2, "A counter has at least 2 values."

// A point in a log. Several lines can share a tick, so it's the line that says which came first.
pub data Place { line: Int, tick: Tick }

// How the counter got to a reading from the one before. After a jump, nobody knows how long it
// took.
pub type Step = steady | wrapped | jumped

pub data Stamp { tick: Tick, step: Step }

// A counter that falls by less than this part of its period more likely shows two lines out of
// order than a silence of nearly a whole turn. That includes a fall back past 0, as from 1 to 255.
const least_fall_divisor = 16

// Returns none if the counter went back in a way that a wrap doesn't explain.
fn ticks_between(before: Tick, after: Tick, period: Period?) -> Tick? {
  require if period is some(turn) { before < turn and after < turn }

  turn = period else return Tick.of(after - before)
  fall = if after < before { before - after } else { turn - (after - before) }
  if fall < turn / least_fall_divisor { none } else { turn - fall }
}

fn next_stamp(tick: Tick, before: Tick, after: Tick, period: Period?) -> Stamp {
  require if period is some(turn) { before < turn and after < turn }
  claim result.tick >= tick
  claim if goes_back(before, after, period) { result.step == :jumped }
  claim result.step == :jumped or leads_to(before, result.tick - tick, after, period)

  jump = Stamp { tick, step: :jumped }
  elapsed = ticks_between(before, after, period) else return jump
  later = tick.checked_add(elapsed) else return jump
  Stamp { tick: later, step: if after < before { :wrapped } else { :steady } }
}

// Whether a counter that shows `before` would show `after` in so many ticks, and no sooner.
spec fn leads_to(before: Int, ticks: Int, after: Int, period: Period?) -> Bool {
  turn = period else return before + ticks == after
  0 <= ticks < turn and (before + ticks == after or before + ticks == after + turn)
}

// Whether the clock falls, and either it doesn't wrap or the fall is under a sixteenth of a turn.
pub spec fn goes_back(before: Int, after: Int, period: Period?) -> Bool {
  turn = period else return after < before
  0 < before - after < turn / 16 or before + turn - after < turn / 16
}

// Gives each reading its tick. The first keeps its own value, and a jump takes no time.
pub fn unwrap(readings: [Tick], period: Period?) -> List<Stamp> {
  require if period is some(turn) { readings.all(reading => reading < turn) }
  claim result.size == readings.size
  claim every i in 1..result.size { result[i - 1].tick <= result[i].tick }
  claim every i in 1..result.size {
    if goes_back(readings[i - 1], readings[i], period) { result[i].step == :jumped }
  }

  claim every i in 1..result.size {
    result[i].step == :jumped
      or leads_to(readings[i - 1], result[i].tick - result[i - 1].tick, readings[i], period)
  }

  // One wrong reading never adds a turn: unless it makes a jump, the readings on either side of it
  // are as far apart as they'd be without it.
  claim every i in 2..result.size {
    result[i - 1].step == :jumped
      or result[i].step == :jumped
      or leads_to(readings[i - 2], result[i].tick - result[i - 2].tick, readings[i], period)
  }

  first = readings.first() else return []
  var stamps: List<Stamp> = [Stamp { tick: first, step: :steady }]
  for at in 1..readings.size {
    stamps.push(next_stamp(stamps[at - 1].tick, readings[at - 1], readings[at], period))
  }

  stamps
}
