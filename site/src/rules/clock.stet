// Unwraps the readings of a counter that keeps starting over, into ticks that only go forward.

pub type Tick = Int where it >= 0

// How many values the counter goes through before it repeats, such as 65,536 for 16 bits.
pub type Period = Int where it >= 2, "A counter has at least 2 values."

// How many ticks a log may go without telling the time.
pub type Silence = Int where it >= 1, "A silence lasts at least 1 tick."

// How many ticks the counter makes in a second.
pub type Rate = Int where it >= 1

// A point in a log. Several lines can share a tick, so it's the line that says which came first.
pub data Place { line: Int, tick: Tick }

// How the counter got to a reading from the one before. After a jump, nobody knows how long it
// took. A step that's `too_long` to believe is a jump too.
pub type Step = steady | wrapped | jumped | too_long(ticks: Tick)

pub fn Step.is_jump(self) -> Bool { self is :jumped | :too_long(_) }

pub data Stamp { tick: Tick, step: Step }

// A counter that falls by less than this part of its period more likely shows two lines out of
// order than a silence of nearly a whole turn. That includes a fall back past 0, as from 1 to 255.
const least_fall_divisor = 16

// Returns none if the counter went back in a way that a wrap doesn't explain.
fn ticks_between(before: Tick, after: Tick, period: Period?) -> Tick? {
  require if period is some(turn) { before < turn and after < turn }

  turn = period else return Tick.of(after - before)
  fall = if after < before { before - after } else { turn - (after - before) }
  if fall < turn / least_fall_divisor { none } else { turn - fall }
}

// The longest step that's believed. A wrong reading that passes for a wrap makes two steps that add
// up to a turn or more, so by default each has to be under half of one.
pub fn step_limit(period: Period?, longest_silence: Silence?) -> Tick? {
  longest_silence else ((try period) - 1) / 2
}

fn next_stamp(
  tick: Tick,
  before: Tick,
  after: Tick,
  period: Period?,
  longest_silence: Silence?,
) -> Stamp {
  require if period is some(turn) { before < turn and after < turn }
  claim result.tick >= tick
  claim if must_jump(before, after, period, longest_silence) { result.step.is_jump() }
  claim result.step.is_jump() or leads_to(before, result.tick - tick, after, period)

  jump = Stamp { tick, step: :jumped }
  elapsed = ticks_between(before, after, period) else return jump
  if step_limit(period, longest_silence) is some(limit) and elapsed > limit {
    return Stamp { tick, step: :too_long(elapsed) }
  }

  later = tick.checked_add(elapsed) else return jump
  Stamp { tick: later, step: if after < before { :wrapped } else { :steady } }
}

// Whether a counter that shows `before` would show `after` in so many ticks, and no sooner.
spec fn leads_to(before: Int, ticks: Int, after: Int, period: Period?) -> Bool {
  turn = period else return before + ticks == after
  0 <= ticks < turn and (before + ticks == after or before + ticks == after + turn)
}

// Whether the clock falls, and either it doesn't wrap or the fall is under a sixteenth of a turn.
spec fn goes_back(before: Int, after: Int, period: Period?) -> Bool {
  turn = period else return after < before
  0 < before - after < turn / 16 or before + turn - after < turn / 16
}

// Whether the step is longer than the longest silence or, if there's none, half a turn or more.
spec fn takes_too_long(before: Int, after: Int, period: Period?, longest: Silence?) -> Bool {
  ticks = if after < before and period is some(turn) {
    after + turn - before
  } else {
    after - before
  }

  if longest is some(silence) {
    ticks > silence
  } else {
    period is some(turn) and 2 * ticks >= turn
  }
}

pub spec fn must_jump(before: Int, after: Int, period: Period?, longest: Silence?) -> Bool {
  goes_back(before, after, period) or takes_too_long(before, after, period, longest)
}

// Gives each reading its tick. The first keeps its own value, and a jump takes no time.
pub fn unwrap(readings: [Tick], period: Period?, longest_silence: Silence? = none) -> List<Stamp> {
  require if period is some(turn) { readings.all(reading => reading < turn) }
  claim result.size == readings.size
  claim every i in 1..result.size { result[i - 1].tick <= result[i].tick }
  claim every i in 1..result.size {
    if must_jump(readings[i - 1], readings[i], period, longest_silence) { result[i].step.is_jump() }
  }

  claim every i in 1..result.size {
    result[i].step.is_jump()
      or leads_to(readings[i - 1], result[i].tick - result[i - 1].tick, readings[i], period)
  }

  // By default, one wrong reading never adds a turn: unless it makes a jump, the readings on either
  // side of it are as far apart as they'd be without it.
  claim every i in 2..result.size {
    if longest_silence is none
        and not result[i - 1].step.is_jump()
        and not result[i].step.is_jump() {
      leads_to(readings[i - 2], result[i].tick - result[i - 2].tick, readings[i], period)
    }
  }

  first = readings.first() else return []
  var stamps: List<Stamp> = [Stamp { tick: first, step: :steady }]
  for at in 1..readings.size {
    (before, after) = (readings[at - 1], readings[at])
    stamps.push(next_stamp(stamps[at - 1].tick, before, after, period, longest_silence))
  }

  stamps
}
