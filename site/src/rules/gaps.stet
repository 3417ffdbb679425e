// The stretches of a log in which events were lost.
import ./clock { Place, Tick }

// What showed that events were lost. The last four are events that contradict an earlier one.
pub type Sign =
  | reported
  | skipped_number
  | damaged_line
  | unknown_word
  | clock_jump
  | long_step(ticks: Tick)
  | started_twice
  | resumed_unpaused
  | paused_while_stopped
  | finished_while_stopped

pub data Loss { sign: Sign, line: Int }

// The events went missing somewhere after the line `from` and before the line `to`.
pub data Gap { from: Place, to: Place, loss: Loss }
  where from.line < to.line and from.tick <= to.tick

// Whether a lost event may have come between these two lines.
pub fn Gap.falls_between(self, first_line: Int, last_line: Int) -> Bool {
  first_line < @to.line and @from.line < last_line
}

pub type Gaps { pub readonly all: List<Gap> = [] }
  claim are_in_order(@all)

// They're in order, and no two overlap.
pub spec fn are_in_order(gaps: [Gap]) -> Bool {
  every later in 0..gaps.size {
    every earlier in 0..later { gaps[earlier].to.line <= gaps[later].from.line }
  }
}

pub fn Gaps.new(all: [Gap] = []) -> Gaps {
  proved require are_in_order(all)

  Gaps { all }
}

pub fn Gaps.add(edit self, gap: Gap) {
  require if @all.last() is some(last) { last.to.line <= gap.from.line }
  claim @all == old @all + [gap]

  @all.push(gap)
}

pub fn Gaps.any_between(self, first_line: Int, last_line: Int) -> Bool {
  claim result == any gap in @all { first_line < gap.to.line and gap.from.line < last_line }

  next = @all.partition_point(gap => gap.to.line <= first_line)
  next < @all.size and @all[next].falls_between(first_line, last_line)
}
