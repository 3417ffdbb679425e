// Says what the signs of loss are, as README.md does, for the claims on a conversion. These are
// kept apart from the code that finds the signs, and of that they only use `is_round`.
import ../reading/lines { Line }
import ../reading/log_format { LogFormat }
import ../rules/clock { Tick, must_jump }
import ./sequence { is_round }

pub spec fn is_loss(line: Line) -> Bool { line.kind is :loss_report | :unknown_word | :damaged(_) }

pub spec fn time_in(line: Line) -> Tick? {
  if line.kind is :event(_) | :ready | :ignored { line.time } else { none }
}

pub spec fn number_in(line: Line) -> Tick? {
  if time_in(line) is none { none } else { line.sequence }
}

pub spec fn clock_jumps(lines: [Line], at: Int, format: LogFormat) -> Bool {
  require 0 <= at < lines.size

  before = lines[..at].filter_map(time_in).last() else return false
  time_in(lines[at]) is some(after)
    and must_jump(before, after, format.period, format.longest_silence)
}

pub spec fn number_skips(lines: [Line], at: Int) -> Bool {
  require 0 <= at < lines.size

  before = lines[..at].filter_map(number_in).last() else return false
  after = number_in(lines[at]) else return false
  is_highest = every number in lines.filter_map(number_in) { number <= before }
  starts_over = after == 0 and after != before and is_highest and is_round(before)
  after != before + 1 and not starts_over
}
