// The way from a log's text to its answers, for the tests that don't open the page.
import ../conversion { Conversion, convert }
import ../reading/guessing { guess_format }
import ../reading/log_format { LogFormat, Role }
import ../report/exports { Export }
import ../rules/clock { Period, Rate, Silence }
import ../rules/deadlines { Deadline }
import ../rules/gaps { Sign }
import ./formats { plain_format }
import ./sheets { exported }

pub data Pasted { log: Text, format: LogFormat }

// A log with the format that the page guesses for it. A slash may stand for a line's end.
pub fn pasted(lines: Str) -> Pasted {
  log = unfolded(lines)
  Pasted { log, format: guess_format(log) }
}

// The same with `plain_format`, so that nothing depends on the guess.
pub fn plain(lines: Str, more: [Role] = []) -> Pasted {
  Pasted { log: unfolded(lines), format: plain_format(more: more) }
}

pub fn unfolded(lines: Str) -> Text { lines.replace(" / ", "\n") }

pub fn Pasted.with_clock(take self, period: Period?, longest_silence: Silence?) -> Pasted {
  (@format.period, @format.longest_silence) = (period, longest_silence)
  self
}

pub fn Pasted.ignoring(take self, word: Str) -> Pasted {
  @format.words[word] = :ignore
  self
}

pub fn Pasted.with_deadline(take self, task: Str, deadline: Deadline) -> Pasted {
  @format.deadlines[task] = deadline
  self
}

pub fn Pasted.converted(self) -> Conversion { convert(@log, @format) }

// An export's lines, of which the first has its headings.
pub fn Pasted.written(self, kind: Export) -> List<Text> {
  kind.write(@converted(), @format.deadlines).lines().map(line => "{line}")
}

// The rows of "Jobs in microseconds".
pub fn Pasted.in_microseconds(self, rate: Rate) -> List<Text> { @written(:microseconds(rate))[1..] }

// The cells that an export has under these headings, as "nav,10" for "task,running".
pub fn Pasted.cells(self, kind: Export, headings: Str) -> List<Text> {
  exported(kind, @converted(), deadlines: @format.deadlines).map(row => row.text(headings))
}

pub fn Pasted.jobs(self, headings: Str) -> List<Text> { @cells(:jobs, headings) }

// The lines on either side of each gap.
pub fn Pasted.gaps(self) -> List<(Int, Int)> {
  @converted().trace.gaps.map(gap => (gap.from.line, gap.to.line))
}

// What gave each gap away, and on which line.
pub fn Pasted.signs(self) -> List<(Sign, Int)> {
  @converted().trace.gaps.map(gap => (gap.loss.sign, gap.loss.line))
}
