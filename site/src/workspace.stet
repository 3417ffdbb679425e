// The log that's open and its format. Everything that the page shows follows from those two.
import json { Json }
import ./conversion { convert }
import ./reading/guessing { guess_format }
import ./reading/log_format { LogFormat, Meaning, Role }
import ./reading/notation { Notation }
import ./reading/splitting { Separator }
import ./rules/clock { Period, Rate, Silence, Tick }
import ./rules/deadlines { Deadline }
import ./samples { Sample }

pub data Snapshot { title: Text, log: Text, format: LogFormat }
Snapshot is Json

const storage_key = "workspace"

var on_arrival = kept_snapshot() else snapshot_of(Sample.motor)

pub var title = @on_arrival.title
pub var log = @on_arrival.log
pub var format = @on_arrival.format

pub live log_lines = @log.lines().map(line => "{line}")

// The conversion isn't told the rate or the deadlines, so they can't affect it, and changing one
// doesn't redo it.
live format_to_convert = @format.for_conversion()
pub live converted = convert(@log, @format_to_convert)

// Whether the open log and its format would come back after a reload.
pub var is_kept = true

// A customer's log outlasts a reload, but not its tab.
task keep_for_reload {
  restart on @title, @log, @format

  @is_kept = Storage.set(:session, storage_key, json.encode(snapshot()))
  if not @is_kept {
    // This one is too large, and an earlier log mustn't come back in its place.
    _ = Storage.set(:session, storage_key, none)
  }
}

fn kept_snapshot() -> Snapshot? {
  json.try_decode<Snapshot>(try Storage.get(:session, storage_key))
}

fn snapshot_of(sample: Sample) -> Snapshot {
  Snapshot { title: sample.log_title(), log: sample.text, format: sample.format() }
}

pub fn open(name: Str, text: Str) {
  @title = name
  @log = tidied(text)
  @format = guess_format(@log)
}

pub fn open_sample(sample: Sample) { restore(snapshot_of(sample)) }

// Opens a new text of that log, with the same title and format.
pub fn revise(original: Snapshot, text: Str) { restore(Snapshot { ..original, log: tidied(text) }) }

// A serial console may end its lines in any way, and a Windows editor may add a byte-order mark.
fn tidied(text: Str) -> Text {
  text.trim_prefix("\u{feff}").replace("\r\n", "\n").replace("\r", "\n")
}

pub fn snapshot() -> Snapshot { Snapshot { title: @title, log: @log, format: @format } }

pub fn restore(earlier: Snapshot) {
  (@title, @log, @format) = (earlier.title, earlier.log, earlier.format)
}

// The rest change the format, in the order of the page's five steps.
pub fn separate_by(separator: Separator) { guessing.separate_by(edit @format, separator, @log) }

// Gives a role to the field with this position and name, and to its like in every other line.
pub fn mark(role: Role, at: Size, name: Text?) {
  locator = guessing.locator_for(at, name, @format.separator, @log)
  guessing.mark(edit @format, role, locator, @log)
}

pub fn unmark(role: Role) { _ = @format.marks.swap_remove(role) }

pub fn map_word(word: Str, meaning: Meaning?) {
  if meaning is some(chosen) {
    @format.words[word] = chosen
  } else {
    _ = @format.words.swap_remove(word)
  }
}

pub fn ignore_words(words: [Text]) {
  for word in words { @format.words[word] = :ignore }
}

pub fn set_loss_phrases(phrases: Str) { @format.loss_phrases = phrases }

pub fn set_notation(notation: Notation) { @format.notation = notation }
pub fn set_period(period: Period?) { @format.period = period }
pub fn set_counts_down(counts_down: Bool) { @format.counts_down = counts_down }
pub fn set_longest_silence(silence: Silence?) { @format.longest_silence = silence }
pub fn set_rate(rate: Rate?) { @format.rate = rate }

pub fn set_slack(slack: Tick) { @format.slack = slack }
pub fn set_resumes_unpaused(is_allowed: Bool) { @format.resumes_unpaused = is_allowed }
pub fn set_tasks_migrate(tasks_migrate: Bool) { @format.tasks_migrate = tasks_migrate }

pub fn set_deadline(task: Str, deadline: Deadline?) {
  if deadline is some(ticks) {
    @format.deadlines[task] = ticks
  } else {
    _ = @format.deadlines.swap_remove(task)
  }
}

pub fn use_format(saved: LogFormat) { @format = saved }
