// The words that logs tend to use for their events.
import ./log_format { Meaning }

table usual_meaning(word: Str) -> Meaning? {
  "ready" or "activate" or "activated" => :ready
  "start" or "started" or "begin" or "enter" or "entry" or "->" => :start
  "pause" or "paused" or "suspend" or "suspended" or "block" or "blocked" => :pause
  "preempt" or "preempted" or "wait" or "yield" or "sleep" => :pause
  "resume" or "resumed" or "wake" or "continue" => :resume
  "finish" or "finished" or "end" or "exit" or "leave" or "done" or "<-" => :finish
  "stop" or "complete" or "completed"  => :finish
  else                                 => none
}

const joiners = ascii_set("_-.")

// Also knows a word by its last part, if the one before only says whose event it is, as in
// TASK_START. Any other may change the meaning, as in NOT_READY.
pub fn guess_meaning(word: Str) -> Meaning? {
  lower = word.lower_ascii()
  match lower.split_in(joiners) {
    [.., "task" | "job" | "thread" | "isr" | "irq" | "ev" | "evt" | "event", last] =>
      usual_meaning(last)
    else => usual_meaning(lower)
  }
}

// Any last part will do to find the events' field, though the word may be left to the engineer.
pub fn looks_like_event(word: Str) -> Bool {
  lower = word.lower_ascii()
  (usual_meaning(lower) else usual_meaning(lower.split_in(joiners).last() else "")) is not none
}

expect guess_meaning("TASK_START") == :start
expect guess_meaning(each("ready", "Activate", "TASK_ACTIVATED")) == :ready
expect guess_meaning("<-") == :finish
expect guess_meaning(each("restart", "_start", "NOT_READY")) is none
