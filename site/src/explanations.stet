// Says in words why a gap was marked and how a line was read.
import ./conversion { Conversion }
import ./reading/lines { Kind }
import ./rules/gaps { Loss }

pub fn explain_loss(loss: Loss, converted: Conversion) -> Text {
  line = converted.lines[loss.line - 1]
  match loss.sign {
    :reported => "The log reports lost events"
    :skipped_number => "The sequence numbers skip"
    :damaged_line => "An event's line is damaged"
    :unknown_word if line.word.is_empty() => "A line has no event word"
    :unknown_word => "The word “{line.word}” isn't mapped"
    :clock_jump => "The clock jumps"
    :long_step(ticks) =>
      "The clock jumps by {ticks.with_commas()} ticks, which is more than “Longest silence” allows"
    :started_twice => "{line.task} starts again without having finished"
    :resumed_unpaused => "{line.task} resumes without having paused"
    :paused_while_stopped => "{line.task} pauses, but wasn't running there"
    :finished_while_stopped => "{line.task} finishes, but wasn't running there"
  }
}

pub fn explain_kind(kind: Kind) -> Text {
  match kind {
    :event(verb) => "Event: {verb.name}"
    :ready => "Event: ready"
    :ignored => "Ignored"
    :skipped => "Skipped: no time"
    :loss_report => "Lost: reported"
    :unknown_word => "Lost: word not mapped"
    :damaged(:unreadable(role)) => "Lost: unreadable {role.name}"
    :damaged(:second_event) => "Lost: damaged by a second event"
    :damaged(:named_twice(role)) => "Lost: damaged, with a second {role.name}"
    :damaged(:stray_word) => "Lost: damaged, with a mapped word out of place"
  }
}
