// Formats for the logs that tests write. In both, each meaning's own name is mapped to it.
import ../reading/log_format { LogFormat, Meaning, Role }

const required_roles = [Role.time, Role.task, Role.event]

// For lines such as "12 nav start", with any further roles in the fields after those.
pub fn plain_format(more: [Role] = []) -> LogFormat {
  var format = LogFormat {}
  for at, role in required_roles + more { format.marks[role] = :position(at) }
  format.words = Map.of(Meaning.all, meaning => ("{meaning.name}", meaning))
  format
}

// For lines such as "time=12 task=nav event=start". It has no loss phrases, so the word "lost" only
// counts where a mapped word would.
pub fn named_format(more: [Role] = []) -> LogFormat {
  var format = LogFormat { ..plain_format(), loss_phrases: "" }
  for role in required_roles + more { format.marks[role] = :named(role.name) }
  format
}
