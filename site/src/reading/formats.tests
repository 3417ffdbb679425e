import ./log_format { LogFormat, Meaning, Role }

// For lines such as "12 nav start", with any further roles in the fields after those.
pub fn plain_format(more: [Role] = []) -> LogFormat {
  var format = LogFormat {}
  for at, role in [Role.time, Role.task, Role.event] + more { format.marks[role] = :position(at) }
  format.words = Map.of(Meaning.all, meaning => ("{meaning.name}", meaning))
  format
}
