// Numbers the tasks and the processors in the order that they appear.
import ../reading/lines { Line }
import ../rules/pairing { Event }

pub type Names {
  tasks_migrate: Bool,
  pub readonly tasks: Map<Text, Size> = Map(),
  pub readonly processors: Map<Text, Size> = Map(),
}

pub fn Names.new(tasks_migrate: Bool) -> Names { Names { tasks_migrate } }

pub fn Names.event_of(edit self, line: Line) -> Event? {
  :event(verb) = line.kind else return none
  task = task_name(line, @tasks_migrate)
  Event { task: id_of(edit @tasks, task), verb, processor: id_of(edit @processors, line.processor) }
}

pub fn task_name(line: Line, tasks_migrate: Bool) -> Text {
  if tasks_migrate or line.processor.is_empty() {
    line.task
  } else {
    "{line.task}@{line.processor}"
  }
}

fn id_of(edit ids: Map<Text, Size>, name: Str) -> Size {
  next = ids.size
  ids.get_or_insert(name, next)
}
