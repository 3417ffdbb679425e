// The first step, in which the engineer clicks on the fields of a few lines to say what they are.
import icons { Icon }
import widgets/menus
import ../reading/log_format { Role }
import ../reading/splitting { Separator, split }
import ../workspace
import ./step { Step }
import ./undoing

const shown_lines = 4

fn separate_by(separator: Separator) {
  undoing.offer("Marked the fields afresh.")
  workspace.separate_by(separator)
}

pub view FieldMarker() {
  <Step number={1} title="Mark the fields">
    <Excerpt key={workspace.log}/>
    <ul class="marks">
      for role in Role.all {
        if workspace.format.marks.get(role) is some(locator) {
          <li><b data-role={role}>{role.label}</b>" {locator.label()}"</li>
        } else if role.is_required {
          <li class="danger"><b data-role={role}>{role.label}</b>" not marked"</li>
        }
      }
    </ul>
    <label class="setting">
      "Split lines at"
      <select value={workspace.format.separator} on.change={separate_by(value)}>
        for separator in Separator.all {
          <option value={separator.name}>{separator.label}</option>
        }
      </select>
    </label>
  </Step>
}

view Excerpt() {
  // It begins below any banner.
  var first = workspace.converted.lines.find_where(line => line.time is not none) else 0
  live end = min(@first + shown_lines, workspace.log_lines.size)

  <div class="excerpt">
    <header>
      <p class="muted">"Click a field to say what it is."</p>
      <button
        class="ghost icon small"
        aria-label="Earlier lines"
        disabled={@first == 0}
        on.click={@first = max(@first - shown_lines, 0)}
      >
        <Icon name={icons.chevron_up}/>
      </button>
      <button
        class="ghost icon small"
        aria-label="Later lines"
        disabled={@end == workspace.log_lines.size}
        on.click={@first = @end}
      >
        <Icon name={icons.chevron_down}/>
      </button>
    </header>
    <div class="lines mono">
      for index in @first..@end {
        <MarkableLine number={index + 1} text={workspace.log_lines[index]}/>
      }
    </div>
  </div>
}

// A field, with the punctuation that comes before it.
data Segment { before: Text, field: Text, name: Text?, role: Role? }

// Returns the line's fields, and the punctuation after the last one.
fn segments_of(line: Str) -> (List<Segment>, Text) {
  fields = split(line, workspace.format.separator)
  var segments = List<Segment>(), end = 0
  for at, field in fields {
    role = Role.all.first_where(role => workspace.format.position_of(role, fields) == at)
    segments.push(Segment {
      before: line[end..field.start],
      field: field.text,
      name: field.name,
      role,
    })

    end = field.start + field.text.size
  }

  (segments, line[end..])
}

view MarkableLine(number: Int, text: Str) {
  // A file that isn't a log may be one endless line.
  live parts = segments_of(text.first_bytes(1000))

  <div class="line">
    <span class="line-number">{number}</span>
    for at, segment in @parts.0 key at {
      <span class="segment">
        <span>{segment.before}</span>
        <FieldMenu
          segment={segment}
          aria-label="{segment.field} in line {number}"
          on.mark={workspace.mark(value, at, segment.name)}
        />
      </span>
    }
    <span>{@parts.1}</span>
  </div>
}

view FieldMenu(segment: Segment, on.mark: Role, ...menus.Menu) {
  <menus.Menu class="plain field" data-role={segment.role} ...>
    view label() { {segment.field} }
    for role in Role.all {
      <menus.RadioItem
        checked={segment.role == role}
        on.click={if segment.role != role { on.mark(role) }}
      >
        {role.label}
      </menus.RadioItem>
    }
    <menus.RadioItem
      checked={segment.role is none}
      on.click={if segment.role is some(role) { workspace.unmark(role) }}
    >
      "None of these"
    </menus.RadioItem>
  </menus.Menu>
}
