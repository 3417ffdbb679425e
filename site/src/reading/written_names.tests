// Writes events with names before their fields, and damages them. Whatever is then read as an event
// has to be one that was written.
import ../testing/formats { named_format }
import ./lines { Line, read_lines }
import ./log_format { Meaning, Role }
import ./splitting { split }

table Style | opening: Str | pair: Str         | between: Str | closing: Str {
  plain     | ""           | "NAME=VALUE"      | " "          | ""
  padded    | ""           | "NAME=   VALUE"   | " "          | ""
  spaced    | ""           | "NAME = VALUE"    | " "          | ""
  commas    | ""           | "NAME=VALUE"      | ","          | ""
  brackets  | "["          | "NAME=VALUE"      | "] ["        | "]"
  quoted    | ""           | `NAME="VALUE"`    | " "          | ""
  bare_json | "\{"         | `"NAME":VALUE`    | ","          | "}"
  json      | "\{"         | `"NAME": "VALUE"` | ", "         | "}"
}

// `turn` is how far the fields are rotated, so that each can come first.
data Entry { time: u8, task: u8, meaning: Meaning, processor: u8, sequence: u8, turn: u8 }

fn Entry.value(self, role: Role) -> Text {
  match role {
    :time => "{@time}"
    :task => "n{@task}"
    :event => "{@meaning.name}"
    :processor => "{@processor}"
    :sequence => "{@sequence}"
  }
}

// The roles in `blanks` are written with no value.
fn Entry.write(self, style: Style, blanks: [Role] = []) -> Text {
  pairs = List.filled_by(Role.all.size, at => {
    role = Role.all[(at + @turn) % Role.all.size]
    style.pair
      .replace("NAME", role.name)
      .replace("VALUE", if blanks.has(role) { "" } else { @value(role) })
  })

  "{style.opening}{pairs.join(style.between)}{style.closing}"
}

const format = named_format(more: [:processor, :sequence])

// How a line is read after two sound ones.
fn read(text: Str, style: Style) -> Line {
  sound = Entry { time: 0, task: 0, meaning: :start, processor: 0, sequence: 0, turn: 0 }
  read_lines("{sound.write(style)}\n".repeat(2) + text, format)[2]
}

fn Entry.is_read_as(self, line: Line) -> Bool {
  (line.time, line.sequence) == (Int(@time), Int(@sequence))
    and [line.task, line.word, line.processor]
      == [@value(:task), @value(:event), @value(:processor)]
}

test "an event that runs into a line that's cut anywhere is a loss, or else all its own" (
  first: Entry,
  second: Entry,
  style: Style,
) {
  if second.meaning is :ignore { return }
  whole = first.write(style)
  for cut in 0..=whole.size {
    // An open quote hides the second line's names. As README.md's Limits say, that line is then
    // only noticed by a word that's an event's, and that isn't glued to what's around it.
    is_quote_open = whole[..cut].count(`"`) % 2 == 1
    if is_quote_open and (second.meaning is :lost or style is :bare_json) { continue }
    line = read("{whole[..cut]} {second.write(style)}", style)
    expect line.kind.sign_of_loss() is not none or second.is_read_as(line)
  }
}

test "each name has the value that was written for it, whichever ones are left blank" (
  entry: Entry,
  blanks: List<Role>,
) {
  style = each(Style.all)
  text = entry.write(style, blanks: blanks)
  fields = split(text, :punctuation)
  for role in Role.all {
    written = if blanks.has(role) { "" } else { entry.value(role) }
    expect format.text_of(role, fields) == written
  }

  // An event that lacks any of them is a loss.
  if entry.meaning.is_event() {
    line = read(text, style)
    expect line.kind.is_event() == blanks.is_empty()
    is_noise = blanks.has(:time) and blanks.has(:event)
    expect line.kind.is_event() or is_noise or line.kind.sign_of_loss() is not none
  }
}
