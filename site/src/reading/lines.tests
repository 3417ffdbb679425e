import ../testing/formats { named_format, plain_format }

fn kind(text: Str, format: LogFormat = plain_format()) -> Kind { read_lines(text, format)[0].kind }

expect kind("12 nav start") == :event(:start)
expect kind("12 nav start", format: LogFormat {}) == :skipped
expect kind("12 nav ignore") == :ignored
expect kind("tick task event") == :skipped
expect kind("12 nav strat") == :unknown_word
expect kind("12 na") == :unknown_word
expect kind("av start") == :damaged(:unreadable(:time))
expect kind("1?2 nav start") == :damaged(:unreadable(:time))
expect kind(`12 "" start`) == :damaged(:unreadable(:task))

expect kind("12 nav start", format: plain_format(more: [:processor]))
  == :damaged(:unreadable(:processor))

expect kind("12 nav start x", format: plain_format(more: [:sequence]))
  == :damaged(:unreadable(:sequence))

expect kind("256 nav start", format: LogFormat { ..plain_format(), period: 256 })
  == :damaged(:unreadable(:time))

test "a loss phrase counts in any case and anywhere, except in an event's task" {
  expect kind(each("** 4 events LOST **", "12 uart ignore overflow", "12 nav start (2 dropped)"))
    == :loss_report
  expect kind("12 overflow_isr start") == :event(:start)
}

test "a task's name doesn't hide a loss phrase that has the same letters" {
  (separator, line) = each(
    (splitting.Separator.punctuation, "(overflow) 12 low start"),
    (splitting.Separator.punctuation, `größe-lost 12 "s" start`),
    (splitting.Separator.comma, `2 dropped, 12, "d", start`),
  )
  var format = LogFormat { ..plain_format(), separator }
  for at, role in [Role.time, Role.task, Role.event] { format.marks[role] = :position(at + 1) }
  expect kind(line, format: format) == :loss_report
}

test "a blank phrase matches nothing, and a word can report a loss by itself" {
  format = LogFormat { ..plain_format(), loss_phrases: " , " }
  expect kind("12 nav start", format: format) == :event(:start)
  expect kind("12 nav lost", format: format) == :loss_report
}

test "a counter that goes down is turned over" {
  format = LogFormat { ..plain_format(), period: 100, counts_down: true }
  expect read_lines("99 a start\r\n90 a finish\r\n", format).map(line => line.time) == [0, 9]
}

test "words are counted, but not those of a heading or a loss report" {
  format = plain_format()
  lines = read_lines("tick task event\n1 a start\n2 a zzz\n9 were lost!\n3 b start", format)
  expect count_words(lines, format).map((word, count) => "{word} {count}") == ["start 2", "zzz 1"]
}

test "a word that's mapped to a loss counts on a line of its own" {
  var format = plain_format()
  format.words["OVF"] = :lost
  expect kind("OVF", format: format) == :loss_report
}

test "a line that's cut short is a loss, as long as it still has an event's word or a loss's" {
  (meaning, before, after) =
    (each(log_format.Meaning.all), each("", "av ", "2 ", "? x nav "), each("", " 7"))
  var format = plain_format()
  format.words["word"] = meaning
  if meaning is :ignore { return }
  if each(false, true) { format.words[""] = :ignore }
  expect kind("{before}word{after}", format: format).sign_of_loss() is not none
}

// How a line is read after two that have the usual three fields.
fn kind_among_others(text: Str) -> Kind {
  read_lines("1 a start\n2 a finish\n{text}", plain_format())[2].kind
}

test "an event's line is damaged by an event word past the usual fields, and by nothing else" {
  word = each("ready", "start", "pause", "resume", "finish")
  expect kind_among_others("3 b start {each("", "4 c ")}{word}") == :damaged(:second_event)
  expect kind_among_others("3 b start {each("prio 3", "ignore", "restart")}") == :event(:start)
  expect kind_among_others("3 b ignore 4 c {word}") == :damaged(:stray_word)
}

test "a ready line is an event's line, so it can be damaged or run into another" {
  expect kind("12 {each("nav", "overflow_isr")} ready") == :ready
  expect kind(each("?? nav ready", "av ready")) == :damaged(:unreadable(:time))
  expect kind(`12 "" ready`) == :damaged(:unreadable(:task))
  expect kind("12 nav ready", format: plain_format(more: [:processor]))
    == :damaged(:unreadable(:processor))
  expect kind("12 nav ready x", format: plain_format(more: [:sequence]))
    == :damaged(:unreadable(:sequence))
  expect kind("12 nav ready (2 dropped)") == :loss_report
  expect kind_among_others("3 b ready 4 c {each("start", "ready")}") == :damaged(:second_event)
  expect kind_among_others("3 b ready prio 3") == :ready
}

test "an event word does no harm in a marked field, or among the usual ones" {
  format = named_format()
  log =
    "time=1 task=a event=start\ntime=2 task=a event=finish\ncode=7 time=3 event=start task=pause"
  expect read_lines(log, format)[2].kind == :event(:start)
  expect read_lines("{log} then=finish", format)[2].kind == :damaged(:second_event)
  expect read_lines("{log} event=finish", format)[2].kind == :damaged(:named_twice(:event))
  expect kind("1 a start until finish") == :event(:start)
}

fn joined_count(log: Str) -> Int {
  read_lines(log, plain_format()).count(line => line.kind is :damaged(:second_event))
}

test "the usual number of fields is the commonest in the first 300 events, or the smaller of two" {
  (short, long) = ("1 a start\n", "1 a start then finish\n")
  expect joined_count(each(short + long, long + short)) == 1
  expect joined_count(short + long.repeat(2)) == 0
  expect joined_count("1 a ignore\nboot is done\n".repeat(200) + short + long.repeat(2)) == 0
  expect joined_count(long.repeat(150) + short.repeat(150) + long.repeat(50)) == 200
  expect joined_count(short.repeat(149) + long.repeat(151) + short.repeat(50)) == 0
}

test "ready lines don't change the usual number of fields" {
  expect joined_count("1 a ready\n".repeat(3) + "1 a start then finish") == 0
  expect joined_count("1 a ready by irq 3\n".repeat(3) + "1 a start\n2 a finish 3 b start") == 1
}

test "digits in thousands are still two fields for any role but the time" {
  var format = plain_format(more: [:sequence])
  (format.marks[:event], format.marks[:task]) = (:position(1), :position(2))
  line = read_lines("12 start 7,250", format)[0]
  expect (line.kind, line.task, line.sequence) == (:event(:start), "7", 250)
  expect kind("6,100 nav start") == :damaged(:unreadable(:time))
}

fn named_kind(text: Str) -> Kind { kind(text, format: named_format()) }

test named_kind {
  "time=1 task=a task=b event=ready"               => :damaged(:named_twice(:task))
  "time=1 event=ignore time=2 event=start"         => :damaged(:named_twice(:time))
  "time=1 event=ignore time=2 event=lost"          => :damaged(:named_twice(:time))
  "time=1 event=sta time=2 task=a event=start"     => :damaged(:named_twice(:time))
  `{"time":1,"time":1,"task":"a","event":"start"}` => :damaged(:named_twice(:time))
  "time=1 event=lost time=2"                       => :loss_report
  "time=1 task=task event=start time arg=1 arg=1"  => :event(:start)
  "time=1 time=2 task=a event=ignore"              => :ignored
  "time=? time=?"                                  => :skipped
}

test "a field that's marked by its position has a name too" {
  var format = named_format()
  format.marks[:time] = :position(1)
  expect kind("t=1 t=2 task=a event=start", format: format) == :damaged(:named_twice(:time))
}

test "whatever is ignored, an event's word or a loss's isn't dropped from a line with extra fields" (
  extras: List<Bool>,
  meaning: log_format.Meaning,
) {
  var format = LogFormat { ..plain_format(), loss_phrases: "" }
  format.words["word"] = meaning
  for word in ["", "Svc", "7"] { format.words[word] = :ignore }
  filler = extras.map(is_number => if is_number { "7 " } else { "Svc " }).join("")
  read = kind("{each("12", "??")} Tmr Svc {filler}word{each("", " 7")}", format: format)
  expect (read.sign_of_loss() is none) == (meaning is :ignore)
}

test "an ignored line costs nothing for a marked field, or for an empty one" {
  var format = plain_format()
  format.words[""] = :lost
  expect kind(each("12 start ignore", `12 nav ignore ""`, "12 nav ignore ignore"), format: format)
    == :ignored
}

test "an empty field has the meaning of “no word”, though it never damages an ignored line" {
  var format = plain_format()
  format.words[""] = :start
  expect kind(`boot is done ""`, format: format) == :damaged(:unreadable(:time))
  expect read_lines("1 a start\n2 a finish \"\"", format)[1].kind == :damaged(:second_event)
  named = LogFormat { ..named_format(), words: format.words }
  expect kind("time=1 time=2 task= event=ignore", format: named) == :ignored
  format.words[""] = :lost
  expect kind(`boot is done ""`, format: format) == :loss_report
}
