import ./clock { Place }
import ./gaps { Loss }
import ./pairing { Entry, Event, Verb }

fn number(word: Str) -> Int { word.to_int() else panic("the script has a bad number") }

// Reads a script such as "0 a start, 4, lost, 9 a finish 1". Each part is one line, with a tick, a
// task's letter, a verb and a processor. A line may have just a tick, or report a loss.
pub fn entries_of(script: Str) -> List<Entry> {
  var entries = List<Entry>(), loss: Loss? = none
  for index, part in script.split(',').list() {
    words = part.words().list()
    if words.is_empty() { continue }
    if words[0] == "lost" {
      loss = Loss { sign: :reported, line: index + 1 }
      continue
    }

    place = Place { line: index + 1, tick: number(words[0]) }
    entries.push(Entry { place, event: event_of(words), loss: loss.take() })
  }

  entries
}

fn event_of(words: [Str]) -> Event? {
  verb = try Verb.from_name(try words.get(2))
  Event { task: words[1][0] - 'a', verb, processor: number(words.get(3) else "0") }
}
