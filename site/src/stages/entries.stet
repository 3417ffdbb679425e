// Turns the lines into what the pairing and the search for readies take.
import ../reading/lines { Line }
import ../rules/clock { Place, Stamp }
import ../rules/gaps { Loss, Sign }
import ../rules/pairing { Entry, line_before }
import ../rules/requests { Cue }
import ./names { Names, task_name }
import ./sequence { Numbering }
import ./signs { is_loss, number_in, number_skips, time_in }

// Whether the first entry on this line or after it has a loss.
spec fn tells_of_loss(entries: [Entry], line: Int) -> Bool {
  any at, entry in entries {
    entry.loss is not none and line_before(entries, at) < line <= entry.place.line
  }
}

// The signs of loss in signs.stet, once the clock's jumps have been stamped.
spec fn shows_loss(lines: [Line], stamps: [Stamp?], at: Int) -> Bool {
  require 0 <= at < lines.size == stamps.size

  is_loss(lines[at]) or number_skips(lines, at) or stamps[at]?.step is some(:jumped | :too_long(_))
}

// Makes an entry of each line that tells the time, with the first sign of loss since the one
// before.
pub fn entries_of(lines: [Line], stamps: [Stamp?], edit names: Names) -> List<Entry> {
  proved require stamps.size == lines.size
  proved require every at, line in lines { (stamps[at] is none) == (time_in(line) is none) }

  // The pairing is told of each sign, unless it comes after the last entry.
  claim every at in 0..lines.size {
    if shows_loss(lines, stamps, at) {
      tells_of_loss(result, at + 1) or line_before(result, result.size) <= at
    }
  }

  // The pairing gets no event from a ready line, just as from an ignored one.
  claim every entry in result {
    entry.event is none or lines.get(entry.place.line - 1)?.kind is some(:event(_))
  }

  var entries = List<Entry>(), loss: Loss? = none, numbering = Numbering(lines)
  for index, line in lines {
    invariant numbering.previous == lines[..index].filter_map(number_in).last()
    invariant every number in lines.filter_map(number_in) { number <= numbering.highest }
    invariant line_before(entries, entries.size) <= index
    invariant every at in 0..index {
      if shows_loss(lines, stamps, at) {
        tells_of_loss(entries, at + 1)
          or (loss is not none and line_before(entries, entries.size) <= at)
      }
    }

    stamp = stamps[index] else {
      loss = loss else loss_at(index, line.kind.sign_of_loss())
      continue
    }

    if numbering.skips_to(line.sequence) { loss = loss else loss_at(index, :skipped_number) }
    if stamp.step is :jumped { loss = loss else loss_at(index, :clock_jump) }
    if stamp.step is :too_long(ticks) { loss = loss else loss_at(index, :long_step(ticks)) }
    place = Place { line: index + 1, tick: stamp.tick }
    entries.push(Entry { place, event: names.event_of(line), loss: loss.take() })
  }

  if loss is some(last) and entries.last()?.place.tick is some(tick) {
    entries.push(Entry { place: Place { line: last.line, tick }, event: none, loss })
  }

  entries
}

fn loss_at(index: Size, sign: Sign?) -> Loss? { Loss { sign: try sign, line: index + 1 } }

pub fn cues_of(entries: [Entry], lines: [Line], tasks_migrate: Bool) -> List<Cue> {
  // Many logs have no ready lines, and then there's nothing to look for.
  if not lines.any(line => line.kind is :ready) { return [] }
  entries.filter_map(entry => {
    line = lines[entry.place.line - 1]
    if not line.kind.is_event() { return none }
    Cue { place: entry.place, task: task_name(line, tasks_migrate), verb: entry.event?.verb }
  })
}
