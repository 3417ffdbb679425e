// Finds the ready line that asked for each job. It runs after the pairing, and can't change it.
import ./clock { Place }
import ./pairing { Verb }

// An event's line, which has no verb if it's a ready. It names its task, which may never get a job.
pub data Cue { place: Place, task: Text, verb: Verb? }

// What came before a job's start: its ready, and the line of its task's previous start, or else 0.
pub data Lead { ready: Place?, previous_start: Int }
  where if ready is some(place) { previous_start < place.line }

pub data StillReady { task: Text, line: Int }

// `leads` has each start's, by its line. Those that are `still_ready` at the end are in order.
pub data Requests { leads: Map<Int, Lead>, still_ready: List<StillReady> }

// One task's lines so far, and the lead that its next job would have.
data History { latest: Verb? = none, lead: Lead = Lead { ready: none, previous_start: 0 } }

spec fn is_ready_of(ready: Place?, task: Text, cues: [Cue]) -> Bool {
  ready is none or any cue in cues { cue.verb is none and cue.task == task and ready == cue.place }
}

// Whether the line is a start, and its ready is one of the same task's.
spec fn is_lead_of(lead: Lead, line: Int, cues: [Cue]) -> Bool {
  any cue in cues {
    cue.place.line == line and cue.verb is some(:start) and is_ready_of(lead.ready, cue.task, cues)
  }
}

pub fn find_requests(cues: [Cue]) -> Requests {
  // No job is timed from another task's line, or from a line that isn't a ready.
  claim every line, lead in result.leads { is_lead_of(lead, line, cues) }

  var histories = Map<Text, History>(), leads = Map<Int, Lead>()
  for cue in cues {
    invariant every task, earlier in histories { is_ready_of(earlier.lead.ready, task, cues) }
    invariant every line, lead in leads { is_lead_of(lead, line, cues) }

    edit history = histories.get_or_insert(cue.task, History {})
    if cue.verb is :start { leads[cue.place.line] = history.lead }
    history.follow(cue)
  }

  var still_ready = List<StillReady>()
  for task, history in histories {
    if history.lead.ready is some(ready) { still_ready.push(StillReady { task, line: ready.line }) }
  }

  still_ready.sort_by(waiting => waiting.line)
  Requests { leads, still_ready }
}

fn History.follow(edit self, cue: Cue) {
  match (cue.verb, @latest) {
    // This is only a wake-up.
    (none, some(:pause)) => {}
    (none, _) => @lead = Lead { ..@lead, ready: @lead.ready else cue.place }
    (some(:start), _) => @lead = Lead { ready: none, previous_start: cue.place.line }
    // This is the first line of a job whose start isn't in the log, so the ready was that job's.
    (_, none | some(:finish)) => @lead = Lead { ..@lead, ready: none }
    else => {}
  }

  @latest = cue.verb else @latest
}
