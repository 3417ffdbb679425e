// Finds the ready line that asked for each job. It runs after the pairing, and can't change it.
import ./clock { Place }
import ./pairing { Verb }

// An event's line, which has no verb if it's a ready. It names its task, which may never get a job.
pub data Cue { place: Place, task: Text, verb: Verb? }

// What came before a job's start: its ready, and the line of its task's previous start, or else 0.
pub data Lead { ready: Place?, previous_start: Int }
  where if ready is some(place) { previous_start < place.line }

pub data StillReady { task: Text, line: Int }

// `leads` has each start's, by its line. Those that are `still_ready` at the end are in order.
pub data Requests { leads: Map<Int, Lead>, still_ready: List<StillReady> }

// One task's lines so far, and the lead that its next job would have.
data History { latest: Verb? = none, lead: Lead = Lead { ready: none, previous_start: 0 } }

pub fn find_requests(cues: [Cue]) -> Requests {
  var histories = Map<Text, History>(), leads = Map<Int, Lead>()
  for cue in cues {
    edit history = histories.get_or_insert(cue.task, History {})
    if cue.verb is :start { leads[cue.place.line] = history.lead }
    history.follow(cue)
  }

  var still_ready = List<StillReady>()
  for task, history in histories {
    if history.lead.ready is some(ready) { still_ready.push(StillReady { task, line: ready.line }) }
  }

  still_ready.sort_by(waiting => waiting.line)
  Requests { leads, still_ready }
}

fn History.follow(edit self, cue: Cue) {
  match (cue.verb, @latest) {
    // This is only a wake-up.
    (none, some(:pause)) => {}
    (none, _) => @lead = Lead { ..@lead, ready: @lead.ready else cue.place }
    (some(:start), _) => @lead = Lead { ready: none, previous_start: cue.place.line }
    // This is the first line of a job whose start isn't in the log, so the ready was that job's.
    (_, none | some(:finish)) => @lead = Lead { ..@lead, ready: none }
    else => {}
  }

  @latest = cue.verb else @latest
}
