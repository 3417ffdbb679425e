// Goes from a log's text to each job's ready, delay, response and verdict.
import ./rules/deadlines { Deadline }
import ./rules/requests { StillReady }
import ./testing/logs { cut_off_log, log_with_loss, nav_log, overrun_log }
import ./testing/pasting { Pasted, pasted, plain }

// Each job's ready, and its response as its delay, running and waiting ticks, or why it has none.
fn responses(page: Pasted) -> List<Text> {
  page.converted().trace.jobs.map(job => {
    if not job.is_complete() {
      return if job.ready() is none { "incomplete" } else { "?" }
    }

    (some(ready), some(delay), some(response)) =
      (job.ready(), job.delay(), job.response()) else return job.request.name
    "at {ready.tick}: {response}={delay}+{job.running}+{job.waiting()}"
  })
}

test "a response runs from the ready to the finish" {
  page = pasted(nav_log)
  expect page.gaps().is_empty() and page.converted().still_ready.is_empty()
  expect responses(page) == ["at 0: 12=4+6+2", "unseen", "at 20: 6=1+5+0"]
}

test "a job takes the first ready since the previous one's start, and the others are dropped" {
  page = pasted(overrun_log)
  expect page.gaps().is_empty() and page.converted().still_ready.is_empty()
  expect responses(page) == ["at 0: 25=1+24+0", "at 10: 18=15+3+0", "unseen"]
}

test "a ready during a pause is only a wake-up" {
  first = "0 a ready / 2 a start / 5 a pause / 9 a ready"
  log = "{first} / 11 a resume / 14 a finish / 30 a ready / 33 a start / 35 a finish"
  expect responses(pasted(log)) == ["at 0: 14=2+6+6", "at 30: 5=3+2+0"]
  expect pasted(first).converted().still_ready.is_empty()
}

test "a ready during an interruption asks for the next job" {
  log = "0 a start / 1 b start / 2 a ready / 3 b finish / 4 a finish / 6 a start / 7 a finish"
  expect responses(pasted(log)) == ["unseen", "unseen", "at 2: 5=4+1+0"]
}

test "a gap since the previous start may hide an earlier ready" {
  middle = each("events lost\n10 a ready", "10 a ready\nevents lost", "?? a ready\n10 a ready")
  expect responses(pasted(log_with_loss(middle: middle)))
    == ["at 0: 3=1+2+0", "in_doubt", "at 20: 4=1+3+0"]
}

test "if the previous job has no start, a gap counts as far back as the one that has" {
  rest = "2 a resume / 5 a finish / 20 a ready / 22 a start / 25 a finish"
  expect responses(pasted("{each("", "0 a start / 1 a finish / ")}events lost / {rest}")).last()
    == "in_doubt"
  expect responses(pasted("events lost / 1 a start / 1 a pause / {rest}")).last()
    == "at 20: 5=2+3+0"
}

test "a ready beside a jump of the clock gives no response" {
  log = each("90 a ready / 10 b ignore", "90 b ignore / 10 a ready")
  expect responses(plain("{log} / 12 a start / 15 a finish")) == ["in_doubt"]
}

test "a ready counts across a wrap, and from another processor if its task is the same there" {
  log = "250 a ready c0\n252 b start c1\n4 b finish c1\n4 a start c1\n10 a finish c1"
  var page = plain(log, more: [:processor]).with_clock(256, none)
  expect page.converted().trace.jobs[0].running == 8 and page.converted().processors == ["c1"]
  expect responses(page) == ["unseen", "at 250: 16=10+6+0"]
  page.format.tasks_migrate = false
  expect responses(page) == ["unseen", "unseen"]
  expect page.converted().still_ready == [StillReady { task: "a@c0", line: 1 }]
}

test "an incomplete job uses up its ready, and one that's still waiting makes no job" {
  page = pasted(cut_off_log)
  expect page.gaps().is_empty() and page.converted().tasks == ["a"]
  expect responses(page) == ["incomplete", "at 20: 5=2+3+0", "incomplete"]
  expect page.converted().still_ready == [StillReady { task: "b", line: 7 }]
}

fn verdicts(log: Str, task: Str, deadline: Deadline) -> List<Text> {
  pasted(log).with_deadline(task, deadline).jobs("verdict")
}

test verdicts {
  nav_log, "absent", 1 => ["", "", ""]
  nav_log, "nav", 12   => ["met", "", "met"]
  nav_log, "nav", 11   => ["missed", "", "met"]
  nav_log, "irq", 2    => ["", "unknown", ""]
  nav_log, "irq", 1    => ["", "missed", ""]
  overrun_log, "a", 20 => ["missed", "met", "unknown"]
  cut_off_log, "a", 5  => ["unknown", "met", "unknown"]
  cut_off_log, "a", 1  => ["unknown", "missed", "unknown"]
}

test "a job whose ready is in doubt is only missed if its length alone is too long" {
  middle = each("events lost\n10 a ready", "10 a ready\nevents lost", "?? a ready\n10 a ready")
  expect verdicts(log_with_loss(middle: middle), "a", 4) == ["met", "unknown", "met"]
  expect verdicts(log_with_loss(middle: middle), "a", 2) == ["missed", "missed", "missed"]
}

test "the exports have the responses, and a deadline's columns only for the task that has one" {
  expect pasted(nav_log).with_deadline("nav", 11).jobs("ready,delay,response,deadline,verdict")
    == ["0,4,12,11,missed", ",,,,", "20,1,6,11,met"]
  summed = "most_delay,most_response,deadline,met,missed,unknown"
  expect pasted(nav_log).with_deadline("nav", 11).cells(:summary, summed)
    == ["4,12,11,1,1,0", ",,,,,"]
  expect pasted(nav_log).with_deadline("irq", 2).cells(:summary, summed)
    == ["4,12,,,,", ",,2,0,0,1"]
  expect pasted(overrun_log).with_deadline("a", 20).cells(:summary, summed) == ["15,25,20,1,1,1"]
  expect pasted(cut_off_log).with_deadline("a", 5).cells(:summary, summed) == ["2,5,5,1,0,2"]
}

test "a deadline doesn't affect the pairing" (deadline: Deadline) {
  log = each(nav_log, overrun_log, cut_off_log, log_with_loss()[..])
  var page = pasted(log)
  for task in ["nav", "irq", "a", "b"] { page = page.with_deadline(task, deadline) }
  expect page.converted() == pasted(log).converted()
}
