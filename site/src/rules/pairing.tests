import ./scripts { entries_of }

// These scripts allow a resume with no pause, since that leaves the most to get wrong.
fn paired(script: Str, slack: Tick) -> Trace {
  pair(entries_of(script), slack, resumes_unpaused: true)
}

// Each job's task, length, running, paused and interrupted ticks.
fn timings(script: Str, slack: Tick = 0) -> List<Text> {
  paired(script, slack).jobs.map(job => {
    name = Char(u8(Int('a') + job.task))
    if not job.is_complete() { return "{name} {job.status.name}" }
    "{name} {job.length()}={job.running}+{job.paused}+{job.interrupted}"
  })
}

fn gaps_in(script: Str) -> List<(Sign, Int, Int)> {
  paired(script, 0).gaps.map(gap => (gap.loss.sign, gap.from.tick, gap.to.tick))
}

expect timings("").is_empty()
expect timings("0 a start, 4 a pause, 9 a resume, 11 a finish") == ["a 11=6+5+0"]

test "nested interruptions are subtracted once at each level" {
  script = "0 a start, 10 b start, 13 c start, 15 c finish, 20 b finish, 50 a finish"
  expect timings(script) == ["a 50=40+0+10", "b 10=8+0+2", "c 2=2+0+0"]
}

test "a paused job isn't interrupted, and nor is one on another processor" {
  script =
    "0 a start, 1 c start 1, 2 a pause, 3 b start, 5 b finish, 7 a resume, 8 a finish, 9 c finish 1"
  expect timings(script) == ["a 8=3+5+0", "c 8=8+0+0", "b 2=2+0+0"]
}

test "a job can resume on another processor" {
  expect timings("0 a start, 2 b start, 3 a resume 1, 5 b finish, 9 a finish 1")
    == ["a 9=8+0+1", "b 3=3+0+0"]
}

test "a switch's two lines may come in either order, within the slack" {
  script = "0 a start, 10 b start, 12 a pause, 20 a resume, 22 b finish, 30 a finish"
  expect timings(script, slack: 2) == ["a 30=20+8+2", "b 12=10+0+2"]
  expect timings(script, slack: 1) == ["a spans_loss", "b spans_loss"]
}

test "a resume may confirm the return from an interruption, but a late one means a lost pause" {
  expect timings("0 a start, 3 b start, 5 b finish, 5 a resume, 9 a finish")[0] == "a 9=7+0+2"
  expect gaps_in("0 a start, 3 b start, 5 b finish, 6 a resume") == [(:resumed_unpaused, 0, 6)]
}

test "jobs that the log's ends cut off are incomplete, though nothing is lost" {
  script = "0 a finish, 2 b resume, 4 b finish, 5 a start"
  expect timings(script) == ["a no_start", "b no_start", "a no_finish"]
  expect gaps_in(script).is_empty()
}

test "a reported loss spoils the jobs that are open, paused ones too, and no others" {
  script = "0 a start, 1 a pause, 2 b start, 5 b finish, lost, 5 b start, 7 b finish, 8 a resume, 9 a finish"
  expect timings(script) == ["a spans_loss", "b 3=3+0+0", "b 2=2+0+0"]
  expect gaps_in(script) == [(:reported, 5, 5)]
}

test "nobody is credited with the ticks of a reported loss" {
  job = pair(entries_of("0 a start, 4, lost, 50, 60 a finish"), 0).jobs[0]
  expect job.running == 4 and job.length() == 60
}

test "a second start shows that the finish was lost, anywhere since the task's last line" {
  script = "0 b start, 1 b finish, 2 a start, 3 b start, 4 b finish, 20 a start, 25 a finish"
  expect timings(script) == ["b 1=1+0+0", "a spans_loss", "b spans_loss", "a 5=5+0+0"]
  expect gaps_in(script) == [(:started_twice, 2, 20)]
}

test "a task can't stop unless it's running there" {
  expect gaps_in("0 a start, 2 b start, 9 a finish") == [(:finished_while_stopped, 0, 9)]
  expect gaps_in("0 a start, 2 a pause, 9 a pause") == [(:paused_while_stopped, 2, 9)]
  expect gaps_in("1 a start, 9 b finish") == [(:finished_while_stopped, 1, 9)]
  expect gaps_in("1 a start, 9 a finish 1") == [(:finished_while_stopped, 1, 9)]
}

test "a resume from beneath a task that goes on running shows that a pause was lost" {
  expect timings("0 a start, 2 a pause, 5 b start, 8 a resume, 10 a finish, 12 b finish")
    == ["a 10=4+6+0", "b 7=5+0+2"]
  script = "0 a start, 5 b start, 8 a resume, 10 a finish, 12 b finish"
  expect timings(script) == ["a spans_loss", "b spans_loss"]
  expect gaps_in(script) == [(:resumed_unpaused, 0, 8)]
}

test "an early resume needs every task on top to stop there within the slack" {
  nest = "0 a start, 2 b start, 8 c start, 8 a resume"
  expect timings("{nest}, 8 c finish, 9, 9 b pause, 20 a finish", slack: 1)[0] == "a 20=14+0+6"
  rest = each(
    "8 c finish",
    "8 c finish, 10 b pause",
    "8 c finish, 9 b pause 1",
    "8 c finish, 9 b resume",
    "8 c finish, 9 b resume 1",
    "8 c finish, 8 b start, 9 b finish",
  )
  script = "{nest}, 8 a finish, {rest}"
  expect timings(script, slack: 1)[0] == "a spans_loss"
  expect paired(script, 1).gaps[0].loss == Loss { sign: :resumed_unpaused, line: 4 }
}

test "an early resume stays in doubt if the stop that would explain it is lost" {
  expect gaps_in("0 a start, 5 b start, 8 a resume, lost, 10 a finish")
    == [(:resumed_unpaused, 0, 8), (:reported, 8, 10)]
}

// The events of a's, at tick 10 on processor 0, that can't come next, with a slack of 1.
fn contradictions(script: Str, resumes_unpaused: Bool = true) -> Text {
  refused = Verb.all.filter(verb => {
    entries = entries_of("{script}, 10 a {verb.name}")
    gaps = pair(entries, 1, resumes_unpaused: resumes_unpaused).gaps
    gaps.any(gap => gap.loss.sign == verb.out_of_turn)
  })

  refused.map(verb => verb.name).join(" ")
}

// This is the table in README.md.
test contradictions {
  // It has had no event, since the beginning or since a gap.
  ""                                 => ""
  "0 a start, lost, 2"               => ""
  "8 b start 1"                      => ""
  "8 b start"                        => "pause finish"
  "9 b start"                        => ""
  "0 b start, 9 c start"             => "pause finish"
  // It has finished or paused.
  "0 a start, 9 a finish"            => "pause resume finish"
  "0 a start, 9 a pause"             => "start pause finish"
  "0 a start 1, 9 a pause 1"         => "start pause finish"
  // It's running here.
  "8 a start"                        => "start resume"
  "9 a start"                        => "start"
  "0 a start, 2 b start, 8 b finish" => "start resume"
  "0 a start, 2 b start, 9 b finish" => "start"
  // It's interrupted here.
  "0 a start, 8 b start"             => "start pause resume finish"
  "0 a start, 9 b start"             => "start resume"
  // It's running or interrupted on another processor.
  "9 a start 1"                      => "start pause resume finish"
  "0 a start 1, 9 b start 1"         => "start pause finish"
}

test "by default, a task that's been seen may only resume if it's paused" {
  for (script, refused) in [
    ("", ""),
    ("0 a start 1, 9 a pause 1", "start pause finish"),
    ("9 a start", "start resume"),
    ("0 a start, 2 b start, 9 b finish", "start resume"),
    ("0 a start 1, 9 b start 1", "start pause resume finish"),
  ] {
    expect contradictions(script, resumes_unpaused: false) == refused
  }
}
