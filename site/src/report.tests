import ./conversion { convert }
import ./reading/log_format { LogFormat }
import ./rules/clock { Period }
import ./testing/formats { plain_format }
import ./testing/logs { nav_log }

const log = """
  10 nav start c0
  12 irq start c0
  15 irq finish c0
  20 nav pause c0
  27 nav resume c1
  31 nav finish c1
  40 nav start c0
  42 nav pause c0
  2 events lost
  90 nav finish c0
  """

fn written(kind: Export, text: Str = log) -> List<Text> {
  kind.write(convert(text, plain_format(more: [:processor])), Map()).lines().map(line => "{line}")
}

test "the jobs' export has each one's waiting and running ticks, unless it's incomplete" {
  expect written(:jobs) == [
    "task,job,status,start,end,length,running,waiting,paused,interrupted,first_line,last_line,reason"
      + ",ready,delay,response,deadline,verdict",
    "nav,1,complete,10,31,21,11,10,7,3,1,6,,,,,,",
    "irq,1,complete,12,15,3,3,0,0,0,2,3,,,,,,",
    "nav,2,incomplete,40,90,,,,,,7,10,spans lost events,,,,,",
  ]
}

test "the intervals' export is in order of time" {
  expect written(:intervals) == [
    "processor,from,to,ticks,task,job,status",
    "c0,10,12,2,nav,1,complete",
    "c0,12,15,3,irq,1,complete",
    "c0,15,20,5,nav,1,complete",
    "c1,27,31,4,nav,1,complete",
    "c0,40,42,,nav,2,incomplete",
  ]
}

test "the summary's export has a row for each task" {
  expect written(:summary) == [
    "task,complete,left_out,total_running,least_running,mean_running,most_running,mean_waiting,"
      + "most_waiting,longest,most_delay,most_response,deadline,met,missed,unknown",
    "nav,1,1,11,11,11,11,10,10,21,,,,,,",
    "irq,1,0,3,3,3,3,0,0,3,,,,,,",
  ]
}

expect written(:jobs, text: `1 "=cmd()" start c0`)[1].starts_with(`"'=cmd()",`)

// The rows of "Jobs in microseconds". The tasks nav and a get the deadline.
fn converted_rows(
  text: Str,
  rate: Rate,
  period: Period? = none,
  deadline: Deadline? = none,
) -> List<Text> {
  var deadlines: Deadlines = Map()
  if deadline is some(ticks) {
    for task in ["nav", "a"] { deadlines[task] = ticks }
  }

  converted = convert(text.replace(" / ", "\n"), LogFormat { ..plain_format(), period })
  write_microseconds(converted, deadlines, rate).lines()[1..].map(line => "{line}")
}

test "each job is exported in microseconds, and still judged in ticks" {
  expect converted_rows(nav_log, 1000) == [
    "nav,1,complete,8000,6000,2000,0,2000,4000,12000,,2,5,",
    "irq,1,complete,2000,2000,0,0,0,,,,3,4,",
    "nav,2,complete,5000,5000,0,0,0,1000,6000,,7,8,",
  ]
  expect converted_rows(nav_log, 250_000, deadline: 11) == [
    "nav,1,complete,32,24,8,0,8,16,48,missed,2,5,",
    "irq,1,complete,8,8,0,0,0,,,,3,4,",
    "nav,2,complete,20,20,0,0,0,4,24,met,7,8,",
  ]
}

test "a time that isn't whole is rounded" {
  expect converted_rows("0 a start / 32768 a finish / 40000 a start / 40001 a finish", 32_768)
    == ["a,1,complete,1000000,1000000,0,0,0,,,,1,2,", "a,2,complete,31,31,0,0,0,,,,3,4,"]
}

test "an incomplete job has no figures, and keeps its reason however long it is" {
  expect converted_rows("0 a start / events lost / 9 a finish / 20 a start / 25 a finish", 1000)
    == ["a,1,incomplete,,,,,,,,,1,3,spans lost events", "a,2,complete,5000,5000,0,0,0,,,,4,5,"]
  expect converted_rows("0 a start / 168000000000000 a pause", 1)
    == ["a,1,incomplete,,,,,,,,,1,2,finish not in log"]
}

test "it's the unwrapped ticks that are converted" {
  expect converted_rows("250 a start / 252 a pause / 1 a resume / 4 a finish", 100, period: 256)
    == ["a,1,complete,100000,50000,50000,50000,0,,,,1,4,"]
}

test "a job that's too long to convert has no figures, but keeps its status and verdict" {
  long = "0 a start / 168000000000000 a finish"
  expect converted_rows(long, 168_000_000)
    == ["a,1,complete,1000000000000,1000000000000,0,0,0,,,,1,2,"]
  expect converted_rows(long, 168_000)
    == ["a,1,complete,1000000000000000,1000000000000000,0,0,0,,,,1,2,"]
  for rate in [167_999, 1] {
    expect converted_rows(long, rate) == ["a,1,complete,,,,,,,,,1,2,too long to convert"]
  }

  // Here only the delay and the response are too long.
  expect converted_rows("0 a ready / 2000000000 a start / 2000000001 a finish", 1, deadline: 5)
    == ["a,1,complete,,,,,,,,missed,2,3,too long to convert"]
}

test "a task's name is kept from a spreadsheet just as in the jobs' export" {
  name = each(`"=cmd()"`, "007", "1E5", "true")
  text = "1 {name} start c0\n3 {name} finish c0"
  escaped = written(:jobs, text: text)[1].cut(',').0
  expect escaped.has('\'') and converted_rows(text, 1000)[0].cut(',').0 == escaped
}
