import ../testing/logs { nav_log }
import ../testing/pasting { plain }

const log = """
  10 nav start c0
  12 irq start c0
  15 irq finish c0
  20 nav pause c0
  27 nav resume c1
  31 nav finish c1
  40 nav start c0
  42 nav pause c0
  2 events lost
  90 nav finish c0
  """

test "the jobs' export has each one's waiting and running ticks, unless it's incomplete" {
  expect plain(log, more: [:processor]).written(:jobs) == [
    "task,job,status,start,end,length,running,waiting,paused,interrupted,first_line,last_line,reason"
      + ",ready,delay,response,deadline,verdict",
    "nav,1,complete,10,31,21,11,10,7,3,1,6,,,,,,",
    "irq,1,complete,12,15,3,3,0,0,0,2,3,,,,,,",
    "nav,2,incomplete,40,90,,,,,,7,10,spans lost events,,,,,",
  ]
}

test "the intervals' export is in order of time" {
  expect plain(log, more: [:processor]).written(:intervals) == [
    "processor,from,to,ticks,task,job,status",
    "c0,10,12,2,nav,1,complete",
    "c0,12,15,3,irq,1,complete",
    "c0,15,20,5,nav,1,complete",
    "c1,27,31,4,nav,1,complete",
    "c0,40,42,,nav,2,incomplete",
  ]
}

test "the summary's export has a row for each task" {
  expect plain(log, more: [:processor]).written(:summary) == [
    "task,complete,left_out,total_running,least_running,mean_running,most_running,mean_waiting,"
      + "most_waiting,longest,most_delay,most_response,deadline,met,missed,unknown",
    "nav,1,1,11,11,11,11,10,10,21,,,,,,",
    "irq,1,0,3,3,3,3,0,0,3,,,,,,",
  ]
}

expect plain(`1 "=cmd()" start c0`, more: [:processor]).written(:jobs)[1].starts_with(`"'=cmd()",`)

test "each job is exported in microseconds, and still judged in ticks" {
  expect plain(nav_log).in_microseconds(1000) == [
    "nav,1,complete,8000,6000,2000,0,2000,4000,12000,,2,5,",
    "irq,1,complete,2000,2000,0,0,0,,,,3,4,",
    "nav,2,complete,5000,5000,0,0,0,1000,6000,,7,8,",
  ]
  expect plain(nav_log).with_deadline("nav", 11).in_microseconds(250_000) == [
    "nav,1,complete,32,24,8,0,8,16,48,missed,2,5,",
    "irq,1,complete,8,8,0,0,0,,,,3,4,",
    "nav,2,complete,20,20,0,0,0,4,24,met,7,8,",
  ]
}

test "a time that isn't whole is rounded" {
  page = plain("0 a start / 32768 a finish / 40000 a start / 40001 a finish")
  expect page.in_microseconds(32_768)
    == ["a,1,complete,1000000,1000000,0,0,0,,,,1,2,", "a,2,complete,31,31,0,0,0,,,,3,4,"]
}

test "an incomplete job has no figures, and keeps its reason however long it is" {
  page = plain("0 a start / events lost / 9 a finish / 20 a start / 25 a finish")
  expect page.in_microseconds(1000)
    == ["a,1,incomplete,,,,,,,,,1,3,spans lost events", "a,2,complete,5000,5000,0,0,0,,,,4,5,"]
  expect plain("0 a start / 168000000000000 a pause").in_microseconds(1)
    == ["a,1,incomplete,,,,,,,,,1,2,finish not in log"]
}

test "it's the unwrapped ticks that are converted" {
  page = plain("250 a start / 252 a pause / 1 a resume / 4 a finish").with_clock(256, none)
  expect page.in_microseconds(100) == ["a,1,complete,100000,50000,50000,50000,0,,,,1,4,"]
}

test "a job that's too long to convert has no figures, but keeps its status and verdict" {
  long = plain("0 a start / 168000000000000 a finish")
  expect long.in_microseconds(168_000_000)
    == ["a,1,complete,1000000000000,1000000000000,0,0,0,,,,1,2,"]
  expect long.in_microseconds(168_000)
    == ["a,1,complete,1000000000000000,1000000000000000,0,0,0,,,,1,2,"]
  for rate in [167_999, 1] {
    expect long.in_microseconds(rate) == ["a,1,complete,,,,,,,,,1,2,too long to convert"]
  }

  // Here only the delay and the response are too long.
  late = plain("0 a ready / 2000000000 a start / 2000000001 a finish").with_deadline("a", 5)
  expect late.in_microseconds(1) == ["a,1,complete,,,,,,,,missed,2,3,too long to convert"]
}

test "a task's name is kept from a spreadsheet just as in the jobs' export" {
  name = each(`"=cmd()"`, "007", "1E5", "true")
  page = plain("1 {name} start c0 / 3 {name} finish c0", more: [:processor])
  escaped = page.written(:jobs)[1].cut(',').0
  expect escaped.has('\'') and page.in_microseconds(1000)[0].cut(',').0 == escaped
}
