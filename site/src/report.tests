import ./conversion { convert }
import ./reading/formats { plain_format }

const log = """
  10 nav start c0
  12 irq start c0
  15 irq finish c0
  20 nav pause c0
  27 nav resume c1
  31 nav finish c1
  40 nav start c0
  42 nav pause c0
  2 events lost
  90 nav finish c0
  """

fn written(kind: Export, text: Str = log) -> List<Text> {
  kind.write(convert(text, plain_format(more: [:processor])), Map()).lines().map(line => "{line}")
}

test "the jobs' export has each one's waiting and running ticks, unless it's incomplete" {
  expect written(:jobs) == [
    "task,job,status,start,end,length,running,waiting,paused,interrupted,first_line,last_line,reason"
      + ",ready,delay,response,deadline,verdict",
    "nav,1,complete,10,31,21,11,10,7,3,1,6,,,,,,",
    "irq,1,complete,12,15,3,3,0,0,0,2,3,,,,,,",
    "nav,2,incomplete,40,90,,,,,,7,10,spans lost events,,,,,",
  ]
}

test "the intervals' export is in order of time" {
  expect written(:intervals) == [
    "processor,from,to,ticks,task,job,status",
    "c0,10,12,2,nav,1,complete",
    "c0,12,15,3,irq,1,complete",
    "c0,15,20,5,nav,1,complete",
    "c1,27,31,4,nav,1,complete",
    "c0,40,42,,nav,2,incomplete",
  ]
}

test "the summary's export has a row for each task" {
  expect written(:summary) == [
    "task,complete,left_out,total_running,least_running,mean_running,most_running,mean_waiting,"
      + "most_waiting,longest,most_delay,most_response,deadline,met,missed,unknown",
    "nav,1,1,11,11,11,11,10,10,21,,,,,,",
    "irq,1,0,3,3,3,3,0,0,3,,,,,,",
  ]
}

expect written(:jobs, text: `1 "=cmd()" start c0`)[1].starts_with(`"'=cmd()",`)
