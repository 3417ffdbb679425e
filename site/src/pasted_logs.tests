// Pastes logs whose lines are easy to misread. Slashes separate their lines.
import ./reading/guessing
import ./reading/notation { Notation }
import ./testing/logs { log_around, zephyr_log }
import ./testing/pasting { Pasted, pasted }

fn has_complete_job(page: Pasted) -> Bool { page.jobs("status").has("complete") }

test "Zephyr's times keep their microseconds, and aren't rounded to milliseconds" {
  named = zephyr_log
    .replace("<inf> trace: ", "task=")
    .replace(" start", " ev=start")
    .replace(" finish", " ev=finish")
  var page = pasted(each(zephyr_log, named[..]))
  expect page.jobs("task,start,end,running")
    == ["nav,1234100,1234900,800", "irq,1244950,1245010,60"]
  expect page.format.notation == :microseconds and page.gaps().is_empty()
  page.format.notation = :milliseconds
  expect not has_complete_job(page)
}

test "a time keeps its milliseconds after a third colon, as it does after a comma" {
  page = pasted(
    "t=12:30:05:100 task=nav ev=start / t=12:30:05:900 task=nav ev=finish / "
      + "t=12:30:06:950 task=nav ev=start / t=12:30:07:010 task=nav ev=finish"
  )
  expect page.jobs("running") == ["800", "60"] and page.format.notation == :milliseconds
  expect pasted("12:30:05,250 a start / 12:30:05,900 a finish").jobs("running") == ["650"]
}

test "a time with thousands, days or hundredths times no job, however it's marked" {
  var page = pasted(
    each(
      "5,100 nav start / 5,300 nav finish / 5,600 irq start / 5,800 irq finish / "
        + "6,100 nav start / 7,300 nav finish",
      "0:23:59:59.000 nav start / 1:00:00:01.000 nav finish",
      "12:30:06:90 nav start / 12:30:07:40 nav finish",
    )
  )
  expect not has_complete_job(page)
  guessing.mark(edit page.format, :time, :position(each(0..4)), page.log)
  page.format.notation = each(Notation.all)
  expect not has_complete_job(page)
}

test "a line's number isn't guessed to be the time in place of one that can't be read" {
  (first, second) = each(("6,100", "7,300"), ("0:23:59:59.000", "1:00:00:01.000"))
  expect not has_complete_job(pasted("#1 {first} nav start / #2 {second} nav finish"))
}

test "a log that's split at commas has no thousands" {
  page = pasted("100,250,start / 300,250,finish / 600,251,start / 800,251,finish")
  expect page.jobs("task,running") == ["250,200", "251,200"]
}

test "an event doesn't take the time of a cut line that it has run into" {
  before = "t=0 task=nav ev=ready / t=10 task=nav ev=start / t=20"
  page = pasted("{before} {each("task=nav", "adc=512")} t=95 task=nav ev=finish")
    .with_deadline("nav", 50)
  expect page.jobs("status,verdict") == ["incomplete,unknown"] and page.gaps() == [(2, 3)]
  sound = pasted("{before} task=nav ev=finish arg=x arg=x").with_deadline("nav", 50)
  expect sound.jobs("response,verdict") == ["20,met"] and sound.gaps().is_empty()
}

test "an empty processor doesn't take the next name, though a padded value is still found" {
  page = pasted(
    "t=10 cpu=0 task=nav ev=start / t=12 cpu= task=irq ev=start / "
      + "t=18 cpu= task=irq ev=finish / t=20 cpu=0 task=nav ev=finish"
  )
  expect page.jobs("task,status") == ["nav,incomplete"] and page.gaps() == [(1, 4)]
  expect page.converted().processors == ["0"]
  padded = each(
    "t=   10 task= nav ev= start / t=   20 task= nav ev= finish",
    "t = 10 task = nav ev = start / t = 20 task = nav ev = finish",
  )
  expect pasted(padded).jobs("task,running") == ["nav,10"]
}

test "a ready with an empty task may be anyone's" {
  log =
    "t=0 task= ev=ready / t=8 task=nav ev=ready / t=10 task=nav ev=start / t=15 task=nav ev=finish"
  page = pasted(log).with_deadline("nav", 10)
  expect page.jobs("status,running,response,verdict") == ["complete,5,,unknown"]
  expect page.gaps().map(gap => gap.1) == [2]
  expect page.converted().still_ready.is_empty()
}

test "an ignored line costs a job only if it has an event's word in it" {
  split_name = pasted(log_around("12 Tmr Svc start / 18 Tmr Svc finish")).ignoring("Svc")
  expect split_name.jobs("task,running") == ["nav,", "irq,1"] and split_name.gaps() == [(1, 4)]
  quoted = pasted(log_around(`12 "Tmr Svc" start / 18 "Tmr Svc" finish`))
  expect quoted.jobs("task,running,interrupted") == ["nav,4,6", "Tmr Svc,6,0", "irq,1,0"]
  chatter = pasted(log_around("12 adc note all well")).ignoring("note")
  expect chatter.jobs("task,running") == ["nav,10", "irq,1"] and chatter.gaps().is_empty()
}

fn unmapped_words(page: Pasted) -> List<Text> {
  page.converted().lines.filter(line => line.kind is :unknown_word).map(line => line.word)
}

test "NOT_READY isn't guessed to be a ready" {
  log = "0 a TASK_READY / 1 a TASK_START / 3 a TASK_FINISH / 4 a NOT_READY / "
    + "10 a TASK_READY / 11 a TASK_START / 12 a TASK_FINISH"
  expect unmapped_words(pasted(log)) == ["NOT_READY"]
  expect pasted(log).ignoring("NOT_READY").jobs("response") == ["3", "2"]
}

test "nor is a wait guessed to be a job" {
  var page = pasted("10 nav TASK_BEGIN / 12 nav WAIT_BEGIN / 18 nav WAIT_END / 20 nav TASK_END")
  expect unmapped_words(page) == ["WAIT_BEGIN", "WAIT_END"] and not has_complete_job(page)
  page.format.words["WAIT_BEGIN"] = :pause
  page.format.words["WAIT_END"] = :resume
  expect page.jobs("task,running,paused") == ["nav,4,6"]
}

test "a time of day is guessed to wrap at midnight" {
  page = pasted(
    "23:59:59.900 nav start / 23:59:59.950 nav finish / 23:59:59.990 nav start / "
      + "00:00:00.030 nav finish / 00:00:00.130 irq start / 00:00:00.170 irq finish"
  )
  expect page.format.period == 86_400_000
  expect page.jobs("status,running") == ["complete,50", "complete,40", "complete,40"]
  expect page.jobs("start,end")[1] == "86399990,86400030"
}

test "the first 300 times set the unit, even if more of the later ones have another" {
  events = ["nav start", "nav finish", "irq start", "irq finish"]
  lines =
    List.filled_by(700, at => "{at * 10}{if at < 300 { "us" } else { "ms" }} {events[at % 4]}")
  page = pasted(lines.join("\n"))
  expect page.converted().lines.count(line => line.kind.is_event()) == 300
  expect page.jobs("status") == List.filled(150, "complete") and page.gaps().size == 1
}
