// The logs that several files of tests use.

// The counter wraps at 100, so the ticks run from 60 to 260. The first nav job takes 50 ticks: it's
// interrupted for 6, paused for 20, and runs for 24. The second spans a loss. The third takes 30.
pub const small_log = """
  boot v1
  60 nav start
  70 irq start
  76 irq finish
  80 nav pause
  0 nav resume
  10 nav finish
  40 nav start
  50 irq start
  60 irq finish
  3 events lost
  90 nav finish
  30 nav start
  60 nav finish
  """

// The task nav responds in 12 ticks and then in 6. The task irq has no ready line.
pub const nav_log = """
  0 nav ready
  4 nav start
  6 irq start
  8 irq finish
  12 nav finish
  20 nav ready
  21 nav start
  26 nav finish
  """

// The task is asked for twice more while its first job still runs.
pub const overrun_log = """
  0 a ready
  1 a start
  10 a ready
  20 a ready
  25 a finish
  25 a start
  28 a finish
  29 a start
  31 a finish
  """

// It begins and ends in the middle of a job, and b is still ready at the end.
pub const cut_off_log = """
  0 a ready
  2 a resume
  5 a finish
  20 a ready
  22 a start
  25 a finish
  30 b ready
  40 a ready
  41 a start
  """

// Three jobs, of which the second has `middle` where its ready line would be.
pub fn log_with_loss(middle: Str = "events lost\n10 a ready") -> Text {
  "0 a ready\n1 a start\n3 a finish\n{middle}\n12 a start\n15 a finish\n"
    + "20 a ready\n21 a start\n24 a finish"
}

// The fourth line should say 20800.
pub const lost_digit_log = """
  20000 nav start
  20300 nav finish
  20500 nav start
  2080 nav finish
  21000 nav start
  21300 nav finish
  """

// The step from the second line to the third is the longest, at 101 ticks.
pub const silent_log = """
  0 a start
  100 a finish
  201 a start
  210 a finish
  220 a start
  230 a finish
  """

// The Zephyr RTOS writes its microseconds after a comma.
pub const zephyr_log = """
  [00:00:01.234,100] <inf> trace: nav start
  [00:00:01.234,900] <inf> trace: nav finish
  [00:00:01.244,950] <inf> trace: irq start
  [00:00:01.245,010] <inf> trace: irq finish
  """

// A job of nav's that has `middle` inside it, and then one of irq's.
pub fn log_around(middle: Str) -> Text {
  "10 nav start\n{middle}\n20 nav finish\n30 irq start\n31 irq finish"
}
