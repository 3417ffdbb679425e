// Made-up logs to try the page with. The first three each lose events in a different way.
import ./reading/guessing { guess_format }
import ./reading/log_format { LogFormat }

const motor_log: Str = embed "samples/motor.log"
const drone_log: Str = embed "samples/drone.log"
const pump_log: Str = embed "samples/pump.log"
const brake_log: Str = embed "samples/brake.log"

pub table Sample | title: Str         | about: Str | text: Str {
  motor          | "Motor controller" | "16-bit counter, nested interrupts, a buffer overflow" | motor_log
  drone          | "Flight computer"  | "Two cores, key=value lines, holes in the numbering" | drone_log
  pump           | "Dosing pump"      | "Semicolons, words for you to map, a silently lost line" | pump_log
  brake          | "Brake unit"       | "Ready lines, a deadline, and a job that misses it" | brake_log
}

pub fn Sample.log_title(self) -> Text { "{@title} sample" }

pub fn Sample.format(self) -> LogFormat {
  var format = guess_format(@text)
  if self is :brake {
    format.rate = 1_000_000
    format.deadlines["brake_loop"] = 2500
  }

  format
}
