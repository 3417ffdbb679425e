// Made-up logs to try the page with. Each loses events in a different way.

const motor_log: Str = embed "samples/motor.log"
const drone_log: Str = embed "samples/drone.log"
const pump_log: Str = embed "samples/pump.log"

pub table Sample | title: Str         | about: Str | text: Str {
  motor          | "Motor controller" | "16-bit counter, nested interrupts, a buffer overflow" | motor_log
  drone          | "Flight computer"  | "Two cores, key=value lines, holes in the numbering" | drone_log
  pump           | "Dosing pump"      | "Semicolons, words for you to map, a silently lost line" | pump_log
}

pub fn Sample.log_title(self) -> Text { "{@title} sample" }
