// The third step, in which the engineer says how the log's clock counts.
import ../reading/notation { Notation }
import ../rules/clock { Period, Tick, step_limit }
import ../workspace
import ./number_field { NumberField }
import ./step { Step }
import ./wording { counted }

table Counter | label: Str | period: Period? {
  endless     | "Never"    | none
  bits_16     | "16-bit"   | 65_536
  bits_24     | "24-bit"   | 16_777_216
  bits_32     | "32-bit"   | 4_294_967_296
}

pub view ClockSettings() {
  live format = workspace.format

  <Step number={3} title="Unwrap the clock">
    <label class="setting">
      "Times are"
      <select value={@format.notation} on.change={workspace.set_notation(value)}>
        for choice in Notation.all { <option value={choice.name}>{choice.label}</option> }
      </select>
    </label>
    <label class="setting">
      "Wraps at"
      <NumberField
        title="Wraps at"
        number={@format.period}
        least={2}
        placeholder="Never"
        on.accept={workspace.set_period(value)}
      />
    </label>
    <div class="segmented" role="group" aria-label="Usual counters">
      for counter in Counter.all {
        <button
          class="small"
          aria-pressed={counter.period == @format.period}
          on.click={workspace.set_period(counter.period)}
        >
          {counter.label}
        </button>
      }
    </div>
    if workspace.converted.clock.readings.size > 1 { <Sawtooth/> }
    if @format.period is some(period) {
      <Caution period={period}/>
      <label>
        <input
          type="checkbox"
          checked={@format.counts_down}
          on.change={workspace.set_counts_down(checked)}
        />
        "The counter runs down"
      </label>
    }
    <label class="setting" data-tip="A longer step of the clock, in ticks, marks a gap.">
      "Longest silence"
      <NumberField
        title="Longest silence"
        number={@format.longest_silence}
        least={1}
        placeholder={if @format.period is none { "No limit" } else { "Under half the period" }}
        on.accept={workspace.set_longest_silence(value)}
      />
    </label>
    <StepLimit/>
    <label class="setting" data-tip="Gives each job's timings in microseconds too.">
      "Ticks per second"
      <NumberField
        title="Ticks per second"
        number={@format.rate}
        least={1}
        placeholder="Unknown"
        on.accept={workspace.set_rate(value)}
      />
    </label>
  </Step>
}

// A wrong time within the limit is believed, so the page says which line is most worth a look.
view StepLimit() {
  <p class="muted step-limit">
    if step_limit(workspace.format.period, workspace.format.longest_silence) is some(limit) {
      "A step of over {counted(limit, "tick")} is a gap."
    } else {
      "A step has no limit."
    }
    if workspace.converted.clock.longest_step() is some(step) {
      " The longest step believed is {counted(step.ticks, "tick")}, to line {step.line}."
    }
  </p>
}

// A wrong period gives wrong timings and no other sign, so the page says what it has to go by.
view Caution(period: Period) {
  live readings = workspace.converted.clock.readings
  live highest = @readings.max() else 0

  if @highest < period / 2 and not @readings.is_sorted() {
    <p class="warning">
      "The counter starts over without passing {@highest.with_commas()}, so this looks too high."
    </p>
  } else {
    <p class="muted">
      "Check this with the customer. A silence of {counted(period, "tick")} or more would hide a wrap."
    </p>
  }
}

// The counter's readings and the ticks made of them, from the first line to the last.
view Sawtooth() {
  live readings = workspace.converted.clock.readings
  live ticks = workspace.converted.clock.stamps.map(stamp => stamp.tick)
  live low = @readings.min() else 0

  // A jump takes no ticks, so a reading can be above them all.
  live high = max(@ticks.last() else 0, @readings.max() else 0)

  <figure>
    <svg
      viewBox="0 0 100 100"
      preserveAspectRatio="none"
      role="img"
      aria-label="The clock, line by line"
    >
      <polyline class="logged" points={points(@readings, @low, @high)}/>
      <polyline class="unwrapped" points={points(@ticks, @low, @high)}/>
    </svg>
    <figcaption>
      <span class="unwrapped">"Unwrapped"</span><span class="logged">"As logged"</span>
    </figcaption>
  </figure>
}

const most_points = 400

fn points(values: [Tick], low: Tick, high: Tick) -> Text {
  count = min(values.size, most_points)
  steps = max(count - 1, 1)
  List
    .filled_by(count, point => {
      height = F64(values[point * (values.size - 1) / steps] - low) / F64(max(high - low, 1))
      "{(100.0 * F64(point) / F64(steps)).to_fixed(1)},{(100.0 - 100.0 * height).to_fixed(1)}"
    })
    .join(" ")
}
