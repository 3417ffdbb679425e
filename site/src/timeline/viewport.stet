// The part of the timeline that's on the screen.
import ../rules/clock { Tick }

const fewest_ticks = 4.0

// Ticks can be too large for a float to tell apart, so `left` is measured from the log's `first`.
pub type Viewport { first: Tick, duration: F64, left: F64, width: F64 }

pub fn Viewport.whole(first: Tick, duration: Tick) -> Viewport {
  width = max(F64(duration), fewest_ticks)
  Viewport { first, duration: width, left: 0.0, width }
}

pub fn Viewport.is_whole(self) -> Bool { @width >= @duration }
pub fn Viewport.is_closest(self) -> Bool { @width <= fewest_ticks }

pub fn Viewport.is_part_of(self, whole: Viewport) -> Bool {
  @first == whole.first and @duration == whole.duration
}

// Where a tick is, from 0 at the left edge to 1 at the right.
pub fn Viewport.position(self, tick: Tick) -> F64 { (F64(tick - @first) - @left) / @width }

fn Viewport.showing(self, left: F64, width: F64) -> Viewport {
  Viewport { ..self, left: left.clamp(0.0, @duration - width), width }
}

// Magnifies by `scale`, and leaves what's at the position `about` where it is.
pub fn Viewport.zoomed(self, scale: F64, about: F64) -> Viewport {
  width = (@width / scale).clamp(fewest_ticks, @duration)
  @showing(@left + about * (@width - width), width)
}

// Drags the timeline to the right, by a part of the screen's width.
pub fn Viewport.dragged(self, distance: F64) -> Viewport {
  @showing(@left - distance * @width, @width)
}

// Shows these ticks, with a quarter as many again on each side.
pub fn Viewport.around(self, from: Tick, to: Tick) -> Viewport {
  length = F64(to - from)
  width = (length * 1.5).clamp(fewest_ticks, @duration)
  @showing(F64(from - @first) - (width - length) / 2.0, width)
}

// Round ticks to label the axis with, which divide it into no more than `parts`.
pub fn Viewport.round_ticks(self, parts: Int) -> List<Tick> {
  step = round_step((@width / F64(parts)).ceil().to_int_clamped(1, 10.pow(18)))
  from = @first.saturating_add(@left.ceil().to_int_clamped(0, Int.max_value()))
  to = @first.saturating_add((@left + @width).floor().to_int_clamped(0, Int.max_value()))
  var ticks = List<Tick>()
  for multiple in from.ceil_div(step)..=to / step { ticks.push(multiple * step) }
  ticks
}

// Every so many of those, so that labels which each take this part of the width don't overlap. They
// stay inside the axis, so their left edges have only the rest of it to spread over.
pub fn Viewport.ticks_to_label(self, parts: Int, label_width: F64) -> List<Tick> {
  var ticks = List<Tick>()
  for tick in @round_ticks(parts) {
    if ticks.last() is some(last)
        and (@position(tick) - @position(last)) * (1.0 - label_width) < label_width {
      continue
    }

    ticks.push(tick)
  }

  ticks
}

fn round_step(least: Int) -> Int {
  power = 10.pow(least.ilog10())
  power * ([1, 2, 5].first_where(factor => factor * power >= least) else 10)
}
