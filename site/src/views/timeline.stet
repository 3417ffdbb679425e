// The timeline, with a lane for each processor and each task.
import browser
import icons { Icon }
import extra/gestures { Motion }
import ../attention
import ../timeline/lanes { Lane, Look, Piece, bars, lanes_of, mark_height }
import ../workspace
import ./task_name { TaskName, task_colors }
import ./wording { counted }

// In pixels. A loop's `row_height` has to be a literal, so the two loops over the lanes repeat this
// number. So does the legend in timeline.css, whose shapes are drawn as they are in a lane.
const lane_height = 28

const reach_in_pixels = 6.0
const pixels_per_digit = 7.0

// With more wraps than this in view, their lines would cover the jobs, so each is only a notch.
const most_wrap_lines = 12

live lanes = lanes_of(workspace.converted, workspace.format.deadlines)
live wraps = workspace.converted.clock.wraps()

pub view Timeline() {
  var hovered: Text? = none

  <section id="timeline" class="timeline" aria-label="Timeline">
    <header><h2>"Timeline"</h2><Legend/><ZoomButtons/></header>
    <div class="chart">
      <Axis/>
      <div>
        for at, lane in @lanes key at row_height 28 { <LaneLabel lane={lane}/> }
      </div>
      <Plot on.hover={@hovered = value.map(piece => describe(piece))}/>
    </div>
    <p class="readout muted">
      {@hovered else "Click a job to inspect it. Drag to move, and pinch or Ctrl+scroll to zoom."}
    </p>
  </section>
}

fn describe(piece: Piece) -> Text {
  what = "{workspace.converted.tasks[piece.task]}: {piece.look.name}"
  when = "from {piece.from.with_commas()} to {piece.to.with_commas()}"
  if piece.look is :missed { return "{what} its deadline, in the job {when}" }
  "{what} {when} ({if piece.is_complete { counted(piece.to - piece.from, "tick") } else { "incomplete job" }})"
}

view Legend() {
  <ul class="legend task-0">
    for look in [Look.running, Look.interrupted, Look.paused] {
      <li><svg aria-hidden="true"><Shape look={look} width="100%"/></svg>{look.label}</li>
    }
    <li>
      <svg aria-hidden="true"><Shape look={:running} class="incomplete" width="100%"/></svg>
      "Incomplete"
    </li>
    if @lanes.any(lane => not lane.delays.is_empty()) {
      <li>
        <svg aria-hidden="true"><Shape look={:delayed} width="100%"/></svg>{Look.delayed.label}
      </li>
    }
    if @lanes.any(lane => not lane.misses.is_empty()) {
      <li><svg aria-hidden="true"><MissMark x="50%" y="8"/></svg>{Look.missed.label}</li>
    }
    <li><span class="hatched"></span>"Events lost"</li>
    <li><span class="dashed"></span>"Wrap"</li>
  </ul>
}

view Shape(look: Look, ...rect) {
  <rect class="look-{look.name}" y={look.top} height={look.thickness} rx="1" .../>
}

// It's the same size at any zoom.
view MissMark(...svg) {<svg class="miss-mark" ...><path d="M-6 0H6L0 {mark_height}Z"/></svg>}

view ZoomButtons() {
  live viewport = attention.viewport

  <div class="zoom">
    <button
      class="ghost icon small"
      aria-label="Zoom out"
      data-tip="Zoom out"
      disabled={@viewport.is_whole()}
      on.click={attention.look_at(@viewport.zoomed(0.5, 0.5))}
    >
      <Icon name={icons.zoom_out}/>
    </button>
    <button
      class="ghost icon small"
      aria-label="Zoom in"
      data-tip="Zoom in"
      disabled={@viewport.is_closest()}
      on.click={attention.look_at(@viewport.zoomed(2.0, 0.5))}
    >
      <Icon name={icons.zoom_in}/>
    </button>
    <button class="ghost small" disabled={@viewport.is_whole()} on.click={attention.look_at_all()}>
      "Show all"
    </button>
  </div>
}

// Labels begin at their marks on the left, and shift back until they end at them on the right, so
// that none runs off the axis.
view Axis() {
  var width = 0.0

  // Longer numbers need more room.
  live last_tick = workspace.converted.clock.last_tick()
  live parts = min(9, 72 / "{@last_tick}".size)
  live label_width = F64(@last_tick.with_commas().size + 1) * pixels_per_digit

  fn measure(element: HTMLElement) {
    ResizeObserver(_ => @width = element.get_bounding_client_rect().width).observe(element)
  }

  <div class="axis corner">"ticks"</div>
  <div class="axis" on.mount={measure(element)}>
    for tick in attention.viewport.ticks_to_label(@parts, @label_width / max(@width, 1.0)) {
      percent = attention.viewport.position(tick) * 100.0
      <i style.left="{percent}%"></i>
      <span style.left="{percent}%" style.translate="{-percent}%">{tick.with_commas()}</span>
    }
  </div>
}

view LaneLabel(lane: Lane) {
  <div
    class="lane label"
    class.processor={lane.task is none}
    style.height="{lane_height}px"
    title={lane.label}
  >
    if lane.task is none { {lane.label} } else { <TaskName name={lane.label}/> }
  </div>
}

fn follow(motion: Motion, width: F64) {
  attention.look_at(
    attention.viewport.dragged(motion.dx / width).zoomed(motion.scale, motion.x / width)
  )
}

fn piece_under(pointer: PointerEvent) -> Piece? {
  y = try pointer.y.floor().to_int()
  lane = try @lanes.get(y.floor_div(lane_height))
  (position, reach) = (pointer.x / pointer.width, reach_in_pixels / pointer.width)
  lane.piece_near(attention.viewport, position, reach, y.floor_mod(lane_height))
}

fn gap_under(pointer: PointerEvent) -> Size? {
  workspace.converted.trace.gaps.find_where(gap => {
    left = attention.viewport.position(gap.from.tick) * pointer.width
    right = attention.viewport.position(gap.to.tick) * pointer.width
    left - reach_in_pixels <= pointer.x <= right + reach_in_pixels
  })
}

fn choose_under(pointer: PointerEvent) {
  if piece_under(pointer) is some(piece) {
    attention.choose_job(workspace.converted.trace.jobs[piece.job].start.line)
  } else if gap_under(pointer) is some(index) {
    attention.choose_gap(index)
  } else {
    attention.choose_nothing()
  }
}

// A plain turn of the wheel is left to scroll the page.
fn turn_wheel(wheel: PointerEvent) {
  if not (wheel.ctrl or wheel.meta or wheel.dx.abs() > wheel.dy.abs()) { return }
  wheel.prevent_default()
  follow(gestures.wheel(wheel), wheel.width)
}

fn press_key(key: KeyEvent) {
  motion = gestures.key(key, 1.0, 1.0) else return
  if motion.dy != 0.0 { return }
  key.prevent_default()
  follow(motion, 1.0)
}

view Plot(on.hover: Piece?) {
  var pointers = gestures.Pointers.new()

  <div
    class="plot"
    role="group"
    aria-label="Lanes. The arrow keys move, and plus and minus zoom."
    tabindex="0"
    on.pointerdown={if event.button == 0 { @pointers.press(event) }}
    on.pointermove={
      if @pointers.move(event) is some(motion) { follow(motion, event.width) }
      on.hover(piece_under(event))
    }
    on.pointerup={if @pointers.lift(event) { choose_under(event) }}
    on.pointercancel={@pointers.cancel(event)}
    on.pointerleave={on.hover(none)}
    on.wheel={turn_wheel(event)}
    on.keydown={press_key(event)}
  >
    for at, lane in @lanes key at row_height 28 { <Bars lane={lane}/> }
    <Overlay/>
  </div>
}

view Bars(lane: Lane) {
  <svg class="lane" class.processor={lane.task is none} height={lane_height} aria-hidden="true">
    <Pieces pieces={lane.pieces}/>
    <Pieces pieces={lane.delays}/>
    <Pieces pieces={lane.misses}/>
  </svg>
}

view Pieces(pieces: List<Piece>) {
  for at, bar in bars(pieces, attention.viewport, piece => (piece.from, piece.to)) key at {
    piece = pieces[bar.index]
    <Shape
      look={piece.look}
      class="task-{piece.task % task_colors}"
      class.incomplete={not piece.is_complete}
      class.dimmed={attention.chosen_job is some(chosen) and chosen != piece.job}
      x="{bar.left.to_fixed(2)}%"
      width="{bar.width.to_fixed(2)}%"
    />
    if piece.look is :missed { <MissMark x="{(bar.left + bar.width / 2.0).to_fixed(2)}%"/> }
  }
}

// Gaps and wraps cut across all the lanes.
view Overlay() {
  live gaps = workspace.converted.trace.gaps
  live wraps_in_view = bars(@wraps, attention.viewport, tick => (tick, tick))

  for bar in bars(@gaps, attention.viewport, gap => (gap.from.tick, gap.to.tick)) {
    <div class="across hatched" style.left="{bar.left}%" style.width="{bar.width}%"></div>
  }
  for bar in @wraps_in_view {
    <div
      class="across dashed"
      class.notch={@wraps_in_view.size > most_wrap_lines}
      style.left="{bar.left}%"
    ></div>
  }
}
