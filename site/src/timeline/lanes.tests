import ../testing/logs { overrun_log }
import ../testing/pasting { plain }

const log = "0 nav start 1\n10 irq start 1\n20 irq finish 1\n30 nav pause 1\n60 nav resume 0\n100 nav finish 0"
const whole = Viewport.whole(0, 100)

fn example() -> List<Lane> { lanes_of(plain(log, more: [:processor]).converted(), Map()) }

test "a processor's lane has what ran there, and a task's has each state of its jobs" {
  drawn = example().map(lane => {
    "{lane.label}: {lane.pieces.map(piece => "{piece.look.name} {piece.from}-{piece.to}").join(", ")}"
  })

  expect drawn == [
    "Processor 0: running 60-100",
    "Processor 1: running 0-10, running 10-20, running 20-30",
    "nav: running 0-10, interrupted 10-20, running 20-30, paused 30-60, running 60-100",
    "irq: running 10-20",
  ]
}

test "a press finds the piece under it, or one that it just missed" {
  lane = example()[1]
  expect lane.piece_near(whole, 0.11, 0.02, 14)?.from == 10
  expect lane.piece_near(whole, 0.31, 0.02, 14)?.from == 20
  expect lane.piece_near(whole, 0.4, 0.02, 14) is none
}

test "a press below the bars finds a delay, and one above them finds a missed job" {
  var deadlines: Deadlines = Map()
  deadlines["a"] = 20
  lane = lanes_of(plain(overrun_log).converted(), deadlines)[1]
  for (position, depth, job, look) in [
    (0.15, 14, 0, Look.running), (0.15, 25, 1, Look.delayed), (0.15, 3, 0, Look.missed),
    (0.26, 14, 1, Look.running), (0.26, 3, 0, Look.missed), (0.3, 3, 2, Look.running),
  ] {
    found = lane.piece_near(whole, position, 0.02, depth)
    expect found?.job == job and found?.look == look
  }
}

test "bars are cut at the viewport's edges" {
  placed = bars(example()[2].pieces, whole.zoomed(2.0, 0.5), piece => (piece.from, piece.to))
  expect placed.map(bar => "{bar.index} {bar.left.to_fixed(0)} {bar.width.to_fixed(0)}")
    == ["2 0 10", "3 10 60", "4 70 30"]
}

test "a crowd of tiny items is thinned out, and a lone one still shows" {
  ticks: List<Tick> = List.filled_by(50_000, i => i) + [100_000]
  placed = bars(ticks, Viewport.whole(0, 100_000), tick => (tick, tick))
  expect 300 < placed.size < 320 and placed.last()?.index == 50_000
}
