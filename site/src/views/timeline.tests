import test_tabs { BrowserTab, css }
import ../testing/logs { small_log }
import ../testing/visits { enter, tab_with }

with test_tabs

// Each bar's look, left edge and width. The small log is 200 ticks long, so a tick is 0.5%.
fn drawn(tab: BrowserTab, lane: Int) -> List<Text> {
  rects = ".plot > svg:nth-of-type({lane}) rect"
  List.filled_by(tab.count(css(rects)), at => {
    rect = css("{rects}:nth-of-type({at + 1})")
    classes = tab.attribute(rect, "class") else ""
    look = Look.all.first_where(look => classes.contains(look.name))?.name else "?"
    place = "{tab.attribute(rect, "x") else "?"} {tab.attribute(rect, "width") else "?"}"
    "{if classes.contains("incomplete") { "gray " } else { "" }}{look} {place.replace(".00%", "")}"
  })
}

fn axis(tab: BrowserTab) -> Text { tab.texts(css(".axis span")).join(" ") }

test "the timeline draws each span, gap and wrap where it belongs" {
  tab = tab_with(small_log)
  expect tab.texts(css(".lane.label")) == ["Processor", "nav", "irq"]
  expect axis(tab) == "100 150 200 250"
  expect drawn(tab, 1) == [
    "running 0 5", "running 5 3", "running 8 2", "running 20 5", "gray running 40 5",
    "running 45 5", "running 85 15",
  ]
  expect drawn(tab, 2) == [
    "running 0 5", "interrupted 5 3", "running 8 2", "paused 10 10", "running 20 5",
    "gray running 40 5", "gray interrupted 45 5", "gray unknown 50 15", "running 85 15",
  ]
  expect tab.attribute(css(".plot .hatched"), "style") == "left: 50%; width: 15%;"
  expect tab.count(css(".plot .dashed")) == 2
  expect tab.attribute(css(".plot .dashed:last-child"), "style") == "left: 70%;"
}

test "a task's bars have the color of its label, in its own lane and the processor's" {
  tab = tab_with(small_log)
  expect tab.texts(css(".lane.label .task-1")) == ["irq"]
  counts = [1, 2, 3].map(lane => tab.count(css(".plot > svg:nth-of-type({lane}) .task-1")))
  expect counts == [2, 0, 2]
}

test "the buttons and the keys zoom and move the timeline" {
  tab = tab_with(small_log)
  expect tab.is_disabled("Zoom out")
  tab.click("Zoom in")
  expect axis(tab) == "120 140 160 180 200"
  expect drawn(tab, 3) == ["running 40 10"]
  tab.press_in(css(".plot"), "right")
  expect drawn(tab, 3) == ["running 30 10"]
  tab.click("Show all")
  expect drawn(tab, 3) == ["running 5 3", "running 45 5"]
}

test "pointing at a bar describes it, and a drag moves the timeline until it's let go" {
  tab = tab_with(small_log)
  width = tab.bounding_box(css(".plot")).width
  tab.point_at(css(".plot"), width * 0.15, 42.0)
  expect tab.is_visible("nav: paused from 80 to 100 (20 ticks)")
  tab.click("Zoom in")
  tab.point_at(css(".plot"), width * 0.1, 42.0)
  tab.pointer_down()
  tab.point_at(css(".plot"), width * 0.9, 42.0)
  tab.pointer_up()
  tab.point_at(css(".plot"), width * 0.1, 42.0)
  expect axis(tab) == "60 80 100 120 140 160"
}

test "a delay is drawn in its task's lane, even beside the job before, and a miss is marked" {
  tab = tab_with("0 a ready\n10 a start\n20 a ready\n50 a finish\n80 a start\n100 a finish")
  expect drawn(tab, 1) == ["running 10 40", "running 80 20"]
  expect drawn(tab, 2) == ["running 10 40", "running 80 20", "delayed 0 10", "delayed 20 60"]
  expect tab.count(css(".miss-mark")) == 0
  width = tab.bounding_box(css(".plot")).width
  tab.point_at(css(".plot"), width * 0.65, 42.0)
  expect tab.is_visible("a: delayed from 20 to 80 (60 ticks)")
  enter(tab, "Deadline of a", "50")
  expect drawn(tab, 2)[4..] == ["missed 80 20"]
  expect tab.attribute(css(".plot .miss-mark"), "x") == "90.00%"
  expect tab.texts(css(".legend li")).has("Missed")
}

test "one missed job among thousands can be seen and clicked when zoomed out" {
  set_time_limit(120s)
  jobs = List.filled_by(3000, job => {
    start = job * 10 + if job == 1501 { 5 } else { 1 }
    "{job * 10} a ready\n{start} a start\n{start + 2} a finish"
  })

  tab = tab_with(jobs.join("\n"))
  enter(tab, "Deadline of a", "6")
  expect tab.bounding_box(css(".plot .miss-mark path")).width >= 10.0
  tab.point_at(css(".plot"), tab.bounding_box(css(".plot")).width * 0.5 + 4.0, 31.0)
  expect tab.is_visible("a: missed its deadline, in the job from 15,015 to 15,017")
  tab.pointer_down()
  tab.pointer_up()
  expect tab.texts(css(".facts h2")) == ["a #1502"]
}

test "a crowd of wraps stays above the jobs, and they get their lines back when zoomed in" {
  lines = List.filled_by(1000, at => "{at * 10_000 % 65_536} a {["start", "finish"][at % 2]}")
  tab = tab_with(lines.join("\n"))
  expect tab.is_visible("152 wraps") and tab.count(css(".plot .notch")) == 152
  wrap = tab.bounding_box(css(".plot .dashed:last-child"))
  expect wrap.y + wrap.height
    <= tab.bounding_box(css(".plot > svg:first-of-type rect:first-of-type")).y
  for _ in 0..4 { tab.click("Zoom in") }
  expect tab.count(css(".plot .dashed")) == 9
  expect tab.bounding_box(css(".plot .dashed:last-child")).height == 56.0
}

test "the axis's labels are whole and apart, however long they are and however narrow it is" {
  set_time_limit(120s)
  first = each(0, 4_294_000_000, 1_799_395_200_000_000_000)
  tab = tab_with("{first} a start\n{first + 180_000} a finish")
  for width in [1280, 900, 390] {
    tab.resize(width, 800)
    box = tab.bounding_box(css(".axis:not(.corner)"))
    var edge = box.x
    for at in 0..tab.count(css(".axis span")) {
      label = tab.bounding_box(css(".axis span:nth-of-type({at + 1})"))
      expect label.x >= edge
      edge = label.x + label.width
    }

    // A browser rounds a box to a part of a pixel.
    expect box.x < edge < box.x + box.width + 0.1
  }
}
