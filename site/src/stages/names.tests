import ../testing/pasting { plain }

test "one name on two processors is one task or two, as the format says" {
  log = "0 idle start 0\n1 idle start 1\n5 idle finish 0\n9 idle finish 1"
  var page = plain(log, more: [:processor])
  expect not page.signs().is_empty()
  page.format.tasks_migrate = false
  pinned = page.converted()
  expect pinned.tasks == ["idle@0", "idle@1"]
  expect pinned.trace.jobs.map(job => job.running) == [5, 8]
}
