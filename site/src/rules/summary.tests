import ./pairing { pair }
import ./scripts { entries_of }

test "a job that spans lost events is in no figure, however long it seems" {
  script = "0 a start, 4 a finish, 10 a start, 500, lost, 900 a finish, "
    + "910 a start, 912 a pause, 915 a resume, 920 a finish, 930 b start"
  summaries = by_task(pair(entries_of(script), 0).jobs, 2).map(jobs => summarize(jobs))
  expect summaries[0] == Summary {
    complete: 2,
    left_out: 1,
    running: Spread { least: 4, most: 7, total: 11, count: 2 },
    waiting: Spread { least: 0, most: 3, total: 3, count: 2 },
    length: Spread { least: 4, most: 10, total: 14, count: 2 },
    delay: none,
    response: none,
  }

  expect summaries[0].running?.mean() == 5.5
  expect summaries[1] == Summary {
    complete: 0,
    left_out: 1,
    running: none,
    waiting: none,
    length: none,
    delay: none,
    response: none,
  }
}
