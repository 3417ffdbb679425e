import ./gaps { Gap, Loss }

fn at(tick: Size) -> Place { Place { line: tick, tick } }

fn start(edit ledger: Ledger, tick: Size, processor: Size) -> Size {
  ledger.advance(at(tick))
  id = ledger.open(0, true)
  ledger.set_state(id, :running(processor))
  id
}

fn finish(edit ledger: Ledger, tick: Size, id: Size) {
  ledger.advance(at(tick))
  ledger.finish(id)
}

test "a job interrupts the one on its own processor, and no other" {
  var ledger = Ledger(at(0))
  first = start(edit ledger, 0, 0)
  beside = start(edit ledger, 1, 1)
  second = start(edit ledger, 3, 0)
  for id in [first, beside, second] { finish(edit ledger, 10, id) }
  jobs = ledger.into_trace(Gaps()).jobs
  expect jobs.map(job => (job.running, job.interrupted)) == [(3, 7), (9, 0), (7, 0)]
}

test "a job that had already finished is marked if a gap turns out to cover it" {
  var ledger = Ledger(at(0)), gaps = Gaps()
  for tick in [0, 10, 20] {
    id = start(edit ledger, tick, 0)
    finish(edit ledger, tick + 5, id)
  }

  gaps.add(Gap { from: at(5), to: at(20), loss: Loss { sign: :started_twice, line: 20 } })
  expect ledger.into_trace(gaps).jobs.map(job => job.status) == [:complete, :spans_loss, :complete]
}
