// A job is one run of a task, from its start to its finish.
import ./clock { Place, Tick }

// A job is `interrupted` while another runs on top of it, and `paused` after an event that says so.
pub type State = running(processor: Size) | interrupted | paused | unknown

// The ticks from `from` up to, but not including, `to`.
pub data Span { state: State, from: Tick, to: Tick } where from < to

pub type Status = complete | spans_loss | no_start | no_finish | doubtful_time

// The ready line that asked for a job. It's `in_doubt` if a gap may hide an earlier one.
pub type Request = seen(Place) | unseen | in_doubt

pub type Job {
  pub readonly task: Size,
  pub readonly start: Place,
  // While the job is open, this is where it entered its state.
  pub readonly end: Place,
  // This is none once the job is closed.
  pub readonly state: State? = :paused,
  pub readonly status: Status,
  pub readonly spans: List<Span> = [],
  pub readonly running: Tick = 0,
  pub readonly paused: Tick = 0,
  pub readonly interrupted: Tick = 0,
  pub readonly request: Request = :unseen,
}
  claim if @request is :seen(ready) { ready.line < @start.line and ready.tick <= @start.tick }
  // The spans follow one another from the job's start to its end, with no holes.
  claim every span in @spans { @start.tick <= span.from and span.to <= @end.tick }
  claim @start.tick == (@spans.first()?.from else @end.tick)
  claim every i in 1..@spans.size { @spans[i - 1].to == @spans[i].from }
  claim @end.tick == (@spans.last()?.to else @start.tick)
  // Each total is that of the spans in its state.
  claim @running == @spans.sum(span => ticks_if(span.state is :running(_), span))
  claim @paused == @spans.sum(span => ticks_if(span.state is :paused, span))
  claim @interrupted == @spans.sum(span => ticks_if(span.state is :interrupted, span))
  // Only a job that spans lost events has ticks that nobody can account for.
  claim if @status != :spans_loss {
    @state is not some(:unknown) and @running + @paused + @interrupted == @end.tick - @start.tick
  }

spec fn ticks_if(counts: Bool, span: Span) -> Int {
  if counts { span.to - span.from } else { 0 }
}

pub proof fn spans_are_in_order(job: Job, later: Int) {
  require 0 <= later < job.spans.size
  claim every earlier in 0..later { job.spans[earlier].to <= job.spans[later].from }

  if later > 0 { spans_are_in_order(job, later - 1) }
}

pub fn Job.length(self) -> Int { @end.tick - @start.tick }
pub fn Job.waiting(self) -> Int { @paused + @interrupted }
pub fn Job.is_complete(self) -> Bool { @status == :complete }

// These three are none unless the job is complete and its ready was seen.
pub fn Job.ready(self) -> Place? {
  if @is_complete() and @request is :seen(ready) { ready } else { none }
}

pub fn Job.delay(self) -> Int? { @start.tick - (try @ready()).tick }
pub fn Job.response(self) -> Int? { @end.tick - (try @ready()).tick }

// Without `has_start`, the job is first seen in the middle of its run.
pub fn Job.new(task: Size, at: Place, has_start: Bool) -> Job {
  Job { task, start: at, end: at, status: if has_start { :no_finish } else { :no_start } }
}

// Credits the ticks up to `at` to the state that the job is leaving. None closes the job.
pub fn Job.enter(edit self, next: State?, at: Place) {
  require at.tick >= @end.tick

  state = @state else panic("a closed job doesn't change")
  ticks = at.tick - @end.tick
  if ticks > 0 { @spans.push(Span { state, from: @end.tick, to: at.tick }) }
  match state {
    :running(_) => @running += ticks
    :paused => @paused += ticks
    :interrupted => @interrupted += ticks
    :unknown => {}
  }

  if next is some(:unknown) { @status = :spans_loss }
  @end = at
  @state = next
}

pub fn Job.note_finish(edit self) {
  if @status == :no_finish { @status = :complete }
}

pub fn Job.note_loss(edit self) { @status = :spans_loss }

pub fn Job.note_doubtful_time(edit self) {
  if @status == :complete { @status = :doubtful_time }
}

pub fn Job.note_request(edit self, request: Request) {
  require if request is :seen(ready) { ready.line < @start.line and ready.tick <= @start.tick }

  @request = request
}
