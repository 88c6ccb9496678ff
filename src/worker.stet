// Runs a connection's searches. They take short turns on the helper threads, along with those of
// other connections, so the thread that answers requests is never busy with one.
import cores
import shared_state
import tasks
import server/slots
import ./answer { Ending }
import ./effort { Effort }
import ./request { SearchLimits }
import ./search { Search }
import ./session { Session }
import ./transcript { Job, Transcript }

// A turn ends when it has visited about this many pieces and needs, which takes a few milliseconds,
// or has this many bytes to send. But it doesn't end partway through a step.
const visits_per_turn = 500_000
const output_per_turn = 16 << 10

// A search, along with what it has told its client.
type Feed { search: Search, transcript: Transcript }
  claim @search.is_for(@transcript.job.question.remaining, @transcript.job.question.service)

  // The search has yet to find just what the client has yet to be told, until it finds one more
  // than its count.
  claim @transcript.is_cut_by_count() or every combination: List<Bool> {
    @search.owes(combination) == @transcript.job.is_missing(@transcript.lines, combination)
  }

  // The client is told at once when a size is finished, or the search is over.
  claim if not @transcript.is_cut_by_count() {
    @transcript.finished_size == finished_size(@transcript.job.limits, @search)
      and @transcript.has_ended == (ending_of(@transcript.job.limits, @search) is not none)
  }

fn Feed.new(job: Job) -> Feed {
  claim identical(result.transcript, Transcript(job))

  search = Search(job.question.remaining, job.question.service)
  Feed { search, transcript: Transcript(job) }
}

// Runs the searches that the client starts, until it's canceled.
pub fn run_searches() {
  tasks.each_index(session.max_searches, _ => {
    while next_job() is :ok(job) {
      tasks.cancel_when(() => stream(job), () => wait_for_end(job))
    }
  })
}

fn next_job() -> tasks.Next<Job> {
  session.changed()
    .wait_for_item(() => shared_state.change(Session, (state, _) => state.assign_job()))
}

// Returns when the search has ended, and ends it if its time runs out first.
fn wait_for_end(job: Job) {
  has_ended = session.changed().wait_until(
    job.limits.time,
    () => shared_state.read(Session, state => not state.is_running(job.id)),
  )
  if not has_ended and not tasks.is_canceled() {
    _ = shared_state.change(Session, (state, tx) => state.end(edit tx, job.id, :timed_out))
  }
}

// Returns when the search is over, or the task is canceled.
fn stream(job: Job) {
  // Each report carries on from the one before, so no turn's lines are skipped or sent twice.
  claim before report(transcript, lines) {
    if report called {
      last report(previous, _) returned _ and transcript.continues(previous, lines)
    } else {
      transcript.continues(Transcript(job), lines)
    }
  }

  var feed = first_turn(job) else return
  while not feed.transcript.has_ended and wait_for_room() {
    invariant if report called {
      last report(previous, _) returned _ and identical(previous, feed.transcript)
    } else {
      identical(feed.transcript.job, job) and feed.transcript.text().is_empty()
    }

    (advanced, lines) = next_turn(feed) else return
    feed = advanced
    report(feed.transcript, lines)
  }
}

fn first_turn(job: Job) -> Frozen<Feed>? {
  claim if result is some(feed) {
    identical(feed.transcript.job, job) and feed.transcript.text().is_empty()
  }

  in_turn(() => Frozen.of(Feed(job)))
}

fn next_turn(feed: Frozen<Feed>) -> (Frozen<Feed>, Text)? {
  claim if result is some((advanced, lines)) {
    advanced.transcript.continues(feed.transcript, lines)
  }

  in_turn(() => advance(copy feed.value))
}

// Returns false if the task is canceled.
fn wait_for_room() -> Bool {
  session.changed().wait_until(() => shared_state.read(Session, state => state.has_room()))
}

fn report(transcript: Transcript, lines: Str) {
  shared_state.change(Session, (state, tx) => state.record(edit tx, transcript, lines))
}

// Waits for a turn, and does `work` on a helper thread. Returns none if the task is canceled.
// Searches leave one thread free for quick questions.
fn in_turn<T: Copy + Owned>(work: pure fn() -> T) -> T? {
  threads = max(cores.count() - 1, 1)
  try slots.run_when_free("searches", () => threads, forever, () => cores.compute(work))
}

// Takes one turn of a search. Returns it as it is afterward, and the lines to send.
fn advance(take feed: Feed) -> (Frozen<Feed>, Text) {
  require not feed.transcript.has_ended
  claim never panics
  claim terminates

  // The lines are just those that were added to the transcript, and the search has got further.
  claim result.0.transcript.continues(old feed.transcript, result.1)
  claim 0 <= result.0.search.steps_left() < (old feed).search.steps_left()

  visits_per_step = feed.transcript.job.question.remaining.pieces.sum(piece => 1 + piece.needs.size)
  var lines = "", effort = Effort()
  loop {
    invariant feed.search.steps_left() <= (old feed).search.steps_left()
    decreases feed.search.steps_left()

    lines.add(feed.step(edit effort))
    effort.add(visits_per_step)
    if feed.transcript.has_ended { break }
    if effort.visits >= visits_per_turn or lines.size >= output_per_turn { break }
  }

  (Frozen.of(feed), lines)
}

// Takes one step of the search, and returns the lines that this gives rise to.
fn Feed.step(edit self, edit effort: Effort) -> Text {
  require not @transcript.has_ended
  claim never panics
  claim terminates
  claim @transcript.continues(old @transcript, result)
  claim 0 <= @search.steps_left() < (old @search).steps_left()

  limits = @transcript.job.limits
  var lines = ""
  if @search.step(edit effort) is some(members) {
    // One that's held back leaves its size unfinished for the client, whatever the search has done.
    if @transcript.count_left == 0 {
      return @transcript.add(:ended(:count_limit, @transcript.finished_size))
    }

    lines.add(@transcript.add(:found(members)))
  }

  size = finished_size(limits, @search)
  if size > @transcript.finished_size { lines.add(@transcript.add(:finished(size))) }
  if ending_of(limits, @search) is some(ending) { lines.add(@transcript.add(:ended(ending, size))) }
  lines
}

// A search can skip sizes that have no combinations, and so pass the largest that was asked for.
fn finished_size(limits: SearchLimits, search: Search) -> Size {
  claim result <= search.finished_size and limits.allows(result)
  claim result == search.finished_size or limits.max_size == result

  min(search.finished_size, limits.max_size else search.finished_size)
}

fn ending_of(limits: SearchLimits, search: Search) -> Ending? {
  // A search goes on just while there may be more to find, of a size that was asked for.
  claim (result is none) == (not search.is_complete and limits.allows(search.finished_size + 1))
  claim if result is some(ending) {
    ending == if search.is_complete { :complete } else { :size_limit }
  }

  if search.is_complete { return :complete }
  if limits.max_size == some(finished_size(limits, search)) { :size_limit } else { none }
}
