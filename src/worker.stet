// Runs a connection's searches. They take short turns on the helper threads, along with those of
// other connections, so the thread that answers requests is never busy with one.
import cores
import shared_state
import tasks
import server/slots
import ./protocol { Ending }
import ./search { Search }
import ./session { Job, Progress, Session }

// A turn ends when it has visited about this many pieces and needs, which takes a few milliseconds,
// or has this many bytes to send.
const visits_per_turn = 500_000
const output_per_turn = 16 << 10

// Runs the searches that the client starts, until it's canceled.
pub fn run_searches() {
  tasks.each_index(session.max_searches, _ => {
    while next_job() is :ok(job) {
      tasks.cancel_when(() => stream(job), () => wait_for_end(job))
    }
  })
}

fn next_job() -> tasks.Next<Job> {
  session.changed()
    .wait_for_item(() => shared_state.change(Session, (state, _) => state.assign_job()))
}

// Returns when the search has ended, and ends it if its time runs out first.
fn wait_for_end(job: Job) {
  has_ended = session.changed().wait_until(
    job.limits.time,
    () => shared_state.read(Session, state => not state.is_running(job.id)),
  )
  if not has_ended and not tasks.is_canceled() {
    _ = shared_state.change(Session, (state, tx) => state.end(edit tx, job.id, :timed_out))
  }
}

// Returns when the search is over, or the task is canceled.
fn stream(job: Job) {
  var search = in_turn(() => Frozen.of(Search(job.model, job.service))) else return
  while session.changed().wait_until(() => shared_state.read(Session, state => state.has_room())) {
    (advanced, progress) = in_turn(() => advance(job, copy search.value)) else return
    search = advanced
    ending = ending_of(job, search)
    shared_state.change(Session, (state, tx) => {
      state.record(edit tx, job.id, progress)
      if ending is some(reason) { state.end(edit tx, job.id, reason) }
    })

    if ending is not none { return }
  }
}

// Waits for a turn, and does `work` on a helper thread. Returns none if the task is canceled.
// Searches leave one thread free for quick questions.
fn in_turn<T: Copy + Owned>(work: pure fn() -> T) -> T? {
  threads = max(cores.count() - 1, 1)
  try slots.run_when_free("searches", () => threads, forever, () => cores.compute(work))
}

fn advance(job: Job, take search: Search) -> (Frozen<Search>, Progress) {
  visits_per_step = job.model.pieces.sum(piece => 1 + piece.needs.size)
  var lines = ""
  for _ in 0..visits_per_turn.ceil_div(visits_per_step) {
    before = finished_size(job, search)
    if search.step() is some(members) {
      lines.add(protocol.found_line(job.id, job.model.names(members)))
    }

    after = finished_size(job, search)
    if after > before { lines.add(protocol.finished_line(job.id, after)) }
    if ending_of(job, search) is not none or lines.size >= output_per_turn { break }
  }

  progress = Progress { lines, finished_size: finished_size(job, search) }
  (Frozen.of(search), progress)
}

// A search can skip sizes that have no combinations, and so pass the largest that was asked for.
fn finished_size(job: Job, search: Search) -> Size {
  min(search.finished_size, job.limits.max_size else search.finished_size)
}

fn ending_of(job: Job, search: Search) -> Ending? {
  if search.is_complete { return :complete }
  if job.limits.max_size == some(finished_size(job, search)) { :size_limit } else { none }
}
