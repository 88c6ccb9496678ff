// The searches of one connection, and the lines of theirs that haven't been sent yet. A search's
// lines and the size that it has finished only change together, so wherever it's ended, its last
// line claims just what the lines before it delivered.
import shared_state { SharedState, Tx }
import tasks
import ./model { Model, PieceId }
import ./protocol { Ending, Refusal, SearchId, SearchLimits }
import ./transcript { Job, Transcript }

pub const max_searches = 8

// Searches pause while this much is unsent, so a slow client loses nothing and costs no more
// memory.
const max_backlog = 64 << 10

data Running { transcript: Transcript, has_worker: Bool = false }

pub type State {
  changed: tasks.Notify,
  running: Map<SearchId, Running> = Map(),
  last_id: SearchId = 0,
  outbox: Text = "",
}
  claim every id, search in @running {
    search.transcript.job.id == id and not search.transcript.has_ended
  }

pub shared port Session = SharedState<State>

pub fn new() -> SharedState<State> { shared_state.new(State { changed: tasks.Notify.new() }) }

// The key that's woken whenever the session changes.
pub fn changed() -> tasks.Notify { shared_state.read(Session, state => state.changed) }

pub fn State.is_running(self, id: SearchId) -> Bool { @running.has(id) }

pub fn State.has_output(self) -> Bool { not @outbox.is_empty() }

pub fn State.has_room(self) -> Bool { @outbox.size < max_backlog }

pub fn State.start(
  edit self,
  edit tx: Tx,
  model: Frozen<Model>,
  service: PieceId,
  limits: SearchLimits,
) -> SearchId {
  if @running.size >= max_searches { fail Refusal.too_many_searches }
  @last_id += 1
  job = Job { id: @last_id, model, service, limits }
  @running[job.id] = Running { transcript: Transcript(job) }
  tx.wake_all(@changed)
  @last_id
}

// Gives a worker a search that has none yet.
pub fn State.assign_job(edit self) -> Job? {
  for _, edit search in @running {
    if not replace(edit search.has_worker, true) { return search.transcript.job }
  }

  none
}

// Takes the lines of a search's latest turn, and its transcript as it was after them. A turn that
// comes after its search has ended is dropped.
pub fn State.record(edit self, edit tx: Tx, transcript: Transcript, lines: Str) {
  edit search = @running.get(transcript.job.id) else return
  search.transcript = transcript
  if transcript.has_ended { @running.swap_remove(transcript.job.id) }
  @outbox.add(lines)
  tx.wake_all(@changed)
}

// Interrupts a search. Returns false if it had ended already.
pub fn State.end(edit self, edit tx: Tx, id: SearchId, ending: Ending) -> ignorable Bool {
  proved require ending is :timed_out | :canceled | :closing

  var search = @running.swap_remove(id) else return false
  @outbox.add(search.transcript.add(:ended(ending, search.transcript.finished_size)))
  tx.wake_all(@changed)
  true
}

pub fn State.end_all(edit self, edit tx: Tx) {
  for id in @running.keys().sorted() { @end(edit tx, id, :closing) }
}

pub fn State.take_output(edit self, edit tx: Tx) -> Text {
  if not @has_room() { tx.wake_all(@changed) }
  replace(edit @outbox, "")
}
