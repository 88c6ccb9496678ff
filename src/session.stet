// The searches of one connection, and the lines of theirs that haven't been sent yet. A search's
// lines and the size that it has finished only change together, so wherever it's ended, its last
// line claims just what the lines before it delivered.
import shared_state { SharedState, Tx }
import tasks
import ./answer { Ending }
import ./question { Question }
import ./refusal { Refusal }
import ./request { SearchId, SearchLimits }
import ./transcript { Job, Transcript }

pub const max_searches = 8

// Searches pause while this much is unsent, so a slow client loses nothing and costs no more
// memory.
const max_backlog = 64 << 10

data Running { transcript: Transcript, has_worker: Bool = false }

pub type State {
  changed: tasks.Notify,
  running: Map<SearchId, Running> = Map(),
  last_id: SearchId = 0,
  outbox: Text = "",
}
  claim every id, search in @running {
    search.transcript.job.id == id and not search.transcript.has_ended and id <= @last_id
  }

  // A line only leaves the outbox by being taken to be sent.
  claim every method except [take_output] { (old @outbox).bytes.is_prefix_of(@outbox.bytes) }

  // A search that has ended stays ended, and its id isn't used again.
  claim every method {
    @last_id >= old @last_id
      and every id, _ in @running { (old @running).has(id) or id > old @last_id }
  }

pub shared port Session = SharedState<State>

pub fn new() -> SharedState<State> { shared_state.new(State { changed: tasks.Notify.new() }) }

// The key that's woken whenever the session changes.
pub fn changed() -> tasks.Notify { shared_state.read(Session, state => state.changed) }

pub fn State.is_running(self, id: SearchId) -> Bool { @running.has(id) }

pub fn State.has_output(self) -> Bool { not @outbox.is_empty() }

pub fn State.has_room(self) -> Bool { @outbox.size < max_backlog }

pub fn State.start(
  edit self,
  edit tx: Tx,
  question: Frozen<Question>,
  limits: SearchLimits,
) -> SearchId {
  claim fails == (old @running.size >= max_searches)
  claim if succeeds {
    not (old self).is_running(result)
      and @changes_only(old self, result)
      and @outbox == old @outbox
      and @running.get(result) is some(search)
      and not search.has_worker
      and identical(search.transcript, Transcript(Job { id: result, question, limits }))
  }

  if @running.size >= max_searches { fail Refusal.too_many_searches }
  @last_id += 1
  job = Job { id: @last_id, question, limits }
  @running[job.id] = Running { transcript: Transcript(job) }
  tx.wake_all(@changed)
  @last_id
}

// Gives a worker a search that has none yet.
pub fn State.assign_job(edit self) -> Job? {
  claim if result is some(job) {
    @changes_only(old self, job.id)
      and @outbox == old @outbox
      and (old @running).get(job.id) is some(search)
      and identical(search.transcript.job, job)
      and not search.has_worker
      and identical(@running.get(job.id), some(Running { ..search, has_worker: true }))
  } else {
    identical(self, old self) and every _, search in @running { search.has_worker }
  }

  for _, edit search in @running {
    if not replace(edit search.has_worker, true) { return search.transcript.job }
  }

  none
}

// Takes the lines of a search's latest turn, and its transcript as it was after them. A turn that
// comes after its search has ended is dropped.
pub fn State.record(edit self, edit tx: Tx, transcript: Transcript, lines: Str) {
  spec id = transcript.job.id
  claim if (old self).is_running(id) {
    @changes_only(old self, id)
      and @outbox == old @outbox + lines
      and @is_running(id) == not transcript.has_ended
      and if @running.get(id) is some(search) {
        identical(search, Running { ..(old @running)[id], transcript })
      }
  } else {
    identical(self, old self)
  }

  edit search = @running.get(transcript.job.id) else return
  search.transcript = transcript
  if transcript.has_ended { @running.swap_remove(transcript.job.id) }
  @outbox.add(lines)
  tx.wake_all(@changed)
}

// Interrupts a search. Returns false if it had ended already.
pub fn State.end(edit self, edit tx: Tx, id: SearchId, ending: Ending) -> ignorable Bool {
  proved require ending is :timed_out | :canceled | :closing
  claim result == (old self).is_running(id) and not @is_running(id) and @changes_only(old self, id)

  // Its last line gives the size that its transcript had finished.
  claim if (old @running).get(id) is some(search) {
    @outbox == old @outbox + answer.ended_line(id, ending, search.transcript.finished_size)
  } else {
    @outbox == old @outbox
  }

  var search = @running.swap_remove(id) else return false
  @outbox.add(search.transcript.add(:ended(ending, search.transcript.finished_size)))
  tx.wake_all(@changed)
  true
}

pub fn State.end_all(edit self, edit tx: Tx) {
  claim every id: SearchId { not @is_running(id) }

  ids = @running.keys().sorted()
  for at, id in ids {
    invariant every each: SearchId {
      if @is_running(each) { ids[at..].has(each) }
    }

    @end(edit tx, id, :closing)
  }
}

pub fn State.take_output(edit self, edit tx: Tx) -> Text {
  claim result == old @outbox and @outbox.is_empty() and identical(@running, old @running)

  if not @has_room() { tx.wake_all(@changed) }
  replace(edit @outbox, "")
}

// Whether every other search is as it was.
spec fn State.changes_only(self, before: State, id: SearchId) -> Bool {
  every other: SearchId {
    other == id or identical(@running.get(other), before.running.get(other))
  }
}
