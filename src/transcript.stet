// All that one search has told its client. A line can only be added if it's true, so these claims
// are the rules under "What a search says" in NOTES.md, wherever the search is cut off.
import ./answer { Ending }
import ./model { lists_members, PieceId, size_of }
import ./question { Question }
import ./request { SearchId, SearchLimits }

pub data Job { id: SearchId, question: Frozen<Question>, limits: SearchLimits }

pub type Line = found(List<PieceId>) | finished(Size) | ended(Ending, finished_size: Size)

pub type Transcript {
  pub readonly job: Job,
  pub readonly finished_size: Size = 0,
  pub readonly has_ended: Bool = false,
  pub readonly count_left: Size?,  // how many more combinations may be sent, if there's a limit
  pub readonly lines: ProofOnly<List<Line>> = proof_only([]),
  texts: ProofOnly<List<Text>> = proof_only([]),
}
  claim every at, line in @lines { line.may_follow(@lines[..at], @job) }
  claim @job.is_finished(@lines, @finished_size)

  // No more combinations are sent than were asked for.
  claim if @job.limits.max_count is some(limit) {
    count_found(@lines) <= limit and @count_left == limit - count_found(@lines)
  } else {
    @count_left is none
  }

  // Nothing comes after `ended`.
  claim every at, line in @lines {
    (line is :ended(_, _)) == (@has_ended and at == @lines.size - 1)
  }

  claim @texts.size == @lines.size and every at, line in @lines { @texts[at] == line.text(@job) }

pub fn Transcript.new(job: Job) -> Transcript {
  claim identical(result.job, job) and result.finished_size == 0 and not result.has_ended
  claim result.lines.is_empty() and result.text().is_empty()

  // Size 0 is finished from the start, since nothing is down in what remains of the model.
  prove job.is_finished([], 0) by {
    job.question.remaining.nothing_stops_nothing(job.question.service)
  }

  Transcript { job, count_left: job.limits.max_count }
}

// Returns the text to send.
pub fn Transcript.add(edit self, line: Line) -> Text {
  proved require not @has_ended and line.may_follow(@lines, @job)
  claim never panics
  claim @lines == old @lines + [line] and @continues(old self, result)
  claim @has_ended == (line is :ended(_, _))
  claim @finished_size == if line is :finished(size) { size } else { old @finished_size }

  text = line.text(@job)
  if line is :found(_) and @count_left is some(count) { @count_left = count - 1 }
  if line is :finished(size) { @finished_size = size }
  @has_ended = line is :ended(_, _)
  @lines = proof_only(@lines + [line])
  @texts = proof_only(@texts + [text])
  text
}

pub fn Line.text(self, job: Job) -> Text {
  match self {
    :found(members) => answer.found_line(job.id, job.question.remaining.names(members))
    :finished(size) => answer.finished_line(job.id, size)
    :ended(ending, size) => answer.ended_line(job.id, ending, size)
  }
}

// ## What the lines mean

pub spec fn Line.may_follow(self, earlier: [Line], job: Job) -> Bool {
  match self {
    // It's a new answer, within the size and the count, and all the smaller ones came before it.
    :found(members) => job.limits.allows(members.size)
      and job.limits.max_count != count_found(earlier)
      and job.has_all_up_to(earlier, members.size - 1)
      and any combination: List<Bool> {
        lists_members(members, combination) and job.is_missing(earlier, combination)
      }
    // Every answer was sent, so by `Question.has_answer_within`, no outage was overlooked.
    :ended(:complete, _) => every combination: List<Bool> {
      not job.is_missing(earlier, combination)
    }
    :ended(:size_limit, size) => job.is_finished(earlier, size) and job.limits.max_size == size
    // Just that many were sent, and there's another of the next size, which was asked for too.
    :ended(:count_limit, size) => job.is_finished(earlier, size)
      and job.limits.max_count == count_found(earlier)
      and job.limits.allows(size + 1)
      and not job.has_all_up_to(earlier, size + 1)
    :ended(_, size) | :finished(size) => job.is_finished(earlier, size)
  }
}

spec fn count_found(lines: [Line]) -> Int { lines.count(line => line is :found(_)) }

// Whether a combination answers the question, and none of the lines gives it.
pub spec fn Job.is_missing(self, lines: [Line], combination: [Bool]) -> Bool {
  @question.is_answer(combination) and every line in lines {
    if line is :found(members) { not lists_members(members, combination) }
  }
}

spec fn Job.has_all_up_to(self, lines: [Line], size: Int) -> Bool {
  every combination: List<Bool> {
    if @is_missing(lines, combination) { size_of(combination) > size }
  }
}

spec fn Job.is_finished(self, lines: [Line], size: Int) -> Bool {
  @has_all_up_to(lines, size) and @limits.allows(size)
}

pub spec fn Transcript.is_cut_by_count(self) -> Bool {
  @lines.last() is some(:ended(:count_limit, _))
}

pub spec fn Transcript.text(self) -> [u8] { @texts.flat_map(text => text.bytes) }

// Whether this is an earlier transcript of the same search, with some text added.
pub spec fn Transcript.continues(self, earlier: Transcript, added: Str) -> Bool {
  identical(@job, earlier.job) and @text() == earlier.text() + added
}
