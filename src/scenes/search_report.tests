// Reads what a client was told of one search. It shares no code with the server.
import ./harness { send }

// A line of a search, without the search's id.
pub type Line = started | found(members: Text) | finished(size: Int) | ended(ending: Text)

pub data Report {
  id: Int,
  lines: List<Line> = [],
  found: Set<Text> = Set(),
  finished_size: Int = 0,
  ending: Text? = none,  // such as "complete" or "canceled finished 5"
}

// Picks a search's lines out of a stream, and checks all that can be told without the model.
pub fn Report.new(id: Int, stream: Str) -> Report {
  var report = Report { id }
  for text in stream.lines() {
    (kind, rest) = text.cut(' ')
    (number, details) = (rest else "").cut(' ')
    if number != "{id}" or kind == "saved" { continue }

    expect report.ending is none
    if kind != "canceling" { report.add(parse_line(kind, details)) }
  }

  report
}

fn parse_line(kind: Str, details: Str?) -> Line {
  match (kind, details) {
    ("started", none) => :started
    ("found", some(members)) => :found(members)
    ("finished", some(word)) if word.to_int() is some(size) and word == "{size}" => :finished(size)
    ("ended", some(ending)) => :ended(ending)
    else => panic("{kind} {details else ""} isn't a line of a search")
  }
}

fn Report.add(edit self, take line: Line) {
  expect (line is :started) == @lines.is_empty()
  match line {
    :started => {}
    :found(members) => {
      expect @found.add(members) and size_of(members) == @finished_size + 1
    }
    :finished(size) => {
      expect size > @finished_size
      @finished_size = size
    }
    :ended(ending) => {
      expect ending == "complete" or ending.cut(' ').1 == "finished {@finished_size}"
      @ending = ending
    }
  }

  @lines.push(line)
}

pub fn size_of(members: Str) -> Int { members.count(" ") + 1 }

// Returns the combinations, in alphabetical order within each size.
pub fn Report.combinations(self) -> List<Text> {
  @found.keys().sorted_by(members => (size_of(members), members[..]))
}

// Returns the first word of the ending.
pub fn Report.reason(self) -> Text? { @ending.map(ending => copy ending.cut(' ').0) }

// Checks that the search sent only these combinations, and all those that it says it did.
pub fn Report.expect_agrees_with(self, combinations: [List<Text>]) {
  var sent_count = 0
  for members in combinations {
    if @found.has(members.join(" ")) {
      sent_count += 1
    } else {
      expect members.size > @finished_size and @ending != "complete"
    }
  }

  expect sent_count == @found.size
}

// Runs a search on a connection that's doing nothing else, and checks how it ends.
pub fn run_search(connection: Str, request: Str, ending: Str = "complete") -> Report {
  reply = send(connection, "search {request}")
  id = reply.lines()[0].strip_prefix("started ")?.to_int() else panic("{request} got {reply}")
  report = Report(id, reply)
  expect report.lines.size == reply.lines().size and report.ending == ending
  report
}

pub fn finds(connection: Str, request: Str, ending: Str = "complete") -> List<Text> {
  run_search(connection, request, ending).combinations()
}
