// Reads the requests that a client can send.
import ./refusal { Refusal }

pub const max_search_time = 1h

// Each pattern is tried on every component, so a request may have only so many.
const max_patterns = 100
const max_pattern_size = 64

pub type SearchId = Int

// The piece that a question is about.
pub data Target { model: Text, service: Text }

pub type SizeLimit = Size where it >= 1
pub type CountLimit = Size where 1 <= it <= 1_000_000_000

pub data SearchLimits {
  time: Duration = 1m,
  max_size: SizeLimit? = none,
  max_count: CountLimit? = none,
}

pub spec fn SearchLimits.allows(self, size: Int) -> Bool {
  if @max_size is some(limit) { size <= limit }
}

// The items of a search's three lists. A list that wasn't given is empty.
pub data Narrowing { broken: List<Text> = [], only: List<Text> = [], except: List<Text> = [] }

pub type Request =
  | upload(model: Text)
  | models
  | show(model: Text)
  | delete(model: Text)
  | check(target: Target, broken: List<Text>)
  | search(target: Target, limits: SearchLimits, narrowing: Narrowing)
  | cancel(SearchId)

// A line that doesn't begin with a command.
pub data UnknownCommand {}

pub fn parse(line: Str) -> Request {
  words = line.words().list()
  match words {
    // A bad name is only refused after the model's lines, or they'd be taken for requests.
    ["upload", ..] => :upload(words[1..].join(" "))
    ["models"] => :models
    ["models", ..] => fail Refusal.usage("models")
    ["show", model] => :show(model)
    ["show", ..] => fail Refusal.usage("show MODEL")
    ["delete", model] => :delete(model)
    ["delete", ..] => fail Refusal.usage("delete MODEL")
    ["check", model, service, ..] if are_patterns_within_limits(words[3..]) =>
      :check(Target { model, service }, words[3..].map(word => copy word))
    ["check", ..] => fail Refusal.usage("check MODEL SERVICE [COMPONENT...]")
    ["search", model, service, ..] if parse_options(words[3..]) is some((limits, narrowing)) =>
      :search(Target { model, service }, limits, narrowing)
    ["search", ..] => fail Refusal.usage(
      "search MODEL SERVICE [seconds N] [size N] [count N] [broken LIST] [only LIST] [except LIST]"
    )
    ["cancel", word] if word.to_int() is some(id) => :cancel(id)
    ["cancel", ..] => fail Refusal.usage("cancel SEARCH")
    else => fail UnknownCommand {}
  }
}

fn parse_options(words: [Str]) -> (SearchLimits, Narrowing)? {
  var limits = SearchLimits {}, narrowing = Narrowing {}
  for pair in words.chunks(2) {
    value = try pair.get(1)
    match pair[0] {
      "seconds" if value.to_int() is some(count) and 1 <= count <= max_search_time.seconds() =>
        limits.time = Duration.from_seconds(count)
      "size" => limits.max_size = try SizeLimit.of(try value.to_int())
      "count" => limits.max_count = try CountLimit.of(try value.to_int())
      "broken" if narrowing.broken.is_empty() => narrowing.broken = try parse_list(value)
      "only" if narrowing.only.is_empty() => narrowing.only = try parse_list(value)
      "except" if narrowing.except.is_empty() => narrowing.except = try parse_list(value)
      else => return none
    }
  }

  items = narrowing.broken + narrowing.only + narrowing.except
  if not are_patterns_within_limits(items.map(item => item[..])) { return none }
  (limits, narrowing)
}

fn parse_list(word: Str) -> List<Text>? {
  items = word.split(',').map(item => copy item)
  if items.has("") { none } else { items }
}

pub fn is_pattern(item: Str) -> Bool { item.has('*') }

fn are_patterns_within_limits(items: [Str]) -> Bool {
  items.count(is_pattern) <= max_patterns
    and items.all(item => not is_pattern(item) or item.char_count() <= max_pattern_size)
}
