// The requests that a client can send, the ways that they're refused, and the lines of a search.

pub const max_search_time = 1h

// Each pattern is tried on every component, so a request may have only so many.
const max_patterns = 100
const max_pattern_size = 64

pub type SearchId = Int

// The piece that a question is about.
pub data Target { model: Text, service: Text }

pub type SizeLimit = Size where it >= 1
pub type CountLimit = Size where 1 <= it <= 1_000_000_000

pub data SearchLimits {
  time: Duration = 1m,
  max_size: SizeLimit? = none,
  max_count: CountLimit? = none,
}

pub spec fn SearchLimits.allows(self, size: Int) -> Bool {
  if @max_size is some(limit) { size <= limit }
}

// The items of a search's three lists. A list that wasn't given is empty.
pub data Narrowing { broken: List<Text> = [], only: List<Text> = [], except: List<Text> = [] }

pub type Request =
  | upload(model: Text)
  | models
  | show(model: Text)
  | delete(model: Text)
  | check(target: Target, broken: List<Text>)
  | search(target: Target, limits: SearchLimits, narrowing: Narrowing)
  | cancel(SearchId)

// A line that doesn't begin with a command.
pub data UnknownCommand {}

pub type Refusal =
  | usage(Text)
  | bad_model(reason: Text)
  | no_such_model
  | no_such_search
  | no_such_piece(Text)
  | not_a_component(Text)
  | already_down
  | too_many_models
  | too_many_searches
  | interrupted
  | not_saved
  | maybe_saved

pub fn Refusal.reply(self) -> Text {
  match self {
    :usage(form) => "error usage {form}\n"
    :bad_model(reason) => "error bad_model {reason}\n"
    :no_such_model => "error no_such_model\n"
    :no_such_search => "error no_such_search\n"
    :no_such_piece(name) => "error no_such_piece {name}\n"
    :not_a_component(name) => "error not_a_component {name}\n"
    :already_down => "error already_down\n"
    :too_many_models => "error too_many_models\n"
    :too_many_searches => "error too_many_searches\n"
    :interrupted => "error interrupted\n"
    :not_saved => "error not_saved\n"
    :maybe_saved => "error maybe_saved\n"
  }
}

pub fn parse(line: Str) -> Request {
  words = line.words().list()
  match words {
    // A bad name is only refused after the model's lines, or they'd be taken for requests.
    ["upload", ..] => :upload(words[1..].join(" "))
    ["models"] => :models
    ["models", ..] => fail Refusal.usage("models")
    ["show", model] => :show(model)
    ["show", ..] => fail Refusal.usage("show MODEL")
    ["delete", model] => :delete(model)
    ["delete", ..] => fail Refusal.usage("delete MODEL")
    ["check", model, service, ..] if are_patterns_within_limits(words[3..]) =>
      :check(Target { model, service }, words[3..].map(word => copy word))
    ["check", ..] => fail Refusal.usage("check MODEL SERVICE [COMPONENT...]")
    ["search", model, service, ..] if parse_options(words[3..]) is some((limits, narrowing)) =>
      :search(Target { model, service }, limits, narrowing)
    ["search", ..] => fail Refusal.usage(
      "search MODEL SERVICE [seconds N] [size N] [count N] [broken LIST] [only LIST] [except LIST]"
    )
    ["cancel", word] if word.to_int() is some(id) => :cancel(id)
    ["cancel", ..] => fail Refusal.usage("cancel SEARCH")
    else => fail UnknownCommand {}
  }
}

fn parse_options(words: [Str]) -> (SearchLimits, Narrowing)? {
  var limits = SearchLimits {}, narrowing = Narrowing {}
  for pair in words.chunks(2) {
    value = try pair.get(1)
    match pair[0] {
      "seconds" if value.to_int() is some(count) and 1 <= count <= max_search_time.seconds() =>
        limits.time = Duration.from_seconds(count)
      "size" => limits.max_size = try SizeLimit.of(try value.to_int())
      "count" => limits.max_count = try CountLimit.of(try value.to_int())
      "broken" if narrowing.broken.is_empty() => narrowing.broken = try parse_list(value)
      "only" if narrowing.only.is_empty() => narrowing.only = try parse_list(value)
      "except" if narrowing.except.is_empty() => narrowing.except = try parse_list(value)
      else => return none
    }
  }

  items = narrowing.broken + narrowing.only + narrowing.except
  if not are_patterns_within_limits(items.map(item => item[..])) { return none }
  (limits, narrowing)
}

fn parse_list(word: Str) -> List<Text>? {
  items = word.split(',').map(item => copy item)
  if items.has("") { none } else { items }
}

pub fn is_pattern(item: Str) -> Bool { item.has('*') }

fn are_patterns_within_limits(items: [Str]) -> Bool {
  items.count(is_pattern) <= max_patterns
    and items.all(item => not is_pattern(item) or item.char_count() <= max_pattern_size)
}

// A client could take one of these for the end of a line, or a terminal for a command.
pub fn is_control(char: Char) -> Bool {
  char != '\t' and Int(char) is 0..=0x1f | 0x7f..=0x9f | 0x2028 | 0x2029
}

// A reply of several lines begins with their number. Each of `lines` ends with a newline.
pub fn listing(lines: Str) -> Text {
  spec line_count = lines.bytes.count_of('\n')
  spec header = "ok {line_count}\n"
  claim utf8_chars(result) == utf8_chars(header) + as_shown(lines)

  // A client sees just as many lines as were announced, and nothing that could pass for another.
  claim result.bytes.count_of('\n') == 1 + line_count
  claim every code in utf8_chars(result) { may_be_sent(code) } by { ascii_may_be_sent(header) }

  var reply = "ok {lines.bytes.count(byte => byte == '\n')}\n"
  prove reply == header
  for char in lines.chars {
    invariant utf8_chars(reply) + as_shown(_rest) == utf8_chars(header) + as_shown(lines)
    invariant reply.bytes.count_of('\n') + _rest.bytes.count_of('\n') == 1 + line_count

    shown = if char != '\n' and is_control(char) { ' ' } else { char }
    proof utf8_push(reply, Int(shown))
    reply.push_char(shown)
  }

  reply
}

spec fn may_be_sent(code: Int) -> Bool {
  code is '\t' | '\n' | ' '..='~' or (code >= 0xa0 and code is not 0x2028 | 0x2029)
}

spec fn as_shown(text: [u8]) -> [Int] {
  utf8_chars(text).map(code => if may_be_sent(code) { code } else { ' ' })
}

proof fn ascii_may_be_sent(text: [u8]) {
  require every byte in text { byte is '\n' | ' '..='~' }
  claim every code in utf8_chars(text) { may_be_sent(code) }

  if text.size > 0 { ascii_may_be_sent(text[1..]) }
}

pub fn down_line(repairs: [Text]) -> Text { "down{repairs.map(name => " {name}").join("")}\n" }

pub type Ending = complete | size_limit | count_limit | timed_out | canceled | closing

pub fn found_line(id: SearchId, members: [Text]) -> Text { "found {id} {members.join(" ")}\n" }

pub fn finished_line(id: SearchId, size: Size) -> Text { "finished {id} {size}\n" }

pub fn ended_line(id: SearchId, ending: Ending, finished_size: Size) -> Text {
  if ending is :complete { return "ended {id} complete\n" }
  "ended {id} {ending.name} finished {finished_size}\n"
}

test "a search's limits have to be known ones, with numbers in range" {
  limits = each(
    "size",
    "size 0",
    "size -1",
    "size two",
    "size 99999999999999999999",
    "seconds 0",
    "seconds 3601",
    "depth 2",
  )
  expect parse("search shop db {limits}") fails Refusal.usage(_)
}

expect parse(" show\tshop ") == :show("shop")
expect parse("show") fails Refusal.usage("show MODEL")
expect parse("SHOW shop") fails UnknownCommand {}
