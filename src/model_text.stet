// Reads the text of a model, which has a line for each piece, in any order:
//
//     component feed-a
//     component rack-1 needs any of feed-a feed-b
//     component db-1 needs rack-1
//     service db needs 2 of db-1 db-2 db-3  # a quorum
part proofs/model_text

import graph
import ./control { is_control }
import ./model { max_pieces, Model, Piece }

const max_name_size = 64

pub const name_rule: Text =
  "a name is up to {max_name_size} letters, digits and characters from -_.:/"

pub type ModelError =
  | bad_line(line: Int)
  | bad_name(line: Int)
  | bad_count(line: Int)
  | hash_in_word(line: Int)
  | control_character(line: Int)
  | repeated_need(line: Int, name: Text)
  | repeated_piece(line: Int, name: Text)
  | unknown_need(line: Int, name: Text)
  | cycle(List<Text>)
  | empty
  | too_many_pieces

pub ModelError is Shown {
  fn text(self) -> Text {
    match self {
      :bad_line(line) => "line {line}: expected `component NAME`, or `component|service NAME needs all|any|COUNT of NAME...`"
      :bad_name(line) => "line {line}: {name_rule}"
      :bad_count(line) => "line {line}: expected all, any, or a count from 1 to the number of needs"
      :hash_in_word(line) => "line {line}: a comment needs a space before its #"
      :control_character(line) => "line {line}: it has a control character"
      :repeated_need(line, name) => "line {line}: {name} is listed twice"
      :repeated_piece(line, name) => "line {line}: {name} is already defined"
      :unknown_need(line, name) => "line {line}: {name} isn't defined"
      :cycle(names) => "these need each other in a cycle: {names.join(" ")}"
      :empty => "it has no pieces"
      :too_many_pieces => "it has more than {max_pieces} pieces"
    }
  }
}

// A piece as its line describes it, before its needs are looked up.
data Definition { line: Int, name: Str, is_component: Bool, needs: List<Str>, required: Size }

pub fn is_name(word: Str) -> Bool {
  1 <= word.size <= max_name_size
    and word.bytes.all(byte => byte.is_letter() or byte.is_digit() or "-_.:/".has(byte))
}

// Lines end in LF alone here, since the connection has already dropped the CR of each CR LF.
pub fn parse(source: Str) -> Model {
  definitions = parse_definitions(source)
  var model = Model()
  for name in dependency_order(definitions) {
    definition = definitions.get(name) else panic("only defined pieces are ordered")
    needs = definition.needs.map(need => model.find(need) else panic("needs are added first"))
    model.add(Piece {
      name,
      is_component: definition.is_component,
      needs: needs.sorted(),
      required: definition.required,
    })
  }

  model
}

fn parse_definitions(source: Str) -> Map<Str, Definition> {
  var definitions = Map<Str, Definition>(), line = 0
  for text in source.split('\n') {
    line += 1
    if text.chars.any(is_control) { fail ModelError.control_character(line) }
    content = without_comment(line, text)
    if content.is_blank() { continue }

    definition = parse_definition(line, content.words().list())
    if definitions.has(definition.name) { fail ModelError.repeated_piece(line, definition.name) }
    if definitions.size == max_pieces { fail ModelError.too_many_pieces }
    definitions[definition.name] = definition
  }

  if definitions.is_empty() { fail ModelError.empty }
  definitions
}

fn without_comment(line: Int, text: Str) -> Str {
  // The first # has to start the line, or follow a space or a tab. All that's before it is kept.
  claim fails == (text.find('#') is some(at) and at > 0 and text[at - 1] is not ' ' | '\t')
  claim if succeeds { result == text[..text.find_or_end('#')] }

  // No word is cut short.
  claim if succeeds {
    result.bytes.word_list().is_prefix_of(text.bytes.word_list())
  } by {
    cut_keeps_words(text, result.size)
  }

  (content, comment) = text.cut('#')
  ends_in_word = content.bytes.last() is some(byte) and byte is not ' ' | '\t'
  if comment is not none and ends_in_word { fail ModelError.hash_in_word(line) }
  content
}

fn parse_definition(line: Int, words: [Str]) -> Definition {
  ["component" | "service", name, ..] = words else fail ModelError.bad_line(line)
  is_component = words[0] == "component"
  (amount, needs) = match words[2..] {
    [] if is_component => ("all", words[2..])
    ["needs", _] => ("all", words[3..])
    ["needs", amount, "of", _, ..] => (amount, words[5..])
    else => fail ModelError.bad_line(line)
  }

  if not is_name(name) or not needs.all(is_name) { fail ModelError.bad_name(line) }

  var seen = Set<Str>()
  for need in needs {
    if not seen.add(need) { fail ModelError.repeated_need(line, need) }
  }

  required = parse_amount(amount, needs.size) else fail ModelError.bad_count(line)
  Definition { line, name, is_component, needs, required }
}

fn parse_amount(word: Str, need_count: Size) -> Size? {
  match word {
    "all" => need_count
    "any" => 1
    else => if word.to_int() is some(count) and 1 <= count <= need_count { count } else { none }
  }
}

// Orders the names so that each comes after those that it needs.
fn dependency_order(definitions: Map<Str, Definition>) -> List<Text> {
  var edges = List<(Text, Text)>()
  for name, definition in definitions {
    for need in definition.needs {
      if not definitions.has(need) { fail ModelError.unknown_need(definition.line, need) }
      edges.push((name, need))
    }
  }

  match graph.dependency_order(definitions.map((name, _) => copy name), edges) {
    :sorted(names) => names
    :cycle(names) => fail ModelError.cycle(names)
  }
}
