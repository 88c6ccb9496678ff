// Returns how many of which pieces one needs, with their names in alphabetical order.
fn needs_of(model: Model, name: Str) -> Text {
  piece = model.pieces[model.find(name) else panic("{name} is missing")]
  "{piece.required} of {piece.needs.map(need => model.pieces[need].name).sorted().join(" ")}"
}

test "pieces may come in any order, among comments and blank lines" {
  model = parse("""
    # The whole shop
    service shop needs all of db web
    service db needs 2 of a b c  # a quorum

    service web needs any of a b
      component a needs rack
    component b
    component c
    component rack
    """)
  expect needs_of(model, "shop") == "2 of db web"
  expect needs_of(model, "db") == "2 of a b c"
  expect needs_of(model, "web") == "1 of a b"
  expect needs_of(model, "a") == "1 of rack"
  expect needs_of(model, "rack") == "0 of "

  components = model.pieces.filter(piece => piece.is_component).map(piece => piece.name)
  expect components.sorted() == ["a", "b", "c", "rack"]
}

test "a line has to have one of the known shapes" {
  line = each(
    "rack a",
    "component",
    "service s",
    "component a b",
    "service s needs",
    "service s needs a b",
    "service s needs all of",
  )
  expect parse("\n{line}") fails :bad_line(2)
}

test "a count has to be one that the needs can both meet and miss" {
  count = each("0", "3", "-1", "most", "99999999999999999999")
  expect parse("component a\ncomponent b\nservice s needs {count} of a b") fails :bad_count(3)
}

test "names are short and plain" {
  expect parse("component eu-1/Rack_2.a:{"x".repeat(50)}").pieces.size == 1

  name = each("x".repeat(65), "caf\u{e9}", "a,b")
  expect parse("component {name}") fails :bad_name(1)
  expect parse("service s needs {name}") fails :bad_name(1)
}

test "a comment may hold any character but a control character" {
  var allowed = "component a #"
  for code in 0..=0x10_ffff {
    char = Char.of(u32(code)) else continue
    if code is 0..=8 | 11..=31 | 127..=159 | 0x2028 | 0x2029 {
      for line in ["# {char}", "{char}", "component{char}b", "component b {char}"] {
        expect parse("component a\n{line}\n{line}") fails :control_character(2)
      }
    } else if char != '\n' {
      allowed.push_char(char)
    }
  }

  expect parse(allowed).pieces.size == 1
}

test "a cycle is refused, and only its own pieces are named" {
  expect parse("component a needs a") fails :cycle(["a"])
  expect parse("service s needs a\ncomponent a needs b\ncomponent b needs a") fails :cycle(
    ["a", "b"] | ["b", "a"]
  )
}

test "a model may be a chain as long as the limit, and no longer" {
  chain = List.filled_by(max_pieces - 1, i => "component c{i} needs c{i + 1}\n").join("")
  source = "{chain}component c{max_pieces - 1}\n"
  expect parse(source).pieces.size == max_pieces
  expect parse("{source}component extra") fails :too_many_pieces
}

expect parse("component a\nservice s needs 2 of a a") fails :repeated_need(2, "a")
expect parse("component a\ncomponent a") fails :repeated_piece(2, "a")
expect parse("component a\nservice s needs any of a b") fails :unknown_need(2, "b")
expect parse("component a\ncomponent b#\ncomponent c#") fails :hash_in_word(2)
expect parse("# nothing\n") fails :empty

type Word = component | service | needs | all | any | of | a | b | c

test "any jumble of words is refused, or read as one piece for each line" (
  lines: List<List<Word>>,
) {
  source = lines.map(words => words.map(word => copy word.name).join(" ")).join("\n")
  model = parse(source) catch _ { return }
  expect model.pieces.size == lines.count(words => not words.is_empty())
}

table Mark       | text: Str {
  letter         | "x"
  hash           | "#"
  space          | " "
  tab            | "\t"
  no_break_space | "\u{a0}"
}

test "whatever is typed into a line, its words are read whole up to one that begins with #" (
  place: u8,
  marks: List<Mark>,
) {
  var line = "component c needs 1 of a b"
  line.insert(Int(place) % (line.size + 1), marks.map(mark => copy mark.text).join(""))
  words = line.words().list()
  meant = words[..words.find_where(word => word.starts_with("#")) else words.size].join(" ")

  others = "component a\ncomponent b"
  if meant.has('#') {
    expect parse("{others}\n{line}") fails _
  } else {
    expect pieces_of("{others}\n{line}") == pieces_of("{others}\n{meant}")
  }
}

fn pieces_of(source: Str) -> List<Piece>? {
  model = parse(source) catch _ { return none }
  model.pieces
}
