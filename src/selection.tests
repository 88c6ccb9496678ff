import ./model_text

// Returns every text of up to `size` of these characters, but the empty one.
fn texts(alphabet: [Str], size: Int) -> List<Text> {
  if size == 0 { return [] }
  rests = [""] + texts(alphabet, size - 1)
  alphabet.flat_map(first => rests.map(rest => "{first}{rest}"))
}

// Tries every run of characters for each star.
fn plainly_matches(pattern: Str, name: Str) -> Bool {
  if pattern.is_empty() { return name.is_empty() }
  if name.is_empty() {
    return pattern[0] == '*' and plainly_matches(pattern[1..], name)
  }

  if pattern[0] == '*' {
    return plainly_matches(pattern[1..], name) or plainly_matches(pattern, name[1..])
  }

  pattern[0] == name[0] and plainly_matches(pattern[1..], name[1..])
}

test "every short item stands for just the components whose whole names it matches" {
  names = texts(["a", "A", "/"], 4)
  model = model_text.parse(names.map(name => "component {name}\n").join(""))
  for item in texts(["a", "A", "/", "*"], 5) {
    expected = model.pieces.map(piece => plainly_matches(item, piece.name))
    if expected.has(true) {
      expect select(model, [item]) == expected
    } else {
      expect select(model, [item]) fails Refusal.no_such_piece(_)
    }
  }
}

test "only a star is special in a pattern" {
  model = model_text.parse("component db-1")
  item: Text = each(`d?-*`, `\d*`, `db\-*`, `[d]*`, `db.*`, `{db,x}*`, `db-1,*`)
  expect select(model, [item]) fails Refusal.no_such_piece(_)
}
