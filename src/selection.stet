// Finds the components that a request's items stand for. An item is a name, or else a pattern.
import glob
import ./model { Model, Piece }
import ./refusal { Refusal }
import ./request { is_pattern }

// Returns a flag for each piece, which is set if one of the items stands for it.
pub fn select(model: Model, items: [Text]) -> List<Bool> {
  claim never panics
  claim terminates

  // A slip is refused, whatever the other items stand for.
  claim succeeds == are_known(model, items)
  claim if succeeds { result == selected(model, items) }

  var flags = List.filled(model.pieces.size, false)
  for item in items {
    if is_pattern(item) {
      flag_matches(model, item, edit flags)
    } else {
      id = model.find(item) else fail Refusal.no_such_piece(item)
      if not model.pieces[id].is_component { fail Refusal.not_a_component(item) }
      flags[id] = true
    }
  }

  flags
}

fn flag_matches(model: Model, pattern: Str, edit flags: List<Bool>) {
  var has_match = false
  for id, piece in model.pieces {
    if piece.is_component and matches(pattern, piece.name) {
      flags[id] = true
      has_match = true
    }
  }

  if not has_match { fail Refusal.no_such_piece(pattern) }
}

// The library gives `?` and backslashes a meaning. Here they stand for themselves, and no name has
// one.
fn matches(pattern: Str, name: Str) -> Bool {
  claim never panics
  claim terminates

  not pattern.has('?') and not pattern.has('\\') and glob.matches_wildcard(pattern, name)
}

// ## Terms for claims

spec fn stands_for(item: Str, piece: Piece) -> Bool {
  piece.is_component
    and if is_pattern(item) { matches(item, piece.name) } else { item == piece.name }
}

// Whether each item stands for at least one component.
pub spec fn are_known(model: Model, items: [Text]) -> Bool {
  every item in items {
    any piece in model.pieces { stands_for(item, piece) }
  }
}

pub spec fn selected(model: Model, items: [Text]) -> [Bool] {
  model.pieces.map(piece => items.any(item => stands_for(item, piece)))
}
