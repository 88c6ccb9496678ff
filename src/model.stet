// A model says what each piece of a system needs in order to work.
part proofs/model

pub const max_pieces = 10_000

// A piece's position in its model.
pub type PieceId = Size

// A piece works if it isn't broken, and at least `required` of its `needs` work. Only a component
// can be broken.
pub data Piece { name: Text, is_component: Bool, needs: List<PieceId>, required: Size }

// How many of its needs a piece can lose and still work.
pub fn Piece.spares(self) -> Int { @needs.size - @required }

// Each piece comes after the pieces that it needs, so there are no cycles.
pub type Model {
  pub readonly pieces: List<Piece> = [],
  pub readonly dependents: List<List<PieceId>> = [],  // for each piece, the pieces that need it
  ids: Map<Text, PieceId> = Map(),
}
  claim @dependents.size == @pieces.size <= max_pieces
  claim every id, piece in @pieces {
    piece.required <= piece.needs.size <= id and every need in piece.needs { need < id }
  }
  claim every piece in @pieces {
    every later in 0..piece.needs.size {
      every earlier in 0..later { piece.needs[earlier] < piece.needs[later] }
    }
  }

  // The dependents are just the needs, turned around.
  claim every dependents in @dependents {
    every id in dependents { id < @pieces.size }
  }
  claim every need, dependents in @dependents {
    every id, piece in @pieces { dependents.count_of(id) == piece.needs.count_of(need) }
  }

  // The ids are just the names, turned around, so no two pieces have the same name.
  claim every id, piece in @pieces { @ids.get(piece.name) == id }
  claim every name, id in @ids { id < @pieces.size and @pieces[id].name == name }

pub fn Model.new() -> Model { Model {} }

pub fn Model.find(self, name: Str) -> PieceId? {
  claim if result is some(id) { id < @pieces.size }
  claim every id, piece in @pieces { (result == id) == (piece.name == name) }

  @ids.get(name)
}

// Returns the pieces' names in alphabetical order.
pub fn Model.names(self, ids: [PieceId]) -> List<Text> {
  claim is_permutation(result, ids.map(id => @pieces[id].name)) and result.is_sorted()

  ids.map(id => @pieces[id].name).sorted()
}

// The piece's needs have to be in increasing order, so that none is counted twice.
pub fn Model.add(edit self, take piece: Piece) {
  require @pieces.size < max_pieces and not @ids.has(piece.name)
  require piece.required <= piece.needs.size <= @pieces.size
  require piece.needs.all(need => need < @pieces.size)
  require every at in 1..piece.needs.size { piece.needs[at - 1] < piece.needs[at] }
  claim @pieces == old @pieces + [old piece]

  id = @pieces.size
  for at, need in piece.needs {
    invariant every each, dependents in @dependents {
      dependents.count_of(id) == piece.needs[..at].count_of(each) and every other in 0..id {
        dependents.count_of(other) == @pieces[other].needs.count_of(each)
      }
    }

    @dependents[need].push(id)
  }

  @dependents.push([])
  @ids[piece.name] = id
  @pieces.push(piece)
}

// ## What a model means
// In claims, a combination is a flag for each piece, which is set if that piece is broken. So a
// component is one member, however many pieces need it.

pub spec fn size_of(combination: [Bool]) -> Int { combination.count(is_broken => is_broken) }

// Whether a list names just the members of a combination, and each of them once.
pub spec fn lists_members(members: [PieceId], combination: [Bool]) -> Bool {
  members.size == size_of(combination)
    and (every id in members { id < combination.size and combination[id] })
    and every id in 0..combination.size {
      if combination[id] {
        any member in members { member == id }
      }
    }
}

pub spec fn count_down(pieces: [PieceId], down: [Bool]) -> Int {
  pieces.count(id => id < down.size and down[id])
}

// A flag for each piece that's down: it's broken, or has fewer of its needs left than it requires.
pub spec fn Model.effect(self, combination: [Bool]) -> [Bool] {
  opaque

  claim result.size == combination.size

  if not (0 < combination.size <= @pieces.size) { return combination }
  id = combination.size - 1
  earlier = @effect(combination[..id])
  needs_left = @pieces[id].needs.size - count_down(@pieces[id].needs, earlier)
  earlier + [combination[id] or needs_left < @pieces[id].required]
}

pub spec fn Model.stops(self, combination: [Bool], id: Int) -> Bool {
  0 <= id < combination.size and @effect(combination)[id]
}

pub spec fn Model.is_combination(self, flags: [Bool]) -> Bool {
  flags.size == @pieces.size and every id in 0..flags.size {
    if flags[id] { @pieces[id].is_component }
  }
}

// It stops the service, and repairing any one of its members brings the service back.
pub spec fn Model.is_minimal(self, combination: [Bool], service: Int) -> Bool {
  @is_combination(combination)
    and @stops(combination, service)
    and every id in 0..combination.size {
      if combination[id] { not @stops(combination.with_item_at(id, false), service) }
    }
}

// Whether a list names just the members whose repair alone brings the service back, and each once.
pub spec fn Model.lists_repairs(
  self,
  repairs: [PieceId],
  combination: [Bool],
  service: Int,
) -> Bool {
  (every id in repairs { id < combination.size }) and every id, is_broken in combination {
    repairs.count_of(id)
      == Int(is_broken and not @stops(combination.with_item_at(id, false), service))
  }
}
