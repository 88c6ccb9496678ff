// A model says what each piece of a system needs in order to work.

// A piece's position in its model.
pub type PieceId = Size

// A piece works if it isn't broken, and at least `required` of its `needs` work. Only a component
// can be broken.
pub data Piece { name: Text, is_component: Bool, needs: List<PieceId>, required: Size }

// How many of its needs a piece can lose and still work.
pub fn Piece.spares(self) -> Int { @needs.size - @required }

// Each piece comes after the pieces that it needs, so there are no cycles.
pub type Model {
  pub readonly pieces: List<Piece> = [],
  pub readonly dependents: List<List<PieceId>> = [],  // for each piece, the pieces that need it
  ids: Map<Text, PieceId> = Map(),
}

pub fn Model.new() -> Model { Model {} }

pub fn Model.find(self, name: Str) -> PieceId? { @ids.get(name) }

// Returns the pieces' names in alphabetical order.
pub fn Model.names(self, ids: [PieceId]) -> List<Text> { ids.map(id => @pieces[id].name).sorted() }

pub fn Model.add(edit self, take piece: Piece) {
  require not @ids.has(piece.name)
  require piece.required <= piece.needs.size
  require piece.needs.all(need => need < @pieces.size)
  require every at in 1..piece.needs.size { piece.needs[at - 1] < piece.needs[at] }

  id = @pieces.size
  for need in piece.needs { @dependents[need].push(id) }
  @dependents.push([])
  @ids[piece.name] = id
  @pieces.push(piece)
}
