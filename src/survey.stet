// A survey finds the part of the model that still matters in a branch.
import ./branch { Branch, Chance }
import ./model { Piece, PieceId }

pub type Survey {
  pub readonly chances: List<Chance>,

  // For each piece that matters and isn't down yet, the needs that could help to take it down.
  pub readonly causes: List<List<PieceId>>,

  // For each piece, how many others have it as a cause. The service counts as having one such user,
  // and a piece matters if it has any.
  pub readonly users: List<Size>,

  // The pieces that matter and are down already. The broken components affect the service only
  // through these.
  pub readonly frontier: List<PieceId>,
}

pub fn Survey.new(branch: Branch) -> Survey {
  claim if branch.best.down[branch.service] {
    every id in result.frontier { id == branch.service }
  }

  pieces = branch.best.model.pieces
  chances = branch.chances()
  var causes = List.filled(pieces.size, List<PieceId>())
  var users = List<Size>.filled(pieces.size, 0)
  var frontier = List<PieceId>()

  users[branch.service] = 1
  for id in reverse 0..pieces.size {
    invariant if branch.best.down[branch.service] {
      (every each in frontier { each == branch.service })
        and every each, count in users { count == 0 or each == branch.service }
    }

    if users[id] == 0 { continue }
    if branch.best.down[id] {
      frontier.push(id)
    } else {
      causes[id] = causes_of(pieces[id], chances)
      for cause in causes[id] { users[cause] += 1 }
    }
  }

  Survey { chances, causes, users, frontier }
}

// If enough needs are certain to go down, the others don't matter. If too few can, none of them do.
fn causes_of(piece: Piece, chances: [Chance]) -> List<PieceId> {
  certain = piece.needs.filter(need => chances[need] is :certain)
  if certain.size > piece.spares() { return certain }

  possible = piece.needs.filter(need => chances[need] is not :impossible)
  if possible.size > piece.spares() { possible } else { [] }
}
