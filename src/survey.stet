// A survey finds the part of the model that still matters in a branch.
part proofs/survey

import ./branch { are_chances_right, Branch, Chance }
import ./model { count_down, count_down_grows, max_pieces, Piece, PieceId }
import ./outage { restores_any }

pub type Survey {
  pub readonly chances: List<Chance>,

  // For each piece that matters and isn't down yet, the needs that could help to take it down.
  pub readonly causes: List<List<PieceId>>,

  // For each piece, how many others have it as a cause. The service counts as having one such user,
  // and a piece matters if it has any.
  pub readonly users: List<Size>,

  // The pieces that matter and are down already. The broken components affect the service only
  // through these.
  pub readonly frontier: List<PieceId>,
}

pub fn Survey.new(branch: Branch) -> Survey {
  claim never panics
  claim result.is_of(branch)
  claim if branch.best.down[branch.service] {
    every id in result.frontier { id == branch.service }
  }

  pieces = branch.best.model.pieces
  chances = branch.chances()
  var causes = List.filled(pieces.size, List<PieceId>())
  var users = List<Size>.filled(pieces.size, 0)
  var frontier = List<PieceId>()

  users[branch.service] = 1
  for id in reverse 0..pieces.size {
    invariant every each in 0..id { causes[each].is_empty() }
    invariant every each in id..pieces.size {
      has_right_causes(branch, chances, each, users[each], causes[each])
    }

    invariant every each in id..pieces.size {
      if users[each] > 0 and branch.best.down[each] { frontier.has(each) }
    }

    invariant every each, count in users {
      count == Int(each == branch.service) + count_users(causes, each)
    }

    invariant if branch.best.down[branch.service] {
      (every each in frontier { each == branch.service })
        and every each, count in users { count == 0 or each == branch.service }
    }

    invariant every count in users { count <= 1 + max_pieces * (pieces.size - id) }

    if users[id] == 0 { continue }
    if branch.best.down[id] {
      frontier.push(id)
    } else {
      causes[id] = causes_of(pieces[id], chances)
      spec users_before = users
      for at, cause in causes[id] {
        invariant every each, count in users {
          count == users_before[each] + causes[id][..at].count_of(each)
        }

        invariant every each in id..pieces.size { users[each] == users_before[each] }

        users[cause] += 1
      }
    }
  }

  Survey { chances, causes, users, frontier }
}

// Returns how many components matter in this branch, and could still break.
pub fn Survey.open_component_count(self, branch: Branch) -> Size {
  proved require @is_of(branch)

  var count = 0
  for id, users in @users {
    if users > 0 and branch.worst.broken[id] and not branch.best.down[id] { count += 1 }
  }

  count
}

// If enough needs are certain to go down, the others don't matter. If too few can, none of them do.
fn causes_of(piece: Piece, chances: [Chance]) -> List<PieceId> {
  claim are_causes(result, piece, chances) and result.size <= piece.needs.size

  certain = piece.needs.filter(need => chances[need] is :certain)
  if certain.size > piece.spares() { return certain }

  possible = piece.needs.filter(need => chances[need] is not :impossible)
  if possible.size > piece.spares() { possible } else { [] }
}

// ## Terms for claims

pub spec fn Survey.is_of(self, branch: Branch) -> Bool {
  (every combination: List<Bool> {
    if branch.has(combination) {
      are_chances_right(@chances, branch.best.model.effect(combination))
    }
  })
    and branch.leaves_open(@chances)
    and (every id in @frontier { id < branch.best.down.size })
    and @chances.size == @causes.size == @users.size == branch.best.down.size
    and every id, count in @users {
      count == Int(id == branch.service) + count_users(@causes, id)
        and has_right_causes(branch, @chances, id, count, @causes[id])
        and if count > 0 and branch.best.down[id] { @frontier.has(id) }
    }
}

pub spec fn count_users(causes: [List<PieceId>], id: PieceId) -> Int {
  causes.sum(each => each.count_of(id))
}

spec fn has_right_causes(
  branch: Branch,
  chances: [Chance],
  id: PieceId,
  users: Size,
  causes: [PieceId],
) -> Bool {
  if id < branch.best.down.size and users > 0 and not branch.best.down[id] {
    are_causes(causes, branch.best.model.pieces[id], chances)
  } else {
    causes.is_empty()
  }
}

// They're some of the piece's needs, and if the chances are right, the rest can be ignored.
spec fn are_causes(causes: [PieceId], piece: Piece, chances: [Chance]) -> Bool {
  (every cause in causes { piece.needs.has(cause) }) and every down: List<Bool> {
    count_down(causes, down) <= count_down(piece.needs, down)
      and if are_chances_right(chances, down) and count_down(piece.needs, down) > piece.spares() {
        count_down(causes, down) > piece.spares()
      }
  }
}
