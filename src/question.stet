// What a search is asked: with some components already broken, which further failures would stop a
// service? It's answered by searching a smaller model, of just what's still up and may break.
part proofs/question

import ./model { count_down, is_within, Model, Piece, PieceId, size_of }
import ./outage { Outage }

pub type Question {
  pub readonly service: PieceId,

  // Each piece has the same id and name here as in the whole model.
  pub readonly remaining: Frozen<Model>,

  // Only claims need these, so a search doesn't hold two models.
  pub readonly outage: ProofOnly<Outage>,  // the whole model, and what's already broken
  pub readonly may_break: ProofOnly<List<Bool>>,
}
  claim @service < @may_break.size
    and @may_break.size == @remaining.pieces.size == @outage.model.pieces.size
  claim not @outage.down[@service]
  claim every id, piece in @outage.model.pieces { @remaining.pieces[id].name == piece.name }
  claim every combination: List<Bool> {
    @remaining.is_minimal(combination, @service) == @is_answer(combination)
  }

pub fn Question.new(outage: Outage, service: PieceId, may_break: [Bool]) -> Question {
  require service < may_break.size == outage.down.size and not outage.down[service]
  require every id, piece in outage.model.pieces {
    if may_break[id] { piece.is_component }
  }

  claim identical(result.outage, outage) and result.service == service
  claim result.may_break == may_break

  remaining = remaining_model(outage, may_break)
  prove every combination: List<Bool> {
    remaining.is_minimal(combination, service)
      == is_further_failure(outage, may_break, service, combination)
  } by {
    minimal_is_answer(remaining, outage, may_break, service, combination)
  }

  Question { service, remaining, outage: proof_only(outage), may_break: proof_only(may_break) }
}

fn remaining_model(outage: Outage, may_break: [Bool]) -> Frozen<Model> {
  proved require may_break.size == outage.down.size
  claim never panics
  claim terminates
  claim is_remaining(result, outage, may_break)

  if not outage.broken.has(true)
      and may_break == outage.model.pieces.map(piece => piece.is_component) {
    proof whole_remains(outage, may_break)
    return outage.model
  }

  proof outage.model.effect_is_settled(outage.broken)
  var remaining = Model()
  for id, piece in outage.model.pieces {
    invariant remaining.pieces.size == id
    invariant every at, each in remaining.pieces { is_remaining_piece(each, outage, may_break, at) }

    // A piece that's already down is cut off from the rest. Those that needed it require as many of
    // their other needs as before.
    if outage.down[id] {
      remaining.add(Piece { name: piece.name, is_component: false, needs: [], required: 0 })
    } else {
      needs = piece.needs.filter(need => not outage.down[need])
      prove needs == still_up(piece.needs, outage.down)
      remaining.add(Piece { ..piece, is_component: may_break[id], needs })
    }
  }

  Frozen.of(remaining)
}

// ## What a question means

pub spec fn Question.is_answer(self, combination: [Bool]) -> Bool {
  is_further_failure(@outage, @may_break, @service, combination)
}

// It holds only components that may break, stops the service along with what's already broken, and
// has no member to spare.
spec fn is_further_failure(
  outage: Outage,
  may_break: [Bool],
  service: PieceId,
  combination: [Bool],
) -> Bool {
  is_within(combination, may_break)
    and outage.model.stops(along_with(outage.broken, combination), service)
    and every id in 0..combination.size {
      if combination[id] {
        not outage.model.stops(
          along_with(outage.broken, combination.with_item_at(id, false)),
          service,
        )
      }
    }
}

spec fn along_with(broken: [Bool], further: [Bool]) -> [Bool] {
  range_list(0, broken.size).map(id => broken.get(id) == true or further.get(id) == true)
}
