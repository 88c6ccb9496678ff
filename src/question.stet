// What a search is asked: with some components already broken, which further failures would stop a
// service? It's answered by searching a smaller model, of just what's still up and may break.
import ./choice { Tactic }
import ./model { is_within, Model, Piece, PieceId }
import ./outage { Outage }

pub type Question {
  pub readonly service: PieceId,
  pub readonly tactic: Tactic,

  // Each piece has the same id and name here as in the whole model.
  pub readonly remaining: Frozen<Model>,

  // Only claims need these, so a search doesn't hold two models.
  pub readonly outage: ProofOnly<Outage>,  // the whole model, and what's already broken
  pub readonly may_break: ProofOnly<List<Bool>>,
}
  claim @service < @may_break.size
    and @may_break.size == @remaining.pieces.size == @outage.model.pieces.size
  claim every id, piece in @outage.model.pieces { @remaining.pieces[id].name == piece.name }
  claim every combination: List<Bool> {
    @remaining.is_minimal(combination, @service) == @is_answer(combination)
  }

pub fn Question.new(
  outage: Outage,
  service: PieceId,
  may_break: [Bool],
  tactic: Tactic,
) -> Question {
  require service < may_break.size == outage.down.size and not outage.down[service]
  require every id, piece in outage.model.pieces {
    if may_break[id] { piece.is_component }
  }

  claim identical(result.outage, outage) and result.service == service
  claim result.may_break == may_break

  Question {
    service,
    tactic,
    remaining: remaining_model(outage, may_break),
    outage: proof_only(outage),
    may_break: proof_only(may_break),
  }
}

fn remaining_model(outage: Outage, may_break: [Bool]) -> Frozen<Model> {
  proved require may_break.size == outage.down.size

  if not outage.broken.has(true)
      and may_break == outage.model.pieces.map(piece => piece.is_component) {
    return outage.model
  }

  var remaining = Model()
  for id, piece in outage.model.pieces {
    // A piece that's already down is cut off from the rest. Those that needed it require as many of
    // their other needs as before.
    is_up = not outage.down[id]
    remaining.add(Piece {
      name: piece.name,
      is_component: is_up and may_break[id],
      needs: piece.needs.filter(need => is_up and not outage.down[need]),
      required: if is_up { piece.required } else { 0 },
    })
  }

  Frozen.of(remaining)
}

// ## What a question means

pub spec fn Question.is_answer(self, combination: [Bool]) -> Bool {
  is_further_failure(@outage, @may_break, @service, combination)
}

// It holds only components that may break, stops the service along with what's already broken, and
// has no member to spare.
spec fn is_further_failure(
  outage: Outage,
  may_break: [Bool],
  service: PieceId,
  combination: [Bool],
) -> Bool {
  is_within(combination, may_break)
    and outage.model.stops(along_with(outage.broken, combination), service)
    and every id in 0..combination.size {
      if combination[id] {
        not outage.model.stops(
          along_with(outage.broken, combination.with_item_at(id, false)),
          service,
        )
      }
    }
}

spec fn along_with(broken: [Bool], further: [Bool]) -> [Bool] {
  range_list(0, broken.size).map(id => broken.get(id) == true or further.get(id) == true)
}
