// What a search is asked: with some components already broken, which further failures would stop a
// service? It's answered by searching a smaller model, of just what's still up and may break.
import ./choice { Tactic }
import ./model { is_within, Model, Piece, PieceId, size_of }
import ./outage { Outage }
import ./search { Search }

pub type Question {
  pub readonly outage: Outage,  // what's already broken
  pub readonly service: PieceId,
  pub readonly may_break: List<Bool>,
  tactic: Tactic,
}
  claim @service < @may_break.size == @outage.down.size and not @outage.down[@service]
  claim every id, piece in @outage.model.pieces {
    if @may_break[id] { piece.is_component and not @outage.broken[id] }
  }

// A further failure has to be an allowed component that isn't broken already.
pub fn Question.new(
  take outage: Outage,
  service: PieceId,
  allowed: [Bool],
  tactic: Tactic,
) -> Question {
  require service < allowed.size == outage.down.size and not outage.down[service]
  claim identical(result.outage, old outage) and result.service == service
  claim every id, piece in result.outage.model.pieces {
    result.may_break[id] == (piece.is_component and allowed[id] and not result.outage.broken[id])
  }

  may_break = List.filled_by(
    allowed.size,
    id => outage.model.pieces[id].is_component and allowed[id] and not outage.broken[id],
  )
  Question { outage, service, may_break, tactic }
}

pub fn Question.search(self) -> Search {
  claim result.finished_size == 0 and not result.is_complete
  claim every combination: List<Bool> { result.owes(combination) == @is_answer(combination) }
  claim result.model().pieces.size == @may_break.size

  Search(@remaining_model(), @service, @tactic)
}

// Returns a model whose minimal combinations are just the answers. Each piece keeps its id.
fn Question.remaining_model(self) -> Frozen<Model> {
  claim result.pieces.size == @may_break.size
  claim every combination: List<Bool> {
    result.is_minimal(combination, @service) == @is_answer(combination)
  }

  if not @is_narrowed() { return @outage.model }

  var remaining = Model()
  for id in 0..@may_break.size { remaining.add(@remaining_piece(id)) }

  Frozen.of(remaining)
}

fn Question.is_narrowed(self) -> Bool {
  @may_break != @outage.model.pieces.map(piece => piece.is_component)
}

// A piece that's already down is cut off from the rest. Those that needed it require as many of
// their other needs as before.
fn Question.remaining_piece(self, id: PieceId) -> Piece {
  piece = @outage.model.pieces[id]
  if @outage.down[id] {
    return Piece { name: piece.name, is_component: false, needs: [], required: 0 }
  }

  Piece {
    name: piece.name,
    is_component: @may_break[id],
    needs: piece.needs.filter(need => not @outage.down[need]),
    required: piece.required,
  }
}

// ## What a question means

// It holds only components that may break, stops the service along with what's already broken, and
// has no member to spare.
pub spec fn Question.is_answer(self, combination: [Bool]) -> Bool {
  is_within(combination, @may_break)
    and @is_stopped_by(combination)
    and every id in 0..combination.size {
      if combination[id] { not @is_stopped_by(combination.with_item_at(id, false)) }
    }
}

spec fn Question.is_stopped_by(self, combination: [Bool]) -> Bool {
  @outage.model.stops(@along_with_broken(combination), @service)
}

spec fn Question.along_with_broken(self, combination: [Bool]) -> [Bool] {
  range_list(0, @outage.broken.size)
    .map(id => @outage.broken.get(id) == true or combination.get(id) == true)
}

pub proof fn Question.has_no_empty_answer(self) {
  claim every combination: List<Bool> {
    if @is_answer(combination) { size_of(combination) > 0 }
  }
}
