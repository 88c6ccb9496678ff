// Why passing each change on to a piece's dependents gives what the model means.
part of outage

spec fn is_slack_right(model: Model, down: [Bool], slack: [Int]) -> Bool {
  down.size == slack.size == model.pieces.size and every id, piece in model.pieces {
    slack[id] == piece.needs.size - piece.required - count_down(piece.needs, down)
  }
}

// Each of these dependents has lost a need, or got one back.
spec fn is_passed_on(dependents: [PieceId], is_lost: Bool, before: [Int], after: [Int]) -> Bool {
  after.size == before.size and every id in 0..before.size {
    after[id]
      == if is_lost {
        before[id] - dependents.count_of(id)
      } else {
        before[id] + dependents.count_of(id)
      }
  }
}

proof fn passing_on_keeps_slack(
  model: Model,
  id: PieceId,
  down: [Bool],
  before: [Int],
  after: [Int],
) {
  require is_slack_right(model, down, before), id < down.size
  require is_passed_on(model.dependents[id], not down[id], before, after)
  claim is_slack_right(model, down.with_item_at(id, not down[id]), after)
}
