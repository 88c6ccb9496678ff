// Facts about the effect of a combination, for other modules' proofs.
part of model

// Every piece agrees with its needs.
pub spec fn Model.is_settled(self, broken: [Bool], down: [Bool]) -> Bool {
  broken.size == down.size <= @pieces.size and every id in 0..down.size {
    down[id] == (broken[id] or count_down(@pieces[id].needs, down) > @pieces[id].spares())
  }
}

pub proof fn count_down_grows(pieces: [PieceId], fewer: [Bool], more: [Bool]) {
  require every id in pieces {
    if id < fewer.size and fewer[id] { id < more.size and more[id] }
  }

  claim count_down(pieces, fewer) <= count_down(pieces, more)
}

pub proof fn Model.effect_is_settled(self, broken: [Bool]) {
  require broken.size <= @pieces.size
  claim @is_settled(broken, @effect(broken))

  if broken.size > 0 { @effect_is_settled(broken[..broken.size - 1]) }
}

proof fn Model.settled_grows(
  self,
  fewer: [Bool],
  fewer_down: [Bool],
  more: [Bool],
  more_down: [Bool],
  count: Int,
) {
  require @is_settled(fewer, fewer_down), @is_settled(more, more_down), is_within(fewer, more)
  require 0 <= count <= fewer.size
  claim every id in 0..count {
    if fewer_down[id] { more_down[id] }
  }

  if count > 0 {
    @settled_grows(fewer, fewer_down, more, more_down, count - 1)

    // The last piece needs only earlier ones, so it has lost at least as many.
    count_down_grows(@pieces[count - 1].needs, fewer_down, more_down)
  }
}

pub spec fn is_within(fewer: [Bool], more: [Bool]) -> Bool {
  fewer.size == more.size and every id in 0..fewer.size {
    if fewer[id] { more[id] }
  }
}

// With no cycles, there's only one way for every piece to agree with its needs.
pub proof fn Model.settled_is_effect(self, broken: [Bool], down: [Bool]) {
  require @is_settled(broken, down)
  claim down == @effect(broken)

  @effect_is_settled(broken)
  @settled_grows(broken, down, broken, @effect(broken), broken.size)
  @settled_grows(broken, @effect(broken), broken, down, broken.size)
}

// Breaking more never brings a piece back.
pub proof fn Model.effect_grows(self, fewer: [Bool], more: [Bool]) {
  require is_within(fewer, more), more.size == @pieces.size
  claim is_within(@effect(fewer), @effect(more))

  @effect_is_settled(fewer)
  @effect_is_settled(more)  // Both are settled, so they can be compared a piece at a time.
  @settled_grows(fewer, @effect(fewer), more, @effect(more), more.size)
}

pub proof fn Model.nothing_stops_nothing(self, service: Int) {
  claim every combination: List<Bool> {
    if @is_minimal(combination, service) { size_of(combination) > 0 }
  } by {
    if size_of(combination) == 0 { @settled_is_effect(combination, combination) }
  }
}
