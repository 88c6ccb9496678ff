// What follows from a question's meaning, and why searching what remains of the model answers it.
part of question

// ## What the answers tell a user

// Without any lists, the answers are the minimal combinations of the whole model.
pub proof fn Question.is_whole_if_not_narrowed(self) {
  claim every combination: List<Bool> {
    if is_whole(@outage, @may_break) {
      @is_answer(combination) == @outage.model.is_minimal(combination, @service)
    }
  } by {
    whole_remains(@outage, @may_break)
    minimal_is_answer(@outage.model, @outage, @may_break, @service, combination)
  }
}

spec fn is_whole(outage: Outage, may_break: [Bool]) -> Bool {
  not outage.broken.has(true) and may_break == outage.model.pieces.map(piece => piece.is_component)
}

// The answers hide no danger: any failures that are allowed, and would stop the service, include
// one. So a question with no answers is about failures that the service survives, even all at once.
//
// No other proof calls this, because it's a result in itself, so keep it. A transcript only shows
// that a complete search has sent every answer. This is the other half of README.md's promise that
// there's then no other way to stop the service.
pub proof fn Question.has_answer_within(self, failures: [Bool]) {
  require is_within(failures, @may_break)
  require @outage.model.stops(along_with(@outage.broken, failures), @service)
  claim any answer: List<Bool> { @is_answer(answer) and is_within(answer, failures) }
  decreases size_of(failures)

  spare = range_list(0, failures.size).first_where(id => {
    failures.get(id) == true
      and @outage.model.stops(
        along_with(@outage.broken, failures.with_item_at(id, false)),
        @service,
      )
  })

  if spare is some(id) { @has_answer_within(failures.with_item_at(id, false)) }
}

// ## Why the minimal combinations of what remains are just the answers

// The pieces that are down are cut off, and those that are up have lost their needs that are down.
spec fn is_remaining_piece(piece: Piece, outage: Outage, may_break: [Bool], id: Int) -> Bool {
  if not (0 <= id < min(may_break.size, outage.down.size)) { return false }
  whole = outage.model.pieces[id]
  piece.name == whole.name
    and if outage.down[id] {
      not piece.is_component and piece.needs.is_empty() and piece.required == 0
    } else {
      piece.is_component == may_break[id]
        and piece.needs == still_up(whole.needs, outage.down)
        and piece.required == whole.required
    }
}

spec fn is_remaining(remaining: Model, outage: Outage, may_break: [Bool]) -> Bool {
  remaining.pieces.size == may_break.size == outage.down.size
    and every id, piece in remaining.pieces { is_remaining_piece(piece, outage, may_break, id) }
}

spec fn still_up(needs: [PieceId], down: [Bool]) -> [PieceId] {
  claim if every need in needs { need < down.size } {
    result.size == needs.size - count_down(needs, down)
  }

  needs.filter(need => need < down.size and not down[need])
}

// Each need that's down either was down before, or is newly so.
proof fn losses_add_up(needs: [PieceId], before: [Bool], after: [Bool], newly: [Bool]) {
  require is_within(before, after), newly.size == after.size
  require every id in 0..newly.size { newly[id] == (after[id] and not before[id]) }
  require every need in needs { need < before.size }
  claim count_down(needs, after)
    == count_down(needs, before) + count_down(still_up(needs, before), newly)

  last = needs.last() else return
  losses_add_up(needs[..needs.size - 1], before, after, newly)
  prove needs == needs[..needs.size - 1] + [last]
}

// Further failures take down the same pieces in both models, of those that are still up.
proof fn effects_agree(remaining: Model, outage: Outage, may_break: [Bool], further: [Bool]) {
  require is_remaining(remaining, outage, may_break), further.size == may_break.size
  require every id in 0..further.size {
    if further[id] { not outage.down[id] }
  }

  spec broken = along_with(outage.broken, further)
  claim every id in 0..further.size {
    remaining.stops(further, id) == (outage.model.stops(broken, id) and not outage.down[id])
  }

  after = outage.model.effect(broken)
  newly =
    range_list(0, after.size).map(id => after.get(id) == true and outage.down.get(id) == false)
  outage.model.effect_grows(outage.broken, broken)
  outage.model.effect_is_settled(broken)
  outage.model.effect_is_settled(outage.broken)
  prove every id, piece in remaining.pieces {
    newly[id] == (further[id] or count_down(piece.needs, newly) > piece.spares())
  } by {
    losses_add_up(outage.model.pieces[id].needs, outage.down, after, newly)
  }

  remaining.settled_is_effect(further, newly)
}

// Breaking a piece that's already down changes nothing, so it's a member to spare.
proof fn down_is_spare(outage: Outage, further: [Bool], member: Int) {
  require further.size == outage.down.size, 0 <= member < further.size, outage.down[member]

  spec broken = along_with(outage.broken, further)
  spec repaired = along_with(outage.broken, further.with_item_at(member, false))
  claim outage.model.effect(repaired) == outage.model.effect(broken)

  after = outage.model.effect(repaired)
  outage.model.effect_grows(outage.broken, repaired)
  outage.model.effect_is_settled(repaired)
  outage.model.settled_is_effect(broken, after)
}

proof fn minimal_is_answer(
  remaining: Model,
  outage: Outage,
  may_break: [Bool],
  service: PieceId,
  further: [Bool],
) {
  require is_remaining(remaining, outage, may_break)
  require service < may_break.size, not outage.down[service]
  claim remaining.is_minimal(further, service)
    == is_further_failure(outage, may_break, service, further)

  if further.size != may_break.size { return }
  if any id in 0..further.size { further[id] and outage.down[id] } {
    prove every id in 0..further.size {
      if further[id] and outage.down[id] {
        not is_further_failure(outage, may_break, service, further)
      }
    } by {
      down_is_spare(outage, further, id)
    }

    return
  }

  effects_agree(remaining, outage, may_break, further)
  prove remaining.is_combination(further) == is_within(further, may_break)
  prove every id in 0..further.size {
    remaining.stops(further.with_item_at(id, false), service)
      == outage.model.stops(along_with(outage.broken, further.with_item_at(id, false)), service)
  } by {
    effects_agree(remaining, outage, may_break, further.with_item_at(id, false))
  }
}

proof fn whole_remains(outage: Outage, may_break: [Bool]) {
  require is_whole(outage, may_break)
  claim is_remaining(outage.model, outage, may_break)

  outage.model.settled_is_effect(outage.broken, outage.broken)
}
