// Carries out the requests. Each function returns its reply, or fails with a Refusal.
import cores
import shared_state
import ./answer
import ./catalog
import ./effort { Effort }
import ./listing { listing }
import ./model { Model, PieceId }
import ./model_text
import ./outage { Outage }
import ./question { Question }
import ./refusal { Refusal }
import ./request { Narrowing, SearchId, SearchLimits, Target }
import ./selection { are_known, select, selected }
import ./session { Session }

pub fn upload(name: Str, source: Str) -> Text {
  if not model_text.is_name(name) { fail Refusal.bad_model(model_text.name_rule) }
  piece_count = cores.compute(() => model_text.parse(source).pieces.size) catch e {
    fail Refusal.bad_model("{e}")
  }

  reply = "saved {piece_count else fail Refusal.interrupted}\n"
  catalog.save(name, source)
  reply
}

pub fn models() -> Text { listing(catalog.names().map(name => "{name}\n").join("")) }

pub fn show(name: Str) -> Text { listing(catalog.source_of(name)) }

pub fn delete(name: Str) -> Text {
  catalog.delete(name)
  "deleted\n"
}

pub fn check(target: Target, broken: [Text]) -> Text {
  model = load(target.model)
  cores.compute(() => describe_outage(model, target.service, broken)) else fail Refusal.interrupted
}

fn describe_outage(model: Frozen<Model>, service_name: Str, broken: [Text]) -> Text {
  spec combination = selected(model, broken)
  claim never panics
  claim terminates

  // It answers unless the service is unknown, or an item stands for no component.
  claim succeeds == (model.find(service_name) is not none and are_known(model, broken))

  // The reply is what the model says of that outage, with just the repairs that would end it.
  claim if succeeds and model.find(service_name) is some(service) {
    if model.stops(combination, service) {
      any repairs: List<PieceId> {
        model.lists_repairs(repairs, combination, service)
          and result == answer.down_line(model.names(repairs))
      }
    } else {
      result == "up\n"
    }
  }

  service = find_piece(model, service_name)
  var outage = Outage.of(model, select(model, broken))
  if not outage.down[service] { return "up\n" }

  var effort = Effort()
  repairs = outage.single_repairs([service], edit effort)
  answer.down_line(model.names(repairs))
}

// The search keeps the model as it is now, even if that's later replaced or deleted.
pub fn search(target: Target, limits: SearchLimits, narrowing: Narrowing) -> Text {
  model = load(target.model)
  question = cores.compute(() => Frozen.of(pose_question(model, target.service, narrowing)))
    else fail Refusal.interrupted
  id = shared_state.change(Session, (state, tx) => state.start(edit tx, question, limits))
  "started {id}\n"
}

pub fn pose_question(model: Frozen<Model>, service_name: Str, narrowing: Narrowing) -> Question {
  spec broken = selected(model, narrowing.broken)
  claim never panics
  claim terminates

  // Every item is checked, even one that another list overrides.
  claim succeeds
    == (model.find(service_name) is some(service)
      and are_known(model, narrowing.broken)
      and are_known(model, narrowing.only)
      and are_known(model, narrowing.except)
      and not model.stops(broken, service))

  claim if succeeds {
    identical(result.outage.model, model)
      and model.find(service_name) == result.service
      and result.outage.broken == broken
  }

  // `broken` wins over both the other lists, and `except` wins over `only`.
  claim if succeeds {
    every id, piece in model.pieces {
      result.may_break[id]
        == (piece.is_component
          and not broken[id]
          and not selected(model, narrowing.except)[id]
          and (narrowing.only.is_empty() or selected(model, narrowing.only)[id]))
    }
  }

  // Without options, the answers are the model's minimal combinations.
  claim if succeeds and narrowing == Narrowing {} {
    every combination: List<Bool> {
      result.is_answer(combination) == model.is_minimal(combination, result.service)
    }
  } by {
    result.is_whole_if_not_narrowed()
  }

  service = find_piece(model, service_name)
  outage = Outage.of(model, select(model, narrowing.broken))
  only = select(model, narrowing.only)
  except = select(model, narrowing.except)
  if outage.down[service] { fail Refusal.already_down }

  var may_break = List<Bool>()
  for id, piece in model.pieces {
    is_listed = narrowing.only.is_empty() or only[id]
    may_break.push(piece.is_component and is_listed and not except[id] and not outage.broken[id])
  }

  Question(outage, service, may_break)
}

pub fn cancel(id: SearchId) -> Text {
  was_running = shared_state.change(Session, (state, tx) => state.end(edit tx, id, :canceled))
  if not was_running { fail Refusal.no_such_search }
  "canceling {id}\n"
}

fn load(name: Str) -> Frozen<Model> {
  source = catalog.source_of(name)
  model = cores.compute(() => Frozen.of(model_text.parse(source))) catch e {
    fail Refusal.bad_model("{e}")  // An earlier version may have saved what's now refused.
  }

  model else fail Refusal.interrupted
}

fn find_piece(model: Model, name: Str) -> PieceId {
  model.find(name) else fail Refusal.no_such_piece(name)
}
