// Carries out the requests. Each function returns its reply, or fails with a Refusal.
import cores
import ./catalog
import ./model_text
import ./protocol { Refusal }

pub fn upload(name: Str, source: Str) -> Text {
  if not model_text.is_name(name) { fail Refusal.bad_model(model_text.name_rule) }
  piece_count = cores.compute(() => model_text.parse(source).pieces.size) catch e {
    fail Refusal.bad_model("{e}")
  }

  reply = "saved {piece_count else fail Refusal.interrupted}\n"
  catalog.save(name, source)
  reply
}

pub fn models() -> Text {
  protocol.listing(catalog.names().map(name => "{name}\n").join(""))
}

pub fn show(name: Str) -> Text { protocol.listing(catalog.source_of(name)) }

pub fn delete(name: Str) -> Text {
  catalog.delete(name)
  "deleted\n"
}
