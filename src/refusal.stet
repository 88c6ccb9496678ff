// The ways that a request can be refused, and the reply for each.

pub type Refusal =
  | usage(Text)
  | bad_model(reason: Text)
  | no_such_model
  | no_such_search
  | no_such_piece(Text)
  | not_a_component(Text)
  | already_down
  | too_many_models
  | too_many_searches
  | interrupted
  | not_saved
  | maybe_saved

pub fn Refusal.reply(self) -> Text {
  match self {
    :usage(form) => "error usage {form}\n"
    :bad_model(reason) => "error bad_model {reason}\n"
    :no_such_model => "error no_such_model\n"
    :no_such_search => "error no_such_search\n"
    :no_such_piece(name) => "error no_such_piece {name}\n"
    :not_a_component(name) => "error not_a_component {name}\n"
    :already_down => "error already_down\n"
    :too_many_models => "error too_many_models\n"
    :too_many_searches => "error too_many_searches\n"
    :interrupted => "error interrupted\n"
    :not_saved => "error not_saved\n"
    :maybe_saved => "error maybe_saved\n"
  }
}
