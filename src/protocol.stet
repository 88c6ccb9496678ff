// The requests that a client can send, and the ways that they're refused.

// The piece that a question is about.
pub data Target { model: Text, service: Text }

pub type Request =
  | upload(model: Text)
  | models
  | show(model: Text)
  | delete(model: Text)
  | check(target: Target, broken: List<Text>)

// A line that doesn't begin with a command.
pub data UnknownCommand {}

pub type Refusal =
  | usage(Text)
  | bad_model(reason: Text)
  | no_such_model
  | no_such_piece(Text)
  | not_a_component(Text)
  | too_many_models
  | interrupted
  | not_saved
  | maybe_saved

pub fn Refusal.reply(self) -> Text {
  match self {
    :usage(form) => "error usage {form}\n"
    :bad_model(reason) => "error bad_model {reason}\n"
    :no_such_model => "error no_such_model\n"
    :no_such_piece(name) => "error no_such_piece {name}\n"
    :not_a_component(name) => "error not_a_component {name}\n"
    :too_many_models => "error too_many_models\n"
    :interrupted => "error interrupted\n"
    :not_saved => "error not_saved\n"
    :maybe_saved => "error maybe_saved\n"
  }
}

pub fn parse(line: Str) -> Request {
  words = line.words().list()
  match words {
    ["upload", model] => :upload(model)
    ["upload", ..] => fail Refusal.usage("upload MODEL")
    ["models"] => :models
    ["models", ..] => fail Refusal.usage("models")
    ["show", model] => :show(model)
    ["show", ..] => fail Refusal.usage("show MODEL")
    ["delete", model] => :delete(model)
    ["delete", ..] => fail Refusal.usage("delete MODEL")
    ["check", model, service, ..] =>
      :check(Target { model, service }, words[3..].map(word => copy word))
    ["check", ..] => fail Refusal.usage("check MODEL SERVICE [COMPONENT...]")
    else => fail UnknownCommand {}
  }
}

// A reply of several lines begins with their number. Each of `lines` ends with a newline.
pub fn listing(lines: Str) -> Text { "ok {lines.count("\n")}\n{lines}" }

expect parse(" show\tshop ") == :show("shop")
expect parse("show") fails Refusal.usage("show MODEL")
expect parse("SHOW shop") fails UnknownCommand {}
