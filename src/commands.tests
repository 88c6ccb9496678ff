import ./sketch { Sketch }

test "every outage of a small model gets the plain account's reply" (seed: u64) {
  plain = Sketch(seed)
  model = Frozen.of(model_text.parse(plain.source()))
  for broken in plain.outages() {
    reply = describe_outage(model, plain.service(), plain.names(broken))
    expect reply == "{plain.reply(plain.parts.size - 1, broken)}\n"
  }
}
