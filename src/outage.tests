import ./model_text
import ./sketch { Sketch }

test "every outage of a small model has the effect that the plain account gives it" (seed: u64) {
  plain = Sketch(seed)
  model = Frozen.of(model_text.parse(plain.source()))
  service = model.find(plain.service()) else panic("the service is missing")
  for broken in plain.outages() {
    components = sketch.names(broken).map(name => model.find(name) else panic("{name} is missing"))
    var outage = Outage.of(model, components)
    expect outage.down[service] == plain.is_stopped_by(broken)
    if outage.down[service] {
      repairs = outage.single_repairs([service])
      expect model.names(repairs) == sketch.names(plain.single_repairs(broken))
    }
  }
}
