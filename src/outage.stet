// An outage is a set of broken components, along with the pieces that are down as a result.
// Breaking or repairing a component visits only the pieces that it affects.
import ./model { Model, PieceId }

pub type Outage {
  pub readonly model: Frozen<Model>,
  pub readonly broken: List<Bool>,
  pub readonly down: List<Bool>,

  // How many more of its needs each piece could lose. It's negative if too many are down already.
  pub readonly slack: List<Int>,
}

// Returns an outage in which nothing is broken.
pub fn Outage.new(model: Frozen<Model>) -> Outage {
  Outage {
    model,
    broken: List.filled(model.pieces.size, false),
    down: List.filled(model.pieces.size, false),
    slack: model.pieces.map(piece => piece.spares()),
  }
}

pub fn Outage.of(model: Frozen<Model>, components: [PieceId]) -> Outage {
  var outage = Outage(model)
  for component in components { outage.set_broken(component, true) }
  outage
}

pub fn Outage.set_broken(edit self, component: PieceId, is_broken: Bool) {
  @broken[component] = is_broken
  var stale: List<PieceId> = [component]
  while stale.pop() is some(id) {
    is_down = @broken[id] or @slack[id] < 0
    if is_down == @down[id] { continue }

    @down[id] = is_down
    for dependent in @model.dependents[id] {
      @slack[dependent] += if is_down { -1 } else { 1 }
      stale.push(dependent)
    }
  }
}

// Returns the broken components, in the model's order.
pub fn Outage.members(self) -> List<PieceId> {
  var members = List<PieceId>()
  for id, is_broken in @broken {
    if is_broken { members.push(id) }
  }

  members
}

// Returns the broken components whose repair alone would bring back at least one of `pieces`, which
// are all down. The outage ends up as it was.
pub fn Outage.single_repairs(edit self, pieces: [PieceId]) -> List<PieceId> {
  var repairs = List<PieceId>()
  for member in @members() {
    @set_broken(member, false)
    if pieces.any(id => not @down[id]) { repairs.push(member) }
    @set_broken(member, true)
  }

  repairs
}
