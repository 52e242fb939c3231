// Something in a sketch that can be pressed or selected.
import ../rules/links { End }
import ../rules/sketch { BoxId, OperationId, Route, ServiceId, Sketch }

pub type Subject =
  | box(BoxId)
  | service(ServiceId)
  | arrow(from: End, to: End)
  | operation(OperationId)

// The arrow that a wire is drawn as a part of.
pub fn Subject.of(sketch: Sketch, route: Route) -> Subject {
  :arrow(links.end_of(sketch, route.from), links.end_of(sketch, route.to))
}

pub fn Subject.is_in(self, sketch: Sketch) -> Bool {
  match self {
    :box(id) => sketch.boxes.has(id)
    :service(id) => sketch.services.has(id)
    :arrow(from, to) => sketch.wires.any(wire => links.runs_between(sketch, wire, from, to))
    :operation(id) => sketch.operations.has(id)
  }
}

// Removing a service keeps its boxes, and removing an arrow takes every wire that it stands for.
pub fn Subject.remove_from(self, edit sketch: Sketch) {
  // A pinned box is left just as it was, unless it's what is being deleted.
  claim every id, box in old sketch.boxes {
    if box.is_pinned and self != :box(id) { sketch.boxes.get(id) == box }
  }

  match self {
    :box(id) => sketch.remove_box(id)
    :service(id) => sketch.dissolve(id)
    :arrow(from, to) => for wire in links.wires_between(sketch, from, to) {
      sketch.remove_wire(wire.route)
    }
    :operation(id) => sketch.remove_operation(id)
  }
}
