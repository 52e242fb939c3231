// Small sketches for the rules' tests, written by hand or generated.
import ./sketch { BoxId, BoxKind, Name, Rate, Route, Sketch, Spot, WireKind }

pub fn add(edit sketch: Sketch, name: Name, kind: BoxKind = :module) -> BoxId {
  sketch.add_box(name, kind, Spot { x: 200 * sketch.boxes.size, y: 0 })
}

pub fn wire(edit sketch: Sketch, from: BoxId, kind: WireKind, to: BoxId, rate: Rate) {
  sketch.set_wire(Route { from, to, kind }, rate)
}

pub fn circle(edit sketch: Sketch, name: Name, members: [BoxId]) -> Int {
  sketch.add_service(name, 0, members) else panic("every box is pinned")
}
