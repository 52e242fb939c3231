// Small sketches for the rules' tests, written by hand or generated.
import ./sketch { BoxId, BoxKind, Name, Rate, Route, Sketch, Spot, WireKind }

pub fn add(edit sketch: Sketch, name: Name, kind: BoxKind = :module) -> BoxId {
  sketch.add_box(name, kind, Spot { x: 200 * sketch.boxes.size, y: 0 })
}

pub fn wire(edit sketch: Sketch, from: BoxId, kind: WireKind, to: BoxId, rate: Rate) {
  sketch.set_wire(Route { from, to, kind }, rate)
}

pub fn circle(edit sketch: Sketch, name: Name, members: [BoxId]) -> Int {
  sketch.add_service(name, 0, members) else panic("every box is pinned")
}

pub type Pick = Int where 0 <= it < 12
pub type Home = Int where 0 <= it < 5

// With all twenty wires, most services are joined to most others, so some tests take fewer.
pub type WireCount = Int where 0 <= it <= 20

pub data BoxRecipe { is_table: Bool, home: Home, pin: Home }
pub data WireRecipe { from: Pick, to: Pick, is_write: Bool, rate: u8 }

// Tests generate these, and not sketches, since few random sketches have wires that join anything.
pub data Recipe {
  boxes: [BoxRecipe; 12],
  wires: [WireRecipe; 20],
  operations: List<[Pick; 3]>,
  collapsed: [Bool; 5],
}

pub fn Recipe.build(self, wires: WireCount = 20) -> Sketch {
  var sketch = Sketch()
  ids = @boxes.map(
    box => add(edit sketch, "Box", kind: if box.is_table { :table } else { :module })
  )
  for home in 1..5 {
    members = ids.filter(id => @boxes[id - 1].home == home)
    service = sketch.add_service("Service {home}", 0, members) else continue
    sketch.collapse(service, @collapsed[home])
  }

  for at, box in @boxes { sketch.pin(ids[at], box.pin == 1) }
  for operation in @operations.first_items(3) {
    _ = sketch.add_operation("Operation", operation.map(at => ids[at]))
  }

  for it in @wires[..wires] {
    access: WireKind = if it.is_write { :write } else { :read }
    kind: WireKind = if @boxes[it.to].is_table { access } else { :call }
    wire(edit sketch, ids[it.from], kind, ids[it.to], it.rate)
  }

  sketch
}
