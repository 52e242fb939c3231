// Small sketches for the rules' tests, written by hand or generated.
import random
import ./sketch { BoxId, BoxKind, Name, Rate, Route, Sketch, Spot, WireKind, WirePlan }

pub fn add(edit sketch: Sketch, name: Name, kind: BoxKind = :module) -> BoxId {
  sketch.add_box(name, kind, Spot { x: 200 * sketch.boxes.size, y: 0 })
}

pub fn wire(edit sketch: Sketch, from: BoxId, kind: WireKind, to: BoxId, rate: Rate) {
  sketch.set_wire(Route { from, to, kind }, rate)
}

// Gives a plan to the wire that's written so, as in "Cart calls Tax".
pub fn plan_wire(edit sketch: Sketch, title: Str, plan: WirePlan) {
  route = sketch.wires.map(it => it.route).first_where(it => {
    "{sketch.box_name(it.from)} {it.kind.verb} {sketch.box_name(it.to)}" == title
  })

  sketch.set_plan([route else panic("there's no such wire")], plan)
}

pub fn circle(edit sketch: Sketch, name: Name, members: [BoxId]) -> Int {
  sketch.add_service(name, 0, members) else panic("every box is pinned")
}

// Web is box 1, and calls Mail and Mailer, which are 2 and 3.
pub fn two_mailers(to_mail: Rate = 10, to_mailer: Rate = 5) -> Sketch {
  var sketch = Sketch()
  ids = ["Web", "Mail", "Mailer"].map(name => add(edit sketch, name))
  wire(edit sketch, ids[0], :call, ids[1], to_mail)
  wire(edit sketch, ids[0], :call, ids[2], to_mailer)
  sketch
}

// Identity and Ordering have their middles at (300, 200), which is where Web stands. The boxes are
// 1 to 5, and the services are 6 and 7.
pub fn crossed(are_collapsed: Bool) -> Sketch {
  var sketch = Sketch()
  auth = sketch.add_box("Auth", :module, Spot { x: 0, y: 0 })
  users = sketch.add_box("users", :table, Spot { x: 600, y: 400 })
  cart = sketch.add_box("Cart", :module, Spot { x: 600, y: 0 })
  orders = sketch.add_box("orders", :table, Spot { x: 0, y: 400 })
  web = sketch.add_box("Web", :module, Spot { x: 300, y: 200 })
  wire(edit sketch, web, :call, auth, 40)
  wire(edit sketch, web, :call, cart, 30)
  sketch.collapse(circle(edit sketch, "Identity", [auth, users]), are_collapsed)
  sketch.collapse(circle(edit sketch, "Ordering", [cart, orders]), are_collapsed)
  sketch
}

pub type Pick = Int where 0 <= it < 12
pub type Home = Int where 0 <= it < 5

// With all twenty wires, most services are joined to most others, so some tests take fewer.
pub type WireCount = Int where 0 <= it <= 20

pub data BoxRecipe { is_table: Bool, home: Home, pin: Home }
pub data WireRecipe { from: Pick, to: Pick, is_write: Bool, rate: u8, plan: WirePlan }

// Tests generate these, and not sketches, since few random sketches have wires that join anything.
pub data Recipe {
  boxes: [BoxRecipe; 12],
  wires: [WireRecipe; 20],
  operations: List<[Pick; 3]>,
  collapsed: [Bool; 5],
}

pub fn Recipe.build(self, wires: WireCount = 20) -> Sketch {
  var sketch = Sketch()
  ids = @boxes.map(
    box => add(edit sketch, "Box", kind: if box.is_table { :table } else { :module })
  )
  for home in 1..5 {
    members = ids.filter(id => @boxes[id - 1].home == home)
    service = sketch.add_service("Service {home}", 0, members) else continue
    sketch.collapse(service, @collapsed[home])
  }

  for at, box in @boxes { sketch.pin(ids[at], box.pin == 1) }
  for operation in @operations.first_items(3) {
    _ = sketch.add_operation("Operation", operation.map(at => ids[at]))
  }

  for it in @wires[..wires] {
    access: WireKind = if it.is_write { :write } else { :read }
    kind: WireKind = if @boxes[it.to].is_table { access } else { :call }
    wire(edit sketch, ids[it.from], kind, ids[it.to], it.rate)
    sketch.set_plan([Route { from: ids[it.from], to: ids[it.to], kind }], it.plan)
  }

  sketch
}

// Fourteen boxes in the monolith and up to five services, each with a name of its own. Its choices
// are even, where a recipe's lean toward the first box and the monolith.
pub fn scattered(seed: Int) -> Sketch {
  var sketch = Sketch(), rng = random.new(seed)
  ids = List.filled_by(
    14,
    at => add(edit sketch, "B{at}", kind: if at % 3 == 2 { :table } else { :module }),
  )
  homes = ids.map(_ => rng.below(6))
  for home in 1..6 {
    service =
      sketch.add_service("S{home}", 0, ids.filter(id => homes[id - 1] == home)) else continue
    sketch.collapse(service, rng.below(2) == 0)
  }

  for id in ids { sketch.pin(id, rng.below(6) == 0) }
  for at in 0..rng.below(4) {
    _ = sketch.add_operation("O{at}", List.filled_by(2 + rng.below(2), _ => ids[rng.below(14)]))
  }

  count = 4 + rng.below(20)
  while sketch.wires.size < count {
    wire(
      edit sketch,
      ids[rng.below(14)],
      WireKind.all[rng.below(3)],
      ids[rng.below(14)],
      300 * rng.below(6),
    )
  }

  sketch
}

// A scattered sketch with more wires, of which some are decoupled and some kept direct.
pub fn planned(seed: Int) -> Sketch {
  var sketch = scattered(seed), rng = random.new(seed + 2)
  for _ in 0..30 {
    (from, to) = (1 + rng.below(14), 1 + rng.below(14))
    wire(edit sketch, from, WireKind.all[rng.below(3)], to, 300 * rng.below(6))
  }

  for it in copy sketch.wires {
    if rng.below(3) > 0 { sketch.set_plan([it.route], WirePlan.all[rng.below(3)]) }
  }

  sketch
}

// Services of two modules each, in which each calls the next, and the last calls the first. The
// other calls go anywhere. Box 1 is in the monolith, which is one of the services.
pub fn ring(size: Int, other_calls: Int, seed: Int) -> Sketch {
  var sketch = Sketch(), rng = random.new(seed)
  ids = List.filled_by(2 * size, at => add(edit sketch, "B{at}"))
  for at in 1..size { _ = circle(edit sketch, "S{at}", [ids[at], ids[at + size]]) }
  for at in 0..size {
    wire(edit sketch, ids[at], :call, ids[(at + 1) % size], rng.below(9))
  }

  for _ in 0..other_calls {
    wire(edit sketch, ids[rng.below(ids.size)], :call, ids[rng.below(ids.size)], rng.below(9))
  }

  for it in copy sketch.wires {
    if rng.below(4) == 0 { sketch.set_plan([it.route], :keep_direct) }
  }

  sketch
}

// A scattered sketch with the boxes anywhere in a small space, so that most cards have something in
// the way.
pub fn crowded(seed: Int) -> Sketch {
  var sketch = scattered(seed), rng = random.new(seed + 1)
  reach = 1 + 400 * rng.below(4)
  for id in sketch.boxes.keys() {
    sketch.place(id, Spot { x: rng.below(reach), y: rng.below(reach) })
  }

  sketch
}
