import json
import ./samples { add, circle, plan_wire, wire }

test "a wire has to suit its ends, and wiring again changes the rate" {
  var sketch = Sketch()
  (cart, tax, carts) =
    (add(edit sketch, "Cart"), add(edit sketch, "Tax"), add(edit sketch, "carts", kind: :table))
  wire(edit sketch, cart, :call, cart, 1)
  wire(edit sketch, cart, :call, carts, 1)
  wire(edit sketch, cart, :write, tax, 1)
  wire(edit sketch, carts, :call, cart, 1)
  expect sketch.wires.is_empty()

  wire(edit sketch, cart, :write, carts, 5)
  wire(edit sketch, cart, :read, carts, 6)
  wire(edit sketch, cart, :write, carts, 7)
  expect sketch.wires.map(it => it.rate) == [7, 6]
}

test "removing a box takes its wires, its place in operations and its emptied service" {
  var sketch = Sketch()
  (cart, tax) = (add(edit sketch, "Cart"), add(edit sketch, "Tax"))
  wire(edit sketch, cart, :call, tax, 5)
  pay = sketch.add_operation("Pay", [cart, tax])
  _ = circle(edit sketch, "Taxes", [tax])
  sketch.remove_box(tax)
  expect sketch.wires.is_empty() and sketch.services.is_empty()
  expect sketch.operations[pay].members.keys() == [cart]
}

test "circling leaves a pinned box where it is" {
  var sketch = Sketch()
  (cart, tax) = (add(edit sketch, "Cart"), add(edit sketch, "Tax"))
  sketch.pin(tax, true)
  expect sketch.add_service("Taxes", 0, [tax]) is none
  shop = circle(edit sketch, "Shop", [cart, tax])
  expect sketch.members(shop) == [cart] and sketch.members(monolith) == [tax]

  sketch.dissolve(shop)
  expect sketch.members(monolith) == [cart, tax] and sketch.services.is_empty()
}

test "a sketch reads back from JSON, unless a wire has lost its end" {
  var sketch = Sketch()
  (cart, tax) = (add(edit sketch, "Cart"), add(edit sketch, "Tax"))
  wire(edit sketch, cart, :call, tax, 5)
  text = json.encode(sketch)
  expect json.try_decode<Sketch>(text) == sketch
  expect json.try_decode<Sketch>(text.replace(`"to":2`, `"to":9`)) is none
}

// Cart is box 1, and calls Tax, Mail and Audit, which are 2 to 4.
fn with_three_plans() -> Sketch {
  var sketch = Sketch()
  ids = ["Cart", "Tax", "Mail", "Audit"].map(name => add(edit sketch, name))
  for to in ids[1..] { wire(edit sketch, ids[0], :call, to, 5) }
  plan_wire(edit sketch, "Cart calls Tax", :keep_direct)
  plan_wire(edit sketch, "Cart calls Mail", :decoupled)
  sketch
}

fn plans(sketch: Sketch) -> List<WirePlan> { sketch.wires.map(it => it.plan) }

test "a new wire is direct, and a plan outlasts a new rate, a boundary and a save" {
  var sketch = with_three_plans()
  for to in 2..=4 { wire(edit sketch, 1, :call, to, 9) }
  sketch.dissolve(circle(edit sketch, "Shop", [1, 3]))
  expect plans(sketch) == [:keep_direct, :decoupled, :direct]
  expect json.try_decode<Sketch>(json.encode(sketch)) == sketch
}

test "tying both ends of a decoupled wire makes it direct, and it can't be decoupled again" {
  var sketch = with_three_plans()
  (pay, _) = (sketch.add_operation("Pay", [1, 4]), sketch.add_operation("Notify", [2, 3]))
  sketch.set_operation_members(99, [1, 3])
  expect plans(sketch) == [:keep_direct, :decoupled, :direct]

  if each(true, false) {
    _ = sketch.add_operation("Order", [1, 2, 3])
  } else {
    sketch.set_operation_members(pay, [1, 2, 3, 4])
  }

  sketch.set_plan(sketch.wires.map(it => it.route), :decoupled)
  expect plans(sketch) == [:keep_direct, :direct, :direct]
}

test "a saved sketch is refused if an operation has both ends of a decoupled wire" {
  var sketch = with_three_plans()
  _ = sketch.add_operation("Pay", [1, 2])
  text = json.encode(sketch)
  expect json.try_decode<Sketch>(text) == sketch
  expect json.try_decode<Sketch>(text.replace("keep_direct", each("decoupled", "later"))) is none
}
