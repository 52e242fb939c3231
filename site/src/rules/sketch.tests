import json
import ./samples { add, circle, wire }

test "a wire has to suit its ends, and wiring again changes the rate" {
  var sketch = Sketch()
  (cart, tax, carts) =
    (add(edit sketch, "Cart"), add(edit sketch, "Tax"), add(edit sketch, "carts", kind: :table))
  wire(edit sketch, cart, :call, cart, 1)
  wire(edit sketch, cart, :call, carts, 1)
  wire(edit sketch, cart, :write, tax, 1)
  wire(edit sketch, carts, :call, cart, 1)
  expect sketch.wires.is_empty()

  wire(edit sketch, cart, :write, carts, 5)
  wire(edit sketch, cart, :read, carts, 6)
  wire(edit sketch, cart, :write, carts, 7)
  expect sketch.wires.map(it => it.rate) == [7, 6]
}

test "removing a box takes its wires, its place in operations and its emptied service" {
  var sketch = Sketch()
  (cart, tax) = (add(edit sketch, "Cart"), add(edit sketch, "Tax"))
  wire(edit sketch, cart, :call, tax, 5)
  pay = sketch.add_operation("Pay", [cart, tax])
  _ = circle(edit sketch, "Taxes", [tax])
  sketch.remove_box(tax)
  expect sketch.wires.is_empty() and sketch.services.is_empty()
  expect sketch.operations[pay].members.keys() == [cart]
}

test "circling leaves a pinned box where it is" {
  var sketch = Sketch()
  (cart, tax) = (add(edit sketch, "Cart"), add(edit sketch, "Tax"))
  sketch.pin(tax, true)
  expect sketch.add_service("Taxes", 0, [tax]) is none
  shop = circle(edit sketch, "Shop", [cart, tax])
  expect sketch.members(shop) == [cart] and sketch.members(monolith) == [tax]

  sketch.dissolve(shop)
  expect sketch.members(monolith) == [cart, tax] and sketch.services.is_empty()
}

test "a sketch reads back from JSON, unless a wire has lost its end" {
  var sketch = Sketch()
  (cart, tax) = (add(edit sketch, "Cart"), add(edit sketch, "Tax"))
  wire(edit sketch, cart, :call, tax, 5)
  text = json.encode(sketch)
  expect json.try_decode<Sketch>(text) == sketch
  expect json.try_decode<Sketch>(text.replace(`"to":2`, `"to":9`)) is none
}
