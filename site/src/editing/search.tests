import ../example

fn box_named(sketch: Sketch, name: Str) -> BoxId {
  sketch.boxes.keys().first_where(id => sketch.box_name(id) == name) else panic("no such box")
}

// The rows in one of the example's boxes, and the wire that was meant if it's refused.
fn wires_found(name: Str, text: Str) -> (List<Text>, Text?) {
  sketch = example.shop()
  found = wires_to_add(sketch, box_named(sketch, name), text)
  refused: Route? = if found.meant is :refused(route, _) { route } else { none }
  expect (found.meant == :first_row) == (refused is none and not found.rows.is_empty())
  (
    found.rows.map(route => words.route_text(sketch, route)),
    refused.map(route => words.route_text(sketch, route)),
  )
}

test "wires that have the words in the order typed come before those that only have them" {
  expect wires_found("Payments", "ema calls")
    == (["Emails calls Payments", "Payments calls Emails"], none)
  expect wires_found("Payments", "calls ema")
    == (["Payments calls Emails", "Emails calls Payments"], none)
  expect wires_found("Emails", "ledger writes") == (["Emails writes ledger"], none)
}

test "a wire that can't be added is what was meant only if it fits better than all that can" {
  expect wires_found("Payments", "Checkout calls Pay")
    == (["Payments calls Checkout"], "Checkout calls Payments")
  expect wires_found("Checkout", "Cart reads carts")
    == (["Checkout reads carts"], "Cart reads carts")
  expect wires_found("Payments", "ledger") == (["Payments reads ledger"], none)
}

test "a name in neither box's case is there already if either box is" {
  sketch = example.shop()
  (module, table) = (box_named(sketch, "Payments"), box_named(sketch, "payments"))
  expect boxes_to_add(sketch, [], "PAYMENTS").meant == :first_row
  expect boxes_to_add(sketch, [module], "PAYMENTS")
    == Found { rows: [table], meant: :refused(module, :there_already) }
  expect boxes_to_add(sketch, [module], "payments").meant == :first_row
}

test "a module's name stands in the way of a table's merge only in its own case" {
  sketch = example.shop()
  orders = box_named(sketch, "orders")
  expect boxes_to_merge_into(sketch, orders, "Cart").meant
    == :refused(box_named(sketch, "Cart"), :out_of_place)
  expect boxes_to_merge_into(sketch, orders, "cart")
    == Found { rows: [box_named(sketch, "carts")], meant: :first_row }
}

test "a name that a box of the other kind has exactly still finds one of this kind in any case" {
  sketch = example.shop()
  expect boxes_to_merge_into(sketch, box_named(sketch, "orders"), "Payments")
    == Found { rows: [box_named(sketch, "payments")], meant: :first_row }
}
