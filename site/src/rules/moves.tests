import ./cuts
import ./model
import ./samples { Recipe, add, circle, plan_wire, wire }

// Tax is in Shop, but it only ever talks to Ledger, which is in Books.
data Case { sketch: Sketch, cart: BoxId, tax: BoxId, rates: BoxId, ledger: BoxId, books: ServiceId }

fn misplaced_tax() -> Case {
  var sketch = Sketch()
  (cart, tax) = (add(edit sketch, "Cart"), add(edit sketch, "Tax"))
  (rates, ledger) = (add(edit sketch, "rates", kind: :table), add(edit sketch, "Ledger"))
  wire(edit sketch, tax, :call, ledger, 500)
  wire(edit sketch, tax, :write, rates, 20)
  _ = circle(edit sketch, "Shop", [cart, tax, rates])
  books = circle(edit sketch, "Books", [ledger])
  Case { sketch, cart, tax, rates, ledger, books }
}

test "a box is sent to the service that it talks to, and no service is emptied" {
  case = misplaced_tax()
  [only] = suggest(case.sketch) else panic("there should be one move")
  expect only.move.boxes == [case.tax] and only.move.to == case.books
  expect only.score.traffic == 20
}

test "a move takes along what an operation ties to its box" {
  var case = misplaced_tax()
  _ = case.sketch.add_operation("Set rate", [case.tax, case.rates])
  expect suggest(case.sketch).map(it => (it.move.boxes, it.score.traffic))
    == [([case.tax, case.rates], 0)]
}

test "a pin holds its box, and those that are tied to it" {
  var case = misplaced_tax()
  case.sketch.pin(case.rates, true)
  expect suggest(case.sketch).size == 1
  _ = case.sketch.add_operation("Set rate", [case.tax, case.rates])
  expect suggest(case.sketch).is_empty()
}

test "mending a split operation comes before saving traffic" {
  var case = misplaced_tax()
  _ = case.sketch.add_operation("Post", [case.cart, case.ledger])
  expect suggest(case.sketch).map(it => it.move.boxes) == [[case.cart], [case.tax]]
}

test "following the moves does what they say, does no harm, and comes to an end" (recipe: Recipe) {
  var sketch = recipe.build()
  while suggest(sketch).first() is some(best) {
    next = after(sketch, best.move)
    expect best.score == Score.of(next) and best.score.improves_on(Score.of(sketch))
    expect best.move.boxes.all(id => sketch.home(id) == best.from and next.home(id) == best.move.to)
    expect cuts.split_operations(next).all(id => cuts.split_operations(sketch).has(id))
    expect next.services.size == sketch.services.size
    sketch = next
  }
}

test "nothing is sent back to the monolith just to save traffic" {
  var case = misplaced_tax()
  case.sketch.dissolve(case.books)
  expect suggest(case.sketch).map(it => it.move.boxes) == [[case.ledger]]
}

fn offers(sketch: Sketch) -> List<Text> {
  suggest(sketch).map(it => {
    "{it.move.boxes.map(id => sketch.box_name(id)).join(" and ")} to {sketch.service_name(it.move.to)}"
  })
}

test "a table's writers are brought together, though no wire joins their services" {
  var sketch = Sketch()
  ids = ["Cart", "Checkout", "Refunds", "Payments"].map(name => add(edit sketch, name))
  audit = add(edit sketch, "audit", kind: :table)
  _ = circle(edit sketch, "Ordering", ids[..2])
  _ = circle(edit sketch, "Billing", ids[2..])
  sketch.pin(audit, true)
  wire(edit sketch, ids[1], :write, audit, 10)
  wire(edit sketch, ids[2], :write, audit, 10)
  expect offers(sketch) == ["Checkout to Billing", "Refunds to Ordering"]
  expect suggest(sketch).all(it => it.score.shared_tables == 0 and it.score.traffic == 20)
}

test "a table that events write is offered to its one direct writer, even at a cost in traffic" {
  var sketch = Sketch()
  ids = ["Cart", "Pay"].map(name => add(edit sketch, name))
  orders = add(edit sketch, "orders", kind: :table)
  _ = circle(edit sketch, "Ordering", [ids[0], orders])
  _ = circle(edit sketch, "Billing", ids[1..])
  wire(edit sketch, ids[0], :write, orders, 90)
  wire(edit sketch, ids[1], :write, orders, 10)
  expect offers(sketch).is_empty()
  plan_wire(edit sketch, "Cart writes orders", :decoupled)
  expect offers(sketch) == ["orders to Billing"]
}

test "a circle is broken by sending a box to a service that it has nothing to do with" {
  var sketch = Sketch()
  ids = ["Web", "Cart", "Mail", "Search"].map(name => add(edit sketch, name))
  _ = circle(edit sketch, "Shop", ids[1..3])
  _ = circle(edit sketch, "Catalog", ids[3..])
  sketch.pin(ids[0], true)
  wire(edit sketch, ids[0], :call, ids[1], 10)
  wire(edit sketch, ids[2], :call, ids[0], 10)
  expect offers(sketch) == ["Cart to Catalog", "Mail to Catalog"]
  expect suggest(sketch).all(it => it.score.in_circles == 0)
}

test "a service that has only tables can give one up, but not its last" {
  var sketch = Sketch()
  cart = add(edit sketch, "Cart")
  tables = ["carts", "users"].map(name => add(edit sketch, name, kind: :table))
  _ = circle(edit sketch, "Shop", [cart])
  _ = circle(edit sketch, "Data", tables)
  wire(edit sketch, cart, :write, tables[0], 10)
  expect offers(sketch) == ["carts to Shop"]
  sketch.remove_box(tables[1])
  expect offers(sketch).is_empty()
}

test "a box goes back to the monolith to mend an operation, but not for a circle or a table" {
  var sketch = Sketch()
  ids = ["Web", "Cart", "Tax"].map(name => add(edit sketch, name))
  audit = add(edit sketch, "audit", kind: :table)
  _ = circle(edit sketch, "Shop", ids[1..])
  for id in [ids[0], audit] { sketch.pin(id, true) }
  wire(edit sketch, ids[0], :call, ids[1], 10)
  for id in ids[..2] { wire(edit sketch, id, :write, audit, 10) }
  expect Score.of(sketch).rank() == (0, 2, 1, 20) and offers(sketch).is_empty()

  _ = sketch.add_operation("Log", [ids[1], audit])
  expect offers(sketch) == ["Cart to Monolith"]

  // The other limits still hold: a pin, and a service's last module.
  var pinned = copy sketch
  pinned.pin(ids[1], true)
  sketch.remove_box(ids[2])
  expect offers(pinned).is_empty() and offers(sketch).is_empty()
}

test "a move to the monolith is ranked like any other, and a service wins a tie with it" {
  var sketch = Sketch()
  ids = ["Web", "Cart", "Tax", "Ledger"].map(name => add(edit sketch, name))
  _ = circle(edit sketch, "Shop", ids[1..3])
  _ = circle(edit sketch, "Books", ids[3..])
  sketch.pin(ids[0], true)
  for other in [ids[0], ids[3]] {
    _ = sketch.add_operation("Post", [ids[1], other])
    wire(edit sketch, ids[1], :call, other, 10)
  }

  expect offers(sketch) == ["Cart to Books"]
  wire(edit sketch, ids[1], :call, ids[0], 11)
  expect offers(sketch) == ["Cart to Monolith"]
}

fn expect_the_best_moves(sketch: Sketch) {
  (helpful, offered) = (
    model.helpful_moves(sketch),
    suggest(sketch).map(it => model.Outcome {
      boxes: it.move.boxes.sorted(),
      to: it.move.to,
      figures: it.score.rank(),
    }),
  )
  expect offered.all(it => helpful.has(it))
  for move in helpful {
    expect offered.filter(it => it.boxes == move.boxes) is [only] and only.figures <= move.figures
  }

  expect offered.map(it => it.figures) == offered.map(it => it.figures).sorted()
}

test "each box that has a helpful move is offered its best, and the best comes first" (
  recipe: Recipe,
  wires: samples.WireCount,
  seed: u16,
) {
  expect_the_best_moves(recipe.build(wires: wires))
  expect_the_best_moves(samples.scattered(seed))
  expect_the_best_moves(samples.planned(seed))
}
