import ./cuts
import ./samples { Recipe, add, circle, wire }

// Tax is in Shop, but it only ever talks to Ledger, which is in Books.
data Case { sketch: Sketch, cart: BoxId, tax: BoxId, rates: BoxId, ledger: BoxId, books: ServiceId }

fn misplaced_tax() -> Case {
  var sketch = Sketch()
  (cart, tax) = (add(edit sketch, "Cart"), add(edit sketch, "Tax"))
  (rates, ledger) = (add(edit sketch, "rates", kind: :table), add(edit sketch, "Ledger"))
  wire(edit sketch, tax, :call, ledger, 500)
  wire(edit sketch, tax, :write, rates, 20)
  _ = circle(edit sketch, "Shop", [cart, tax, rates])
  books = circle(edit sketch, "Books", [ledger])
  Case { sketch, cart, tax, rates, ledger, books }
}

test "a box is sent to the service that it talks to, and no service is emptied" {
  case = misplaced_tax()
  [only] = suggest(case.sketch) else panic("there should be one move")
  expect only.move.boxes == [case.tax] and only.move.to == case.books
  expect only.score.traffic == 20
}

test "a move takes along what an operation ties to its box" {
  var case = misplaced_tax()
  _ = case.sketch.add_operation("Set rate", [case.tax, case.rates])
  expect suggest(case.sketch).map(it => (it.move.boxes, it.score.traffic))
    == [([case.tax, case.rates], 0)]
}

test "a pin holds its box, and those that are tied to it" {
  var case = misplaced_tax()
  case.sketch.pin(case.rates, true)
  expect suggest(case.sketch).size == 1
  _ = case.sketch.add_operation("Set rate", [case.tax, case.rates])
  expect suggest(case.sketch).is_empty()
}

test "mending a split operation comes before saving traffic" {
  var case = misplaced_tax()
  _ = case.sketch.add_operation("Post", [case.cart, case.ledger])
  expect suggest(case.sketch).map(it => it.move.boxes) == [[case.cart], [case.tax]]
}

test "following the moves does what they say, does no harm, and comes to an end" (recipe: Recipe) {
  var sketch = recipe.build()
  while suggest(sketch).first() is some(best) {
    next = after(sketch, best.move)
    expect best.score == Score.of(next) and best.score.improves_on(Score.of(sketch))
    expect best.move.boxes.all(id => sketch.home(id) == best.from and next.home(id) == best.move.to)
    expect cuts.split_operations(next).all(id => cuts.split_operations(sketch).has(id))
    expect next.services.size == sketch.services.size
    sketch = next
  }
}

test "nothing is sent back to the monolith, even where that would save traffic" {
  var case = misplaced_tax()
  case.sketch.dissolve(case.books)
  expect suggest(case.sketch).map(it => it.move.boxes) == [[case.ledger]]
}
