import ./samples { Recipe, add, circle, wire }

test "a collapsed service hides its own wires, and adds up those that cross" {
  var sketch = Sketch()
  (web, cart, tax) = (add(edit sketch, "Web"), add(edit sketch, "Cart"), add(edit sketch, "Tax"))
  wire(edit sketch, web, :call, cart, 100)
  wire(edit sketch, web, :call, tax, 20)
  wire(edit sketch, cart, :call, tax, 3000)
  wire(edit sketch, tax, :call, web, 4)
  shop = circle(edit sketch, "Shop", [cart, tax])
  expect links(sketch).map(link => link.rate) == [100, 20, 3000, 4]

  sketch.collapse(shop, true)
  expect links(sketch) == [
    Link { from: :box(web), to: :service(shop), rate: 120 },
    Link { from: :service(shop), to: :box(web), rate: 4 },
  ]
}

test "no two arrows have the same ends, and none ends at a hidden box" (recipe: Recipe) {
  sketch = recipe.build()
  arrows = links(sketch)
  expect Set.of(arrows.map(link => (link.from, link.to))).size == arrows.size
  for link in arrows {
    for end in [link.from, link.to] {
      if end is :box(id) { expect not is_collapsed(sketch, sketch.boxes[id].home) }
    }
  }
}
