test "names may have spaces, columns may be tabs, and repeats are added up" {
  expect read("Gift cards\tWRITES\tcard balances\t1,200\r\n\ngift cards writes Card Balances 5\n")
    == [Line { from: "Gift cards", kind: :write, to: "card balances", rate: 1205 }]
  expect read("Calls calls Reads 1") == [Line { from: "Calls", kind: :call, to: "Reads", rate: 1 }]
}

test "a mistake is reported with its line" {
  for line in [
    "A",
    "A calls B",
    "A pings B 5",
    "A calls B often",
    "A calls a 5",
    "A calls B 1000000000",
  ] {
    expect read("A calls B 1\n\n{line}") fails Mistake { line_number: 3, .. }
  }

  expect read("{"x".repeat(121)} calls B 1") fails Mistake { advice: "That name is too long.", .. }
}

test "a module and a table may share a name, and pasting twice adds nothing" {
  var sketch = Sketch()
  lines = read("Cart calls Orders 5\nOrders writes orders 7")
  add_to(edit sketch, lines)
  expect sketch.boxes.values().map(box => box.kind) == [:module, :module, :table]
  expect sketch.wires.map(wire => wire.rate) == [5, 7]

  once = copy sketch
  add_to(edit sketch, lines)
  expect sketch == once
}
