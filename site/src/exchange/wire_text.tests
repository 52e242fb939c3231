import ../example
import ../rules/samples

test "names may have spaces, columns may be tabs, and repeats are added up" {
  expect read("Gift cards\tWRITES\tcard balances\t1,200\r\n\ngift cards writes Card Balances 5\n")
    == [Line { from: "Gift cards", kind: :write, to: "card balances", rate: 1205 }]
  expect read("Calls calls Reads 1") == [Line { from: "Calls", kind: :call, to: "Reads", rate: 1 }]
}

test "a mistake is reported with its line" {
  for line in [
    "A",
    "A calls B",
    "A pings B 5",
    "A calls B often",
    "A calls a 5",
    "A calls B 1000000000",
  ] {
    expect read("A calls B 1\n\n{line}") fails Mistake { line_number: 3, .. }
  }

  expect read("{"x".repeat(121)} calls B 1") fails Mistake { advice: "That name is too long.", .. }
}

test "a module and a table may share a name, and pasting twice adds nothing" {
  var sketch = Sketch()
  lines = read("Cart calls Orders 5\nOrders writes orders 7")
  add_to(edit sketch, lines)
  expect sketch.boxes.values().map(box => box.kind) == [:module, :module, :table]
  expect sketch.wires.map(wire => wire.rate) == [5, 7]

  once = copy sketch
  add_to(edit sketch, lines)
  expect sketch == once
}

test "a spreadsheet's columns say where each name ends" {
  expect read("Meter reads\tcalls\tBilling\t5")
    == [Line { from: "Meter reads", kind: :call, to: "Billing", rate: 5 }]
}

test "without tabs, only the last word is the rate" {
  expect read("Cart calls Tax 1 200")
    == [Line { from: "Cart", kind: :call, to: "Tax 1", rate: 200 }]
}

test "a line that would have to be guessed at is refused" {
  for line in [
    "Meter reads calls Billing 5",
    "A calls B 1; B calls C 2",
    "Cart\tcalls\tTax\t1 200",
    "Cart\tcalls\tTax\t120\t35",
    "Cart\tcalls\tNew module 2\t",
  ] {
    expect read(line) fails Mistake { line_number: 1, .. }
  }
}

test "a line finds a box that has two spaces in its name" {
  var sketch = Sketch()
  _ = samples.add(edit sketch, "Gift  cards")
  add_to(edit sketch, read("Gift  cards calls Tax 5"))
  expect sketch.boxes.size == 2
}

// Words that are easy to mistake for another part of the line.
table Word | text: Str {
  plain    | "Meter"
  other    | "log"
  verb     | "reads"
  capital  | "Calls"
  number   | "2"
}

table Gap | text: Str {
  one     | " "
  two     | "  "
  firm    | "\u{a0}"
}

data Phrase { first: Word, rest: List<Word>, gap: Gap } where rest.size <= 2

fn Phrase.words(self) -> List<Word> { [@first].list() + @rest }
fn Phrase.text(self) -> Text { @words().map(word => "{word.text}").join(@gap.text) }

type Layout = sentence | sentence_and_rate | columns

test "a line sets just the wire that it was written for, or is refused if that's unclear" (
  from: Phrase,
  kind: WireKind,
  to: Phrase,
  rate: Rate,
  layout: Layout,
) {
  if kind == :call and from.words() == to.words() { return }
  var sketch = Sketch()
  route = Route {
    from: samples.add(edit sketch, from.text()),
    to: samples.add(edit sketch, to.text(), kind: kind.target),
    kind,
  }

  written = match layout {
    :sentence => "{from.text()} {kind.verb} {to.text()} {rate}"
    :sentence_and_rate => "{from.text()} {kind.verb} {to.text()}\t{rate}"
    :columns => "{from.text()}\t{kind.verb}\t{to.text()}\t{rate}"
  }

  lines = read(written) catch _ {
    expect layout != :columns and (from.words() + to.words()).any(word => word is :verb | :capital)
    return
  }

  add_to(edit sketch, lines)
  expect sketch.boxes.size == 2 and sketch.wires.map(it => (it.route, it.rate)) == [(route, rate)]
}

test "a line is refused if its rate is blank, and empty cells after a rate change nothing" (
  from: Phrase,
  kind: WireKind,
  to: Phrase,
  rate: Rate,
) {
  names = [from.text(), "{kind.verb}", to.text()].join(each(" ", "\t"))
  blanks = each("\t", "\t\t", "\t \r\n")
  expect read("{each("", "\t")}{names}{blanks}") fails Mistake { line_number: 1, .. }

  plain = read("{names}\t{rate}") catch _ { return }
  expect read("{names}\t{rate}{blanks}") == plain
}

test "a new box isn't put on a collapsed service" {
  var sketch = example.shop()
  for id in sketch.services.keys() { sketch.collapse(id, true) }
  add_to(
    edit sketch,
    read(
      "Coupons calls Cart 500\nCoupons calls Inventory 500\nCoupons reads orders 400\nReviews reads products 20\nReviews calls Search 30"
    ),
  )

  drawn = scene.Scene.of(sketch)
  for frame in scene.frames_of(sketch, drawn.tiles.map(tile => tile.id)) {
    expect not drawn.cards.any(card => card.frame.overlaps(frame))
  }
}
