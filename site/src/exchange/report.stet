// The plan as Markdown, to put in a design document or a ticket.
import unicode
import ../rules/cuts
import ../rules/opening { Opening }
import ../rules/order
import ../rules/score { Score }
import ../rules/sketch { Sketch, monolith }
import ../sentences/order_text
import ../words

const wordy = ascii_set_where(c => c is 'a'..='z' | 'A'..='Z' | '0'..='9')

pub fn markdown(sketch: Sketch) -> Text {
  sections = [
    section("Services", services(sketch)),
    section("Order of extraction", steps(sketch)),
    section("Split operations", split_operations(sketch)),
    section("Tables with several writers", shared_tables(sketch)),
    section("Wires over the network", crossing_wires(sketch)),
  ]
  "# Extraction plan\n\n{sections.join("\n")}"
}

fn section(title: Str, lines: [Text]) -> Text {
  "## {title}\n\n{if lines.is_empty() { "None." } else { lines.join("\n") }}\n"
}

// Writes text so that Markdown shows it as it is, even at the start of a list's item.
fn escaped(text: Str) -> Text {
  line = unicode.words(text).join(" ")
  var written = List<u8>()
  for at, byte in line.bytes {
    if is_mark(line, at) { written.push('\\') }
    written.push(byte)
  }

  written.utf8() else panic("only ASCII is escaped")
}

fn is_mark(line: [u8], at: Size) -> Bool {
  match line[at] {
    '\\' | '`' | '*' | '[' | ']' | '<' | '>' | '&' | '~' | '#' | '$' => true
    '-' | '+' => at == 0
    '.' | ')' => line[..at].all(byte => byte.is_digit())

    // One inside a word marks nothing, so order_items stays easy to read.
    '_' => not (0 < at < line.size - 1 and wordy.has(line[at - 1]) and wordy.has(line[at + 1]))
    else => false
  }
}

fn bullet(text: Str) -> Text { "- {escaped(text)}" }

fn titled(title: Str, text: Str) -> Text { "**{escaped(title)}**: {escaped(text)}" }

fn services(sketch: Sketch) -> List<Text> {
  ids = (sketch.services.keys() + [monolith]).filter(id => not sketch.members(id).is_empty())
  ids.map(id => "- {titled(sketch.service_name(id), words.box_names(sketch, sketch.members(id)))}")
}

fn steps(sketch: Sketch) -> List<Text> {
  var lines = List<Text>()
  for at, step in order.extraction_order(sketch) {
    (number, names) = ("{at + 1}. ", step.services.map(id => sketch.service_name(id)).join(" + "))
    lines.push("{number}{titled(names, order_text.step_text(sketch, step))}")

    var details =
      sublist(order_text.work_heading, step.work().map(it => words.wire_text(sketch, it)))
    if step.services.size > 1 {
      details += remedies(sketch, Opening.of(sketch, step.services[0]))
    }

    lines += details.map(line => " ".repeat(number.size) + line)
  }

  lines
}

fn remedies(sketch: Sketch, opening: Opening) -> List<Text> {
  var lines = sublist(
    "Suggested to open this circle, but not applied",
    opening.wires.map(wire => words.remedy_text(sketch, wire)),
  )
  if not opening.wires.is_empty() {
    lines.push(bullet(order_text.opening_text(opening, Score.of(opening.after))))
  }

  lines + sublist(
    order_text.fixed_heading,
    opening.fixed.map(wire => order_text.fixed_text(sketch, wire)),
  )
}

// A bullet with these beneath it, or nothing if there are none.
fn sublist(heading: Str, items: [Text]) -> List<Text> {
  if items.is_empty() { return [] }
  [bullet("{heading}:")].list() + items.map(item => "  {bullet(item)}")
}

fn split_operations(sketch: Sketch) -> List<Text> {
  cuts.split_operations(sketch).map(id => {
    operation = sketch.operations[id]
    names = words.service_names(sketch, cuts.services_of(sketch, operation).keys())
    bullet("{operation.name}, across {names}")
  })
}

fn shared_tables(sketch: Sketch) -> List<Text> {
  cuts.shared_tables(sketch).map((id, writers) => {
    bullet("{sketch.box_name(id)}, written by {words.service_names(sketch, writers.keys())}")
  })
}

fn crossing_wires(sketch: Sketch) -> List<Text> {
  cuts.crossing_wires(sketch).map(wire => bullet(words.wire_text(sketch, wire)))
}
