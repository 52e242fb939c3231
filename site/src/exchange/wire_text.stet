// Reads wires from lines such as "Checkout calls Payments 130", as a trace or a spreadsheet can
// give.
import unicode
import ../drawing/layout
import ../drawing/scene
import ../editing/naming
import ../editing/rate_text
import ../rules/sketch { BoxId, BoxKind, Name, Rate, Route, Sketch, WireKind }

pub data Line { from: Name, kind: WireKind, to: Name, rate: Rate }
pub data Mistake { line_number: Int, advice: Text }

// Lines that name the same wire are added together, since a trace may list it once for each caller.
pub fn read(text: Str) -> List<Line> fails Mistake {
  var found = Map<(Text, WireKind, Text), Line>()
  for index, written in text.lines() {
    if unicode.trim(written).is_empty() { continue }
    line = read_line(written, index + 1)
    identity = (naming.key(line.from), line.kind, naming.key(line.to))
    edit total = found.get_or_insert(identity, Line { ..line, rate: 0 })
    total.rate = Rate.of(total.rate + line.rate)
      else fail Mistake { line_number: index + 1, advice: rate_text.advice }
  }

  found.values()
}

// The four parts of a line, as they were written.
data Parts { from: Text, kind: WireKind, to: Text, rate: Text }

fn read_line(written: Str, line_number: Int) -> Line fails Mistake {
  parts = match readings(written) {
    [only] => copy only
    [] => fail Mistake {
      line_number,
      advice: "Write a module, then calls, reads or writes, then a name and a rate.",
    }
    else => fail Mistake {
      line_number,
      advice: "More than one word here could be the verb. Put tabs between the four parts, as a spreadsheet does.",
    }
  }

  if parts.rate.is_empty() {
    fail Mistake { line_number, advice: "The rate after the tab is missing." }
  }

  rate = rate_text.read(parts.rate) else fail Mistake { line_number, advice: rate_text.advice }
  (some(from), some(to)) = (Name.of(parts.from), Name.of(parts.to))
    else fail Mistake { line_number, advice: "That name is too long." }
  if parts.kind == :call and naming.key(from) == naming.key(to) {
    fail Mistake {
      line_number,
      advice: "A module's calls to itself can't be cut, so leave them out.",
    }
  }

  Line { from, kind: parts.kind, to, rate }
}

// Every way to take a line apart. Tabs may set off all four parts, or only the rate. Empty cells
// are skipped, unless one stands where the rate should.
fn readings(written: Str) -> List<Parts> {
  cells = written.split('\t').map(cell => unicode.words(cell).join(" "))
  match cells.filter(cell => not cell.is_empty()) {
    [from, verb, to, rate] => [Parts { from, kind: kind_of(verb) else return [], to, rate }]
    [sentence, rate] => readings_of(sentence, rate)
    [sentence] if cells.last() == "" => readings_of(sentence, "")
    [whole] => {
      (sentence, rate) = whole.cut_last(' ')
      readings_of(sentence, rate else return [])
    }
    else => []
  }
}

// A name may have a verb in it too, as "Meter reads" does.
fn readings_of(sentence: Str, rate: Str) -> List<Parts> {
  all = unicode.words(sentence)
  var found = List<Parts>()
  for at in 1..all.size - 1 {
    kind = kind_of(all[at]) else continue
    found.push(Parts { from: all[..at].join(" "), kind, to: all[at + 1..].join(" "), rate })
  }

  found
}

fn kind_of(verb: Str) -> WireKind? {
  WireKind.all.first_where(kind => verb.equals_no_case_ascii(kind.verb))
}

// Sets each wire's rate, and adds and arranges any boxes that the sketch hasn't got.
pub fn add_to(edit sketch: Sketch, lines: [Line]) {
  // No box that was there is moved or changed, whether or not it's pinned.
  claim every id, box in old sketch.boxes { sketch.boxes.get(id) == box }

  before = sketch.boxes.keys()
  middle = scene.whole_view(sketch).center.spot()
  var known = Map.of_pairs(sketch.boxes.map((id, box) => ((box.kind, naming.key(box.name)), id)))
  for line in lines {
    invariant every id, box in old sketch.boxes { sketch.boxes.get(id) == box }

    ids = [(BoxKind.module, line.from), (line.kind.target, line.to)].map(((kind, name)) => {
      known.get_or_insert_by((kind, naming.key(name)), () => sketch.add_box(name, kind, middle))
    })

    sketch.set_wire(Route { from: ids[0], to: ids[1], kind: line.kind }, line.rate)
  }

  layout.arrange(edit sketch, sketch.boxes.keys().filter(id => not before.has(id)))
}
