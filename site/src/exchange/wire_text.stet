// Reads wires from lines such as "Checkout calls Payments 130", as a trace or a spreadsheet can
// give.
import unicode
import ../drawing/layout
import ../drawing/scene
import ../rules/sketch { BoxId, BoxKind, Name, Rate, Route, Sketch, WireKind }
import ../words

pub data Line { from: Name, kind: WireKind, to: Name, rate: Rate }
pub data Mistake { line_number: Int, advice: Text }

// Lines that name the same wire are added together, since a trace may list it once for each caller.
pub fn read(text: Str) -> List<Line> fails Mistake {
  var found = Map<(Text, WireKind, Text), Line>()
  for index, written in text.lines() {
    if written.is_blank() { continue }
    line = read_line(written, index + 1)
    identity = (unicode.name_key(line.from), line.kind, unicode.name_key(line.to))
    edit total = found.get_or_insert(identity, Line { ..line, rate: 0 })
    total.rate = Rate.of(total.rate + line.rate)
      else fail Mistake { line_number: index + 1, advice: words.rate_advice }
  }

  found.values()
}

fn read_line(written: Str, line_number: Int) -> Line fails Mistake {
  parts = written.words().map(word => "{word}")
  (at, kind) = find_verb(parts) else fail Mistake {
    line_number,
    advice: "Write a module, then calls, reads or writes, then a name and a rate.",
  }

  rate = words.read_rate(parts[parts.size - 1])
    else fail Mistake { line_number, advice: words.rate_advice }
  (some(from), some(to)) = (
    Name.of(parts[..at].join(" ")),
    Name.of(parts[at + 1..parts.size - 1].join(" ")),
  ) else fail Mistake { line_number, advice: "That name is too long." }
  if kind == :call and unicode.name_key(from) == unicode.name_key(to) {
    fail Mistake {
      line_number,
      advice: "A module's calls to itself can't be cut, so leave them out.",
    }
  }

  Line { from, kind, to, rate }
}

// The first verb that has a word before it, and at least a name and a rate after it.
fn find_verb(parts: [Text]) -> (Int, WireKind)? {
  for at in 1..parts.size - 2 {
    if WireKind.all.first_where(kind => parts[at].equals_no_case_ascii(kind.verb)) is some(kind) {
      return (at, kind)
    }
  }

  none
}

// Sets each wire's rate, and adds and arranges any boxes that the sketch hasn't got.
pub fn add_to(edit sketch: Sketch, lines: [Line]) {
  // No box that was there is moved or changed, whether or not it's pinned.
  claim every id, box in old sketch.boxes { sketch.boxes.get(id) == box }

  before = sketch.boxes.keys()
  middle = scene.whole_view(sketch).center.spot()
  var known =
    Map.of_pairs(sketch.boxes.map((id, box) => ((box.kind, unicode.name_key(box.name)), id)))
  for line in lines {
    invariant every id, box in old sketch.boxes { sketch.boxes.get(id) == box }

    ids = [(BoxKind.module, line.from), (line.kind.target, line.to)].map(((kind, name)) => {
      known.get_or_insert_by(
        (kind, unicode.name_key(name)),
        () => sketch.add_box(name, kind, middle),
      )
    })

    sketch.set_wire(Route { from: ids[0], to: ids[1], kind: line.kind }, line.rate)
  }

  layout.arrange(edit sketch, sketch.boxes.keys().filter(id => not before.has(id)))
}
