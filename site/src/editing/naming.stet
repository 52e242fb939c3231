// How names are compared, and first names and colors for new things.
import unicode
import ../rules/cuts
import ../rules/sketch { BoxId, BoxKind, Name, Sketch, max_name_bytes }

// These keep clear of orange and red, which mark cuts and problems.
const hues: List<Int> = [160, 255, 310, 205, 95, 350, 130, 280]

// Names that differ only in case or in spacing are the same name.
pub fn key(name: Str) -> Text { unicode.name_key(unicode.words(name).join(" ")) }

pub fn is_taken(name: Str, taken: [Text]) -> Bool {
  wanted = key(name)
  taken.any(other => key(other) == wanted)
}

// The stem, with a number after it if it's taken.
pub fn unused(stem: Str, taken: [Text]) -> Name {
  var name: Text = stem, number = 1
  while is_taken(name, taken) {
    number += 1
    name = "{stem.first_bytes(max_name_bytes - 10)} {number}"
  }

  Name.of(name) else panic("a stem is a name, and there's room for its number")
}

// A module and a table may share a name, as Orders and orders often do.
pub fn box_names(sketch: Sketch, kind: BoxKind) -> List<Text> {
  sketch.boxes.values().filter(box => box.kind == kind).map(box => box.name)
}

pub fn service_names(sketch: Sketch) -> List<Text> {
  sketch.services.values().map(service => service.name) + ["Monolith"]
}

pub fn operation_names(sketch: Sketch) -> List<Text> {
  sketch.operations.values().map(operation => operation.name)
}

// A new service is named after its busiest module.
pub fn for_service(sketch: Sketch, members: [BoxId]) -> Name {
  busiest = members.filter(id => not sketch.is_pinned(id)).max_by(id => {
    wires = sketch.wires.filter(wire => wire.route.from == id or wire.route.to == id)
    (sketch.boxes[id].kind == :module, cuts.total_rate(wires))
  })

  unused(busiest.map(id => sketch.box_name(id)) else "Service", service_names(sketch))
}

pub fn rarest_hue(sketch: Sketch) -> Int {
  hues.min_by(hue => sketch.services.count((_, service) => service.hue == hue)) else hues[0]
}

expect unused("Cart", ["Tax"]) == "Cart" and unused("Cart", ["cart", "Cart 2"]) == "Cart 3"
