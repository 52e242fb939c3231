// How figures, names and wires are written on the page.
import ./rules/sketch { BoxId, Route, ServiceId, Sketch, Wire, WireKind, monolith }

pub fn per_minute(rate: Int) -> Text { "{rate.with_commas()}/min" }

// Cuts a name down to what fits in a shape, since SVG doesn't.
pub fn shortened(name: Str, most: Int) -> Text {
  if name.char_count() <= most { return name }
  var short = ""
  for character in name.chars {
    if short.char_count() < most - 1 { short.push_char(character) }
  }

  "{short}…"
}

expect shortened("Résumés", 7) == "Résumés" and shortened("Résumés", 5) == "Résu…"

// Joins names as a sentence would, as in "Cart, Tax and Search".
pub fn listed(names: [Text]) -> Text {
  last = names.last() else return ""
  if names.size == 1 { last } else { "{names[..names.size - 1].join(", ")} and {last}" }
}

expect listed(["A"]) == "A" and listed(["A", "B", "C"]) == "A, B and C"

pub fn service_names(sketch: Sketch, ids: [ServiceId]) -> Text {
  listed(ids.map(id => if id == monolith { "the monolith" } else { sketch.service_name(id) }))
}

pub fn box_names(sketch: Sketch, ids: [BoxId]) -> Text {
  listed(ids.map(id => sketch.box_name(id)))
}

pub fn route_text(sketch: Sketch, route: Route) -> Text {
  "{sketch.box_name(route.from)} {route.kind.verb} {sketch.box_name(route.to)}"
}

// What a wire becomes when it's decoupled.
pub table Remedy | label: Str | phrase: Str {
  event          | "Event"    | "an event"
  copy           | "Copy"     | "a copy"
}

pub fn remedy(kind: WireKind) -> Remedy {
  if kind == :read { :copy } else { :event }
}

pub fn plan_name(wire: Wire) -> Text {
  match wire.plan {
    :direct => "direct"
    :decoupled => remedy(wire.route.kind).name
    :keep_direct => "kept direct"
  }
}

// A wire and its rate, and what it becomes if it's decoupled.
pub fn wire_text(sketch: Sketch, wire: Wire) -> Text {
  line = "{route_text(sketch, wire.route)}, {per_minute(wire.rate)}"
  if wire.is_direct() { line } else { "{line}, as {remedy(wire.route.kind).phrase}" }
}

pub fn remedy_text(sketch: Sketch, wire: Wire) -> Text {
  wire_text(sketch, Wire { ..wire, plan: :decoupled })
}

// Names the operations that have both ends of a wire, if any does.
pub fn tie_reason(sketch: Sketch, route: Route) -> Text? {
  names = sketch.operations.values().filter(it => it.ties(route)).map(it => "“{it.name}”")
  if names.is_empty() { none } else { "both ends are in {listed(names)}" }
}
