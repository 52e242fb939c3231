// How figures and names are written on the page.
import ./editing/gesture { Intent }
import ./editing/subject { Subject }
import ./rules/changes { Changes, Problems }
import ./rules/cuts
import ./rules/merging { Merge, Refusal }
import ./rules/moves { Move }
import ./rules/opening { Opening }
import ./rules/order { Step }
import ./rules/score { Score }
import ./rules/sketch { BoxId, Rate, Route, ServiceId, Sketch, Wire, WireKind, max_rate, monolith }

pub fn per_minute(rate: Int) -> Text { "{rate.with_commas()}/min" }

// Cuts a name down to what fits in a shape, since SVG doesn't.
pub fn shortened(name: Str, most: Int) -> Text {
  if name.char_count() <= most { return name }
  var short = ""
  for character in name.chars {
    if short.char_count() < most - 1 { short.push_char(character) }
  }

  "{short}…"
}

expect shortened("Résumés", 7) == "Résumés" and shortened("Résumés", 5) == "Résu…"

// Joins names as a sentence would, as in "Cart, Tax and Search".
pub fn listed(names: [Text]) -> Text {
  last = names.last() else return ""
  if names.size == 1 { last } else { "{names[..names.size - 1].join(", ")} and {last}" }
}

expect listed(["A"]) == "A" and listed(["A", "B", "C"]) == "A, B and C"

pub fn service_names(sketch: Sketch, ids: [ServiceId]) -> Text {
  listed(ids.map(id => if id == monolith { "the monolith" } else { sketch.service_name(id) }))
}

pub fn box_names(sketch: Sketch, ids: [BoxId]) -> Text {
  listed(ids.map(id => sketch.box_name(id)))
}

pub fn route_text(sketch: Sketch, route: Route) -> Text {
  "{sketch.box_name(route.from)} {route.kind.verb} {sketch.box_name(route.to)}"
}

// What a wire becomes when it's decoupled.
pub table Remedy | label: Str | phrase: Str {
  event          | "Event"    | "an event"
  copy           | "Copy"     | "a copy"
}

pub fn remedy(kind: WireKind) -> Remedy {
  if kind == :read { :copy } else { :event }
}

pub fn plan_name(wire: Wire) -> Text {
  match wire.plan {
    :direct => "direct"
    :decoupled => remedy(wire.route.kind).name
    :keep_direct => "kept direct"
  }
}

// A wire and its rate, and what it becomes if it's decoupled.
pub fn wire_text(sketch: Sketch, wire: Wire) -> Text {
  line = "{route_text(sketch, wire.route)}, {per_minute(wire.rate)}"
  if wire.is_direct() { line } else { "{line}, as {remedy(wire.route.kind).phrase}" }
}

pub fn remedy_text(sketch: Sketch, wire: Wire) -> Text {
  wire_text(sketch, Wire { ..wire, plan: :decoupled })
}

// Names the operations that have both ends of a wire, if any does.
pub fn tie_reason(sketch: Sketch, route: Route) -> Text? {
  names = sketch.operations.values().filter(it => it.ties(route)).map(it => "“{it.name}”")
  if names.is_empty() { none } else { "both ends are in {listed(names)}" }
}

// What happens at one step of the extraction.
pub fn step_text(sketch: Sketch, step: Step) -> Text {
  needs = if step.needs.is_empty() {
    ""
  } else {
    " Depends on {service_names(sketch, step.needs)}."
  }

  if step.services == [monolith] { return "What's left stays where it is.{needs}" }

  wires = step.newly_cut.size.with_noun("wire", "wires")
  cut = "Cuts {wires}, {per_minute(cuts.total_rate(step.newly_cut))}.{needs}"
  match (step.services.size, step.services.has(monolith)) {
    (1, _) => cut
    (2, true) => "It's in a circle with the monolith, so each will go on needing the other. {cut}"
    (_, true) =>
      "These are in a circle with the monolith, so they go together, and will still need it. {cut}"
    (_, false) => "These depend on each other in a circle, so they go together. {cut}"
  }
}

pub const work_heading = "To do before this step"

pub const fixed_heading = "Fixed wires that keep a circle closed"

pub fn fixed_text(sketch: Sketch, wire: Wire) -> Text {
  var reasons = List<Text>()
  if wire.plan == :keep_direct { reasons.push(plan_name(wire)) }
  if tie_reason(sketch, wire.route) is some(reason) { reasons.push(reason) }
  "{route_text(sketch, wire.route)}: {reasons.join(", and ")}"
}

pub fn opening_heading(opening: Opening) -> Text {
  "Decouple {opening.wires.size.with_noun("wire", "wires")} to open this circle"
}

// The four figures that a suggestion would leave.
pub fn opening_text(opening: Opening) -> Text {
  left = Score.of(opening.after)
  figures = listed([
    "{per_minute(left.traffic)} over the network",
    left.split_operations.with_noun("split operation", "split operations"),
    left.shared_tables.with_noun("shared table", "shared tables"),
    "{left.in_circles.with_noun("service", "services")} in a circle",
  ])
  doubt = if opening.is_smallest {
    ""
  } else {
    " In so large a circle, this set may not be the smallest."
  }

  "That would leave {figures}.{doubt}"
}

pub data Effect { text: Text, is_gain: Bool }

// What a suggested move would change, from the problems that the sketch has now.
pub fn effects(sketch: Sketch, now: Problems, move: Move) -> List<Effect> {
  change = Changes.between(now, Problems.of(moves.after(sketch, move)))
  (mended, freed, unshared) = (change.mended.size, change.freed.size, change.unshared.size)
  gains = [
    (mended, "Makes {mended.with_noun("operation", "operations")} whole"),
    (freed, "Frees {freed.with_noun("service", "services")} from a circle"),
    (unshared, "Leaves {unshared.with_noun("shared table", "shared tables")} with one writer"),
  ]
  var lines =
    gains.filter(((count, _)) => count > 0).map(((_, text)) => Effect { text, is_gain: true })
  for circle in change.new_circles {
    names = service_names(sketch, circle.sorted_by(id => (id == monolith, id)))
    lines.push(Effect { text: "Puts {names} in one circle", is_gain: false })
  }

  if not change.more_writers.is_empty() {
    names = box_names(sketch, change.more_writers.sorted())
    lines.push(Effect { text: "Adds a writer to {names}", is_gain: false })
  }

  saved = change.traffic_saved
  if saved != 0 {
    text = "{per_minute(saved.abs())} {if saved > 0 { "less" } else { "more" }} over the network"
    lines.push(Effect { text, is_gain: saved > 0 })
  }

  lines
}

pub fn pin_notice(sketch: Sketch, ids: [BoxId]) -> Text {
  "A pin kept {box_names(sketch, ids)} from moving."
}

// Names the events and copies that a change to an operation has made direct, if there are any.
pub fn direct_notice(before: Sketch, now: Sketch) -> Text? {
  tied = before.wires.filter(wire => not wire.is_direct() and now.is_tied(wire.route))
  tied_notice(now, tied.map(wire => wire.route))
}

// The same for a merge, which gives wires new ends, and may make one out of two.
pub fn merge_direct_notice(before: Sketch, now: Sketch, merge: Merge) -> Text? {
  decoupled = before.wires.filter(wire => not wire.is_direct())
  routes = Set.of(decoupled.map(wire => merge.route_after(wire.route)))
  tied_notice(now, routes.keys().filter(route => route.from != route.to and now.is_tied(route)))
}

fn tied_notice(sketch: Sketch, tied: [Route]) -> Text? {
  if tied.is_empty() { return none }
  names = listed(tied.map(route => route_text(sketch, route)))
  verb = if tied.size == 1 { "is" } else { "are" }
  "{names} {verb} direct again, since a transaction can't wait for an event or a copy."
}

pub fn merge_notice(before: Sketch, merge: Merge) -> Text {
  "Merged {before.box_name(merge.gone)} into {before.box_name(merge.kept)}."
}

pub fn refusal_notice(sketch: Sketch, merge: Merge, refusal: Refusal) -> Text {
  (gone, kept) = (sketch.box_name(merge.gone), sketch.box_name(merge.kept))
  reason = match refusal {
    // The page offers only pairs, so this one was offered for an older sketch.
    :not_a_pair => return stale_notice
    :pinned => "{gone} is pinned to {service_names(sketch, [sketch.home(merge.gone)])}"
    :rate_too_high(route) => "{route_text(sketch, route)} would pass {per_minute(max_rate)}"
  }

  "{gone} can't be merged into {kept}, since {reason}."
}

pub const stale_notice = "Another tab had changed the sketch, so that wasn't done."

// Says why a boundary can't be removed, if it can't.
pub fn boundary_notice(sketch: Sketch, id: ServiceId) -> Text? {
  pinned = sketch.pinned_in(id)
  if pinned.is_empty() {
    none
  } else {
    "Unpin {box_names(sketch, pinned)} to remove this boundary."
  }
}

// Says why a gesture did less than someone may have expected.
pub fn gesture_notice(sketch: Sketch, intent: Intent, enclosed: [BoxId], made: Subject?) -> Text? {
  match (intent, made) {
    (:circle, _) if enclosed.is_empty() => "There was no box inside that loop."
    (:circle, _) => {
      stayed = enclosed.filter(id => made != some(:service(sketch.home(id))))
      if stayed.is_empty() { none } else { pin_notice(sketch, stayed) }
    }
    (:tie, none) => "An operation needs at least two boxes inside the loop."
    (:wire(_), none) => "A wire joins a module to another module or to a table."
    else => none
  }
}

pub const rate_advice = "A rate is a whole number from 0 to 1,000,000,000."

// Commas are taken only between thousands, since in "1,5" one may be meant as a decimal point.
pub fn read_rate(text: Str) -> Rate? {
  written = text.trim()
  number = try written.replace(",", "").to_int()
  if written.has(',') and written != number.with_commas() { none } else { Rate.of(number) }
}

expect read_rate(" 1,200 ") == 1200 and read_rate("0") == 0
expect ["1,5", "-1", "2.5", "lots", "1000000001"].all(text => read_rate(text) is none)
