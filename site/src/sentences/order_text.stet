// What the Order tab and the Markdown say about a step, and about opening its circle.
import ../rules/cuts
import ../rules/opening { Opening }
import ../rules/order { Step }
import ../rules/score { Score }
import ../rules/sketch { Sketch, Wire, monolith }
import ../words

// What happens at one step of the extraction.
pub fn step_text(sketch: Sketch, step: Step) -> Text {
  needs = if step.needs.is_empty() {
    ""
  } else {
    " Depends on {words.service_names(sketch, step.needs)}."
  }

  if step.services == [monolith] { return "What's left stays where it is.{needs}" }

  wires = step.newly_cut.size.with_noun("wire", "wires")
  cut = "Cuts {wires}, {words.per_minute(cuts.total_rate(step.newly_cut))}.{needs}"
  match (step.services.size, step.services.has(monolith)) {
    (1, _) => cut
    (2, true) => "It's in a circle with the monolith, so each will go on needing the other. {cut}"
    (_, true) =>
      "These are in a circle with the monolith, so they go together, and will still need it. {cut}"
    (_, false) => "These depend on each other in a circle, so they go together. {cut}"
  }
}

pub const work_heading = "To do before this step"

pub const fixed_heading = "Fixed wires that keep a circle closed"

pub fn fixed_text(sketch: Sketch, wire: Wire) -> Text {
  var reasons = List<Text>()
  if wire.plan == :keep_direct { reasons.push(words.plan_name(wire)) }
  if words.tie_reason(sketch, wire.route) is some(reason) { reasons.push(reason) }
  "{words.route_text(sketch, wire.route)}: {reasons.join(", and ")}"
}

pub fn opening_heading(opening: Opening) -> Text {
  "Decouple {opening.wires.size.with_noun("wire", "wires")} to open this circle"
}

// The four figures that a suggestion would leave.
pub fn opening_text(opening: Opening, left: Score) -> Text {
  figures = words.listed([
    "{words.per_minute(left.traffic)} over the network",
    left.split_operations.with_noun("split operation", "split operations"),
    left.shared_tables.with_noun("shared table", "shared tables"),
    "{left.in_circles.with_noun("service", "services")} in a circle",
  ])
  doubt = if opening.is_smallest {
    ""
  } else {
    " In so large a circle, this set may not be the smallest."
  }

  "That would leave {figures}.{doubt}"
}
