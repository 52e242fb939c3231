// The plan as Markdown, to put in a design document or a ticket.
import ../rules/cuts
import ../rules/plan
import ../rules/sketch { Sketch, monolith }
import ../words

pub fn markdown(sketch: Sketch) -> Text {
  sections = [
    section("Services", services(sketch)),
    section("Order of extraction", steps(sketch)),
    section("Split operations", split_operations(sketch)),
    section("Tables with several writers", shared_tables(sketch)),
    section("Wires over the network", crossing_wires(sketch)),
  ]
  "# Extraction plan\n\n{sections.join("\n")}"
}

fn section(title: Str, lines: [Text]) -> Text {
  "## {title}\n\n{if lines.is_empty() { "None." } else { lines.join("\n") }}\n"
}

fn services(sketch: Sketch) -> List<Text> {
  ids = (sketch.services.keys() + [monolith]).filter(id => not sketch.members(id).is_empty())
  ids.map(id => "- **{sketch.service_name(id)}**: {words.box_names(sketch, sketch.members(id))}")
}

fn steps(sketch: Sketch) -> List<Text> {
  stages = plan.stages(sketch)
  List.filled_by(stages.size, at => {
    names = stages[at].services.map(id => sketch.service_name(id)).join(" + ")
    "{at + 1}. **{names}**: {words.stage_text(sketch, stages[at])}"
  })
}

fn split_operations(sketch: Sketch) -> List<Text> {
  cuts.split_operations(sketch).map(id => {
    operation = sketch.operations[id]
    "- {operation.name}, across {words.service_names(sketch, cuts.services_of(sketch, operation).keys())}"
  })
}

fn shared_tables(sketch: Sketch) -> List<Text> {
  cuts.shared_tables(sketch).map((id, writers) => {
    "- {sketch.box_name(id)}, written by {words.service_names(sketch, writers.keys())}"
  })
}

fn crossing_wires(sketch: Sketch) -> List<Text> {
  cuts.crossing_wires(sketch).map(wire => {
    "- {words.route_text(sketch, wire.route)}, {words.per_minute(wire.rate)}"
  })
}
