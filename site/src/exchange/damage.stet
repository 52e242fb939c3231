// Damage to a sketch's JSON that reading it as a Sketch would let through.
import json
import ../rules/sketch { Sketch }

// Each of these has a default, which would stand in for what had been lost.
const keys: List<Text> = ["boxes", "wires", "operations", "services", "next_id"]

// An Int holds over 9.2 quintillion. What the browser keeps has the higher limit, so that work on
// any file that opens outlasts a reload.
const max_next_id_in_file = 9_000_000_000_000_000_000
const max_next_id_in_browser = 9_100_000_000_000_000_000

fn check(sketch: json.Node, max_next_id: Int) {
  for key in keys {
    if not sketch.at(key).has_value() { fail sketch.at(key).error("is missing") }
  }

  if sketch.at("next_id").int() > max_next_id {
    fail sketch.at("next_id").error("leaves too little room to add to the sketch")
  }
}

pub fn check_file(sketch: json.Node) { check(sketch, max_next_id_in_file) }

// Reads the sketch that the browser has kept, unless it's damaged.
pub fn read_kept(text: Str) -> Sketch? {
  check(json.parse(text).root(), max_next_id_in_browser) catch _ { return none }
  json.try_decode<Sketch>(text)
}
