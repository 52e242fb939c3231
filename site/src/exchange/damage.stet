// Damage to a sketch's JSON that reading it as a Sketch would let through.
import json { Json }
import ../rules/sketch { Sketch }

// These are looked for before decoding, which would blame a wire for the loss of the boxes.
const keys: List<Text> = ["boxes", "wires", "operations", "services", "next_id"]

// An Int holds over 9.2 quintillion. What the browser keeps has the higher limit, so that work on
// any file that opens outlasts a reload.
const max_next_id_in_file = 9_000_000_000_000_000_000
const max_next_id_in_browser = 9_100_000_000_000_000_000

fn check(sketch: json.Node, max_next_id: Int) {
  for key in keys {
    if not sketch.at(key).has_value() { fail sketch.at(key).error("is missing") }
  }

  if sketch.at("next_id").int() > max_next_id {
    fail sketch.at("next_id").error("leaves too little room to add to the sketch")
  }
}

pub fn check_file(sketch: json.Node) { check(sketch, max_next_id_in_file) }

// Decoding skips a key that it doesn't know, and puts a default in place of one that's lost. So
// this compares the text's keys with those that the page would save for what was decoded.
pub fn decode_whole<T: Json + Owned>(text: Str) -> T {
  decoded = json.decode<T>(text)
  check_keys(json.parse(text).root(), json.parse(json.encode(decoded)).root())
  decoded
}

fn check_keys(found: json.Node, saved: json.Node) {
  match saved.value() {
    :object(members) => {
      for it in found.entries() {
        if saved.get(it.name) is none { fail it.value.error("is an unknown key") }
      }

      for it in members {
        if found.at(it.name).has_value() {
          check_keys(found.at(it.name), it.value)
        } else if it.name != "plan" {  // Older files have no plans.
          fail found.at(it.name).error("is missing")
        }
      }
    }
    :list(items) => {
      found_items = found.items().list()
      for at, item in items { check_keys(found_items[at], item) }
    }
    else => {}
  }
}

// Reads the sketch that the browser has kept, unless it's damaged.
pub fn read_kept(text: Str) -> Sketch? {
  check(json.parse(text).root(), max_next_id_in_browser) catch _ { return none }
  decode_whole<Sketch>(text) catch _ { return none }
}
