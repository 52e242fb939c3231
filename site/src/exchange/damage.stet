// Reads a sketch's JSON, and refuses damage that decoding alone would let through.
import json { Json }
import ../rules/sketch { Sketch }

// An Int holds over 9.2 quintillion. What the browser keeps has the higher limit, so that work on
// any file that opens outlasts a reload.
pub table Source | max_next_id: Int {
  file           | 9_000_000_000_000_000_000
  browser        | 9_100_000_000_000_000_000
}

// The text is a sketch, or else has one under the key `inside`.
pub fn decode<T: Json + Owned>(text: Str, source: Source, inside: Str? = none) -> T {
  found = json.parse(text)
  sketch = if inside is some(key) { found.at(key) } else { found.root() }

  // A sketch's own keys come before decoding, which would blame a wire for the loss of the boxes.
  for it in as_saved(Sketch()).root().entries() { _ = required(sketch, it.name) }
  if sketch.at("next_id").int() > source.max_next_id {
    fail sketch.at("next_id").error("leaves too little room to add to the sketch")
  }

  decoded = json.decode<T>(text)
  compare_keys(found.root(), as_saved(decoded).root())
  decoded
}

// The keys that some JSON should have are always those that the page would save.
fn as_saved<T: Json>(value: T) -> json.Doc { json.parse(json.encode(value)) }

fn required(object: json.Node, key: Str) -> json.Node {
  if not object.at(key).has_value() { fail object.at(key).error("is missing") }
  object.at(key)
}

// Decoding skips a key that it doesn't know, and puts a default in place of one that's lost.
fn compare_keys(found: json.Node, saved: json.Node) {
  match saved.value() {
    :object(members) => {
      for it in found.entries() {
        if saved.get(it.name) is none { fail it.value.error("is an unknown key") }
      }

      for it in members {
        // Older files have no plans.
        if it.name != "plan" { compare_keys(required(found, it.name), it.value) }
      }
    }
    :list(items) => {
      found_items = found.items().list()
      for at, item in items { compare_keys(found_items[at], item) }
    }
    else => {}
  }
}

// Reads the sketch that the browser has kept, unless it's damaged.
pub fn read_kept(text: Str) -> Sketch? {
  decode<Sketch>(text, :browser) catch _ { return none }
}
