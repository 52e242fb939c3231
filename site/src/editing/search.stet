// What the fields that find a wire or a box list for some text, and whether Enter may take a row.
import unicode
import ../rules/sketch { BoxId, Route, Sketch, WireKind }
import ../words
import ./naming

// Text to compare, with plain spacing. Its `key` has no case either.
pub type Phrase { spelling: Text, key: Text }

pub fn Phrase.of(text: Str) -> Phrase {
  Phrase { spelling: unicode.nfc(unicode.words(text).join(" ")), key: naming.key(text) }
}

// How a row's text compares with what's typed, from the closest.
pub type Likeness = same | same_but_for_case | words_in_order | words_in_any_order | unlike

pub fn likeness(typed: Phrase, row: Phrase) -> Likeness {
  if typed.spelling == row.spelling { return :same }
  if typed.key == row.key { return :same_but_for_case }
  if not typed.key.words().all(word => row.key.contains(word)) { return :unlike }

  var rest: Str = row.key
  for word in typed.key.words() { rest = rest.cut_text(word).1 else return :words_in_any_order }
  :words_in_order
}

fn Likeness.is_in_full(self) -> Bool { self is :same | :same_but_for_case }

// Something that the text may mean, even if the field doesn't offer it. `name` is that of the box
// that it's about.
data Candidate<T> { item: T, likeness: Likeness, name: Phrase, is_offered: Bool }

// Of two that are as like the text, the better is about a box that the text names in full. A tie
// goes to one that's offered, unless both were typed in full.
fn rank<T>(candidate: Candidate<T>, typed: Phrase) -> (Int, Int, Bool, Bool) {
  Candidate { likeness, name, is_offered, .. } = candidate
  if likeness.is_in_full() { return (Int(likeness), 0, false, is_offered) }

  named_size = if has_words(typed.key, name.key) { name.key.size } else { 0 }
  (Int(likeness), -named_size, not has_words(typed.spelling, name.spelling), not is_offered)
}

fn has_words(text: Str, run: Str) -> Bool { " {text} ".contains(" {run} ") }

// The rows have the best first. A `rival` is a better one that the field can't take, such as a wire
// that's there already.
pub data Found<T> { rows: List<T>, rival: T?, is_first_meant: Bool }

fn ranked<T: Copy + Owned>(typed: Phrase, candidates: [Candidate<T>]) -> Found<T> {
  sorted = candidates.sorted_by(it => rank(it, typed))
  rows = sorted.filter(it => it.is_offered).map(it => it.item)
  match sorted.first() {
    some(best) if not typed.key.is_empty() => Found {
      rows,
      rival: if best.is_offered { none } else { best.item },
      is_first_meant: best.is_offered,
    }
    else => Found { rows, rival: none, is_first_meant: false }
  }
}

// The wires that a box could have and doesn't. Of equals, those that start from it come first.
pub fn wires_to_add(sketch: Sketch, id: BoxId, text: Str) -> Found<Route> {
  typed = Phrase.of(text)
  names = Map.of_pairs(sketch.boxes.map((other, box) => (other, Phrase.of(box.name))))
  others = sketch.boxes.keys().filter(other => other != id)
  existing = Set.of(sketch.wires.map(wire => wire.route))
  own = routes_between(sketch, [id], others) + routes_between(sketch, others, [id])

  // The text may instead spell out a wire of two other boxes, or a module's call to itself.
  named = names.filter((_, name) => has_words(typed.key, name.key)).keys()
  foreign = routes_between(sketch, named, named).filter(route => not is_wire_of(id, route))

  candidates = (own + foreign).filter_map(route => {
    like = likeness(typed, Phrase.of(words.route_text(sketch, route)))
    if like == :unlike or not (is_wire_of(id, route) or like.is_in_full()) { return none }
    Candidate {
      item: route,
      likeness: like,
      name: names[if route.from == id { route.to } else { route.from }],
      is_offered: is_wire_of(id, route) and not existing.has(route),
    }
  })

  ranked(typed, candidates)
}

fn is_wire_of(id: BoxId, route: Route) -> Bool { (route.from == id) != (route.to == id) }

// Every route from one of these boxes to one of those that suits their kinds.
fn routes_between(sketch: Sketch, these: [BoxId], those: [BoxId]) -> List<Route> {
  modules = these.filter(id => sketch.boxes.get(id)?.kind == :module)
  modules.flat_map(from => those.flat_map(to => {
    kinds = WireKind.all.filter(kind => sketch.boxes.get(to)?.kind == kind.target)
    kinds.map(kind => Route { from, to, kind })
  }))
}

// The boxes whose names contain the text.
fn boxes_like(
  sketch: Sketch,
  typed: Phrase,
  is_offered: fn(BoxId) -> Bool,
) -> List<Candidate<BoxId>> {
  sketch.boxes.filter_map((id, box) => {
    name = Phrase.of(box.name)
    if not name.key.contains(typed.key) { return none }
    Candidate { item: id, likeness: likeness(typed, name), name, is_offered: is_offered(id) }
  })
}

// The boxes that could join those that are chosen.
pub fn boxes_to_add(sketch: Sketch, chosen: [BoxId], text: Str) -> Found<BoxId> {
  typed = Phrase.of(text)
  ranked(typed, boxes_like(sketch, typed, id => not chosen.has(id)))
}

// The other boxes of a box's kind. Equals are in order of their names.
pub fn boxes_to_merge_into(sketch: Sketch, id: BoxId, text: Str) -> Found<BoxId> {
  (typed, kind) = (Phrase.of(text), sketch.boxes.get(id)?.kind)
  alike = boxes_like(sketch, typed, other => other != id and sketch.boxes[other].kind == kind)

  // A box of the other kind counts only if the text is its very name, and then comes after one of
  // this kind that has the name in any case.
  candidates = alike.filter_map(it => {
    if sketch.boxes[it.item].kind == kind { return it }
    if it.likeness == :same { Candidate { ..it, likeness: :words_in_order } } else { none }
  })

  ranked(typed, candidates.sorted_by(it => it.name.key))
}
