// What the fields that find a wire or a box list for some text, and whether Enter may take a row.
import unicode
import ../rules/sketch { BoxId, Route, Sketch, WireKind }
import ../words
import ./naming

// Text to compare, with plain spacing. Its `key` has no case either.
pub type Phrase { spelling: Text, key: Text }

pub fn Phrase.of(text: Str) -> Phrase {
  Phrase { spelling: unicode.nfc(unicode.words(text).join(" ")), key: naming.key(text) }
}

// How a row's text compares with what's typed, from the closest.
pub type Likeness = same | same_but_for_case | words_in_order | words_in_any_order | unlike

pub fn likeness(typed: Phrase, row: Phrase) -> Likeness {
  if typed.spelling == row.spelling { return :same }
  if typed.key == row.key { return :same_but_for_case }
  if not typed.key.words().all(word => row.key.contains(word)) { return :unlike }

  var rest: Str = row.key
  for word in typed.key.words() { rest = rest.cut_text(word).1 else return :words_in_any_order }
  :words_in_order
}

fn Likeness.is_in_full(self) -> Bool { self is :same | :same_but_for_case }

// Why a field can't take something that the text may mean.
pub table Obstacle | note: Str {
  there_already    | "there already"
  out_of_place     | "can't be added here"
}

// What the text most likely means. Enter takes the first row only if it's that.
pub type Meant<T> =
  | nothing  // Nothing is typed, or nothing is like it.
  | first_row
  | refused(T, Obstacle)

// The rows are what the field can take, with the best first.
pub data Found<T> { rows: List<T>, meant: Meant<T> }

// Something that the text may mean. `name` is that of the box that it's about.
data Candidate<T> { item: T, likeness: Likeness, name: Phrase, obstacle: Obstacle? }

// The lowest is the best, and each field only settles ties in those above it. The middle two put
// first a box that the text names in full: the longest such name, and then one in its own case.
data Rank {
  likeness: Int,
  minus_name_size: Int = 0,
  lacks_exact_name: Bool = false,
  gives_way: Bool,
}

Rank is Ordered

// Of two that were typed in full, one that's refused comes first, so that Enter doesn't take its
// twin. Otherwise a tie goes to one that can be taken.
fn rank<T>(candidate: Candidate<T>, typed: Phrase) -> Rank {
  Candidate { likeness, name, obstacle, .. } = candidate
  if likeness.is_in_full() {
    return Rank { likeness: Int(likeness), gives_way: obstacle is none }
  }

  Rank {
    likeness: Int(likeness),
    minus_name_size: if has_words(typed.key, name.key) { -name.key.size } else { 0 },
    lacks_exact_name: not has_words(typed.spelling, name.spelling),
    gives_way: obstacle is not none,
  }
}

fn has_words(text: Str, run: Str) -> Bool { " {text} ".contains(" {run} ") }

fn ranked<T: Copy + Owned>(typed: Phrase, candidates: [Candidate<T>]) -> Found<T> {
  sorted = candidates.sorted_by(it => rank(it, typed))
  rows = sorted.filter(it => it.obstacle is none).map(it => it.item)
  if typed.key.is_empty() or sorted.is_empty() { return Found { rows, meant: :nothing } }

  match sorted[0].obstacle {
    some(obstacle) => Found { rows, meant: :refused(sorted[0].item, obstacle) }
    none => Found { rows, meant: :first_row }
  }
}

// The wires that a box could have and doesn't. Of equals, those that start from it come first.
pub fn wires_to_add(sketch: Sketch, id: BoxId, text: Str) -> Found<Route> {
  typed = Phrase.of(text)
  names = Map.of_pairs(sketch.boxes.map((other, box) => (other, Phrase.of(box.name))))
  others = sketch.boxes.keys().filter(other => other != id)
  existing = Set.of(sketch.wires.map(wire => wire.route))
  own = routes_between(sketch, [id], others) + routes_between(sketch, others, [id])

  // The text may instead spell out a wire of two other boxes, or a module's call to itself.
  named = names.filter((_, name) => has_words(typed.key, name.key)).keys()
  foreign = routes_between(sketch, named, named).filter(route => not is_wire_of(id, route))

  candidates = (own + foreign).filter_map(route => {
    like = likeness(typed, Phrase.of(words.route_text(sketch, route)))
    if like == :unlike or not (is_wire_of(id, route) or like.is_in_full()) { return none }
    Candidate {
      item: route,
      likeness: like,
      name: names[if route.from == id { route.to } else { route.from }],
      obstacle: obstacle_to_wire(existing.has(route), is_wire_of(id, route)),
    }
  })

  ranked(typed, candidates)
}

table obstacle_to_wire(is_there: Bool, is_own: Bool) -> Obstacle? {
  true  | _     => :there_already
  false | false => :out_of_place
  false | true  => none
}

fn is_wire_of(id: BoxId, route: Route) -> Bool { (route.from == id) != (route.to == id) }

// Every route from one of these boxes to one of those that suits their kinds.
fn routes_between(sketch: Sketch, these: [BoxId], those: [BoxId]) -> List<Route> {
  modules = these.filter(id => sketch.boxes.get(id)?.kind == :module)
  modules.flat_map(from => those.flat_map(to => {
    kinds = WireKind.all.filter(kind => sketch.boxes.get(to)?.kind == kind.target)
    kinds.map(kind => Route { from, to, kind })
  }))
}

// The boxes whose names contain the text.
fn boxes_like(
  sketch: Sketch,
  typed: Phrase,
  obstacle_to: fn(BoxId) -> Obstacle?,
) -> List<Candidate<BoxId>> {
  sketch.boxes.filter_map((id, box) => {
    name = Phrase.of(box.name)
    if not name.key.contains(typed.key) { return none }
    Candidate { item: id, likeness: likeness(typed, name), name, obstacle: obstacle_to(id) }
  })
}

// The boxes that could join those that are chosen.
pub fn boxes_to_add(sketch: Sketch, chosen: [BoxId], text: Str) -> Found<BoxId> {
  typed = Phrase.of(text)
  ranked(typed, boxes_like(sketch, typed, id => if chosen.has(id) { :there_already } else { none }))
}

// The other boxes of a box's kind. Equals are in order of their names.
pub fn boxes_to_merge_into(sketch: Sketch, id: BoxId, text: Str) -> Found<BoxId> {
  (typed, kind) = (Phrase.of(text), sketch.boxes.get(id)?.kind)
  alike = boxes_like(sketch, typed, other => {
    if other == id or sketch.boxes[other].kind != kind { :out_of_place } else { none }
  })

  // A box of the other kind counts only if the text is its very name, and no box of this kind has
  // that name in any case.
  is_name_of_kind = alike.any(it => it.likeness.is_in_full() and sketch.boxes[it.item].kind == kind)
  candidates = alike.filter(it => {
    sketch.boxes[it.item].kind == kind or (it.likeness == :same and not is_name_of_kind)
  })

  ranked(typed, candidates.sorted_by(it => it.name.key))
}
