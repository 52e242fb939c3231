import ../rules/changes { Problems }
import ../rules/model { Homes }
import ../rules/moves { Move }
import ../rules/samples { add, circle, wire }
import ../rules/sketch { ServiceId }

fn effects(sketch: Sketch, move: Move) -> List<Effect> {
  of(sketch, Changes.of_move(sketch, Problems.of(sketch), move))
}

test "a move that costs traffic says so" {
  var sketch = Sketch()
  ids = ["Cart", "Tax", "Ledger"].map(name => add(edit sketch, name))
  books = circle(edit sketch, "Books", ids[2..])
  wire(edit sketch, ids[0], :call, ids[1], 1500)
  for name in ["Post", "Refund"] { _ = sketch.add_operation(name, ids[1..]) }
  expect effects(sketch, Move { boxes: [ids[1]], to: books }) == [
    Effect { text: "Makes 2 operations whole", is_gain: true },
    Effect { text: "1,500/min more over the network", is_gain: false },
  ]
}

// For each service, those that it's in a circle with, or else just itself.
fn circles_by_service(sketch: Sketch, homes: Homes) -> Map<ServiceId, List<ServiceId>> {
  (services, chains) = (sketch.services.keys() + [monolith], model.chains(sketch, homes))
  Map.of(services, a => {
    (a, services.filter(b => a == b or (chains.has((a, b)) and chains.has((b, a)))))
  })
}

fn expect_the_whole_truth(sketch: Sketch, move: Move) {
  before = model.homes_in(sketch)
  var after = copy before
  for id in move.boxes { after[id] = move.to }
  (was, now) = (circles_by_service(sketch, before), circles_by_service(sketch, after))
  writers = Map.of(sketch.boxes.keys(), id => {
    (id, (model.writers(sketch, before, id).size, model.writers(sketch, after, id).size))
  })

  freed = was.count((id, circle) => circle.size > 1 and now[id].size == 1)
  unshared = writers.count((_, counts) => counts.0 > 1 and counts.1 == 1)
  said = effects(sketch, move)
  for (opening, count) in [("Frees", freed), ("Leaves", unshared)] {
    lines = said.filter(it => it.text.starts_with(opening))
    expect lines.size == min(count, 1)
      and lines.all(it => it.text.starts_with("{opening} {count} "))
  }

  var harms = Set<Text>()
  for id, circle in now {
    if circle.any(other => not was[id].has(other)) {
      harms.add("Puts {words.service_names(sketch, circle)} in one circle")
    }
  }

  worse = writers.filter((_, counts) => counts.1 > counts.0).keys()
  if not worse.is_empty() {
    harms.add("Adds a writer to {words.box_names(sketch, worse)}")
  }

  warnings = said.filter(it => not it.is_gain and not it.text.ends_with("over the network"))
  expect warnings.map(it => it.text).sorted() == harms.keys().sorted()
}

// Few suggestions make anything worse, so this tries every box in every service.
test "a move is said to mend just what it mends, and warns of all that it makes worse" (seed: u16) {
  sketch = if each(false, true) { samples.planned(seed) } else { samples.scattered(seed) }
  for id, _ in sketch.boxes {
    for to in sketch.services.keys() + [monolith] {
      if not sketch.is_pinned(id) { expect_the_whole_truth(sketch, Move { boxes: [id], to }) }
    }
  }
}
