import ./samples { Pick, Recipe, add, circle, plan_wire, two_mailers, wire }
import ./sketch { Box, Sketch, WireKind, max_rate }

const mailer_into_mail = Merge { gone: 3, kept: 2 }
const web_calls_mail = Route { from: 1, to: 2, kind: :call }

test "calls between the two are dropped both ways, and a call back stays a wire of its own" {
  var sketch = two_mailers()
  wire(edit sketch, 2, :call, 3, max_rate)
  wire(edit sketch, 3, :call, 2, max_rate)
  wire(edit sketch, 3, :call, 1, 0)
  sketch.merge(mailer_into_mail)
  expect sketch.wires.map(it => (it.route.from, it.route.to, it.rate)) == [(1, 2, 15), (2, 1, 0)]
}

test "an added rate may reach the limit, but not pass it" {
  var sketch = two_mailers(max_rate - 1, 1)
  sketch.merge(mailer_into_mail)
  expect sketch.wires == [Wire { route: web_calls_mail, rate: max_rate }]

  sketch = two_mailers(max_rate, 1)
  expect sketch.merge(mailer_into_mail) fails Refusal.rate_too_high(web_calls_mail)
  expect sketch == two_mailers(max_rate, 1)
}

test "a pinned box can't be merged out of the monolith, but can take a box from a service" {
  var sketch = two_mailers()
  _ = circle(edit sketch, "Comms", [2])
  sketch.pin(3, true)
  expect sketch.merge(mailer_into_mail) fails Refusal.pinned
  sketch.merge(Merge { gone: 2, kept: 3 })
  expect sketch.is_pinned(3) and sketch.services.is_empty()
}

test "a box can't be merged with itself, a table or a box that has gone" {
  var sketch = two_mailers()
  other = each(3, add(edit sketch, "mail", kind: :table), 99)
  expect sketch.merge(Merge { gone: 3, kept: other }) fails Refusal.not_a_pair
  expect sketch.merge(Merge { gone: other, kept: 3 }) fails Refusal.not_a_pair
}

test "the box that stays takes the other's place in an operation, even if it's then alone" {
  var sketch = two_mailers()
  _ = (sketch.add_operation("Send", [3, 1]), sketch.add_operation("Retry", [2, 3]))
  sketch.merge(mailer_into_mail)
  expect sketch.operations.values().map(it => it.members.keys()) == [[2, 1].list(), [2].list()]
}

test "an event becomes direct if a merge ties its ends, whichever box it belonged to" {
  var sketch = two_mailers()
  (tied, event) = each((2, "Web calls Mailer"), (3, "Web calls Mail"))
  sketch.remove_wire(Route { from: 1, to: tied, kind: :call })
  _ = sketch.add_operation("Send", [1, tied])
  plan_wire(edit sketch, event, :decoupled)
  expect sketch.wires.map(it => it.plan) == [:decoupled]

  sketch.merge(mailer_into_mail)
  expect sketch.wires.map(it => (it.route, it.plan)) == [(web_calls_mail, :direct)]
}

// The wires that a merge should leave, worked out for every pair of the boxes that stay.
fn model_wires(sketch: Sketch, gone: BoxId, kept: BoxId) -> List<Wire> {
  var stands_for = Map.of(sketch.boxes.keys().filter(id => id != gone), id => (id, [id].list()))
  stands_for[kept].push(gone)

  var wires = List<Wire>()
  for from, starts in stands_for {
    for to, ends in stands_for {
      between = sketch.wires.filter(it => starts.has(it.route.from) and ends.has(it.route.to))
      for kind in WireKind.all {
        parts = between.filter(it => it.route.kind == kind)
        if from == to or parts.is_empty() { continue }
        var plan = parts[0].plan
        if parts.any(it => it.plan != plan) {
          plan = if parts.any(it => it.plan == :keep_direct) { :keep_direct } else { :direct }
        }

        is_tied = sketch.operations.any((_, it) => {
          starts.any(id => it.members.has(id)) and ends.any(id => it.members.has(id))
        })

        if is_tied and plan == :decoupled { plan = :direct }
        wires.push(Wire { route: Route { from, to, kind }, rate: parts.sum(it => it.rate), plan })
      }
    }
  }

  wires
}

fn compare_with_model(before: Sketch, gone: BoxId, kept: BoxId) {
  (going, staying) = (before.boxes[gone], before.boxes[kept])
  if gone == kept or going.kind != staying.kind { return }

  var after = copy before
  if going.is_pinned and going.home != staying.home {
    expect after.merge(Merge { gone, kept }) fails Refusal.pinned
    expect after == before
    return
  }

  after.merge(Merge { gone, kept })
  wires = model_wires(before, gone, kept)
  expect after.wires.size == wires.size and wires.all(it => after.wires.has(it))

  var boxes = before.boxes.filter((id, _) => id != gone)
  boxes[kept] = Box { ..staying, is_pinned: going.is_pinned or staying.is_pinned }
  expect after.boxes == boxes
  expect after.services == before.services.filter((id, _) => before.members(id) != [gone])
  expect after.operations.keys() == before.operations.keys()
  for id, operation in before.operations {
    var expected = copy operation
    if expected.members.swap_remove(gone) { expected.members.add(kept) }
    expect after.operations[id] == expected
  }
}

test "a merge matches a slow model" (recipe: Recipe, gone: Pick) {
  sketch = recipe.build()
  for kept in sketch.boxes.keys() { compare_with_model(sketch, gone + 1, kept) }
}

test "every merge in a sketch with many wires and plans matches the model" {
  sketch = samples.planned(each(0..12))
  for gone in sketch.boxes.keys() {
    for kept in sketch.boxes.keys() { compare_with_model(sketch, gone, kept) }
  }
}
