// The proofs stop at the values that the views are given. These tests open many sketches, and read
// back what the page shows of each, against the plain model.
import test_tabs { BrowserTab, css, role, wait }
import ./driving { downloaded_plan, figures, listed_under, open_with, show_order, stored }
import ./rules/model
import ./rules/samples
import ./rules/sketch { BoxId, ServiceId, Sketch, Wire, monolith }

with test_tabs

const sketch_count = 24

// The last eight have events, copies and wires that are kept direct.
fn sample(number: Int) -> Sketch {
  if number < 16 { samples.scattered(number) } else { samples.planned(number) }
}

fn name_of(sketch: Sketch, id: ServiceId) -> Text { sketch.services.get(id)?.name else "Monolith" }

fn title_of(sketch: Sketch, wire: Wire) -> Text {
  "{sketch.boxes[wire.route.from].name} {wire.route.kind.verb} {sketch.boxes[wire.route.to].name}"
}

// The words in a row that name a service, in order of their names.
fn services_in(row: Str) -> List<Text> {
  words = row.replace("the monolith", "Monolith").replace(",", "").replace("*", " ").words()
  words
    .map(word => "{word}")
    .filter(word => word == "Monolith" or (word.size == 2 and word[0] == 'S'))
    .sorted()
}

fn figures_for(sketch: Sketch) -> List<Text> {
  (split, in_circles, shared, traffic) = model.figures(sketch, model.homes_in(sketch))
  [traffic, split, shared, in_circles].map(figure => figure.with_commas())
}

fn expect_true_totals(tab: BrowserTab, sketch: Sketch) {
  homes = model.homes_in(sketch)
  crossing = sketch.wires.filter(wire => homes[wire.route.from] != homes[wire.route.to])
  collapsed = sketch.services.filter((_, service) => service.is_collapsed)
  cards = collapsed.map((id, service) => {
    sent = crossing.filter(wire => homes[wire.route.from] == id).sum(wire => Int(wire.rate))
    received = crossing.filter(wire => homes[wire.route.to] == id).sum(wire => Int(wire.rate))
    [service.name, "{received.with_commas()}/min in", "{sent.with_commas()}/min out"].list()
  })

  expect tab.texts(css(".service-card text")) == cards.flatten()

  // No box has a service's id, so one number can stand for either.
  ends = Map.of_pairs(homes.map((id, home) => (id, if collapsed.has(home) { home } else { id })))
  var arrows = Map<(Int, Int), Int>()
  for wire in crossing {
    arrows.get_or_insert((ends[wire.route.from], ends[wire.route.to]), 0) += wire.rate
  }

  expect tab.texts(css(".rate")) == arrows.values().map(rate => rate.with_commas())
  expect tab.count(css(".arrow.cut")) == arrows.size
  expect figures(tab) == figures_for(sketch)
}

test "each card and each cut arrow shows the total of the wires that it stands for" {
  sketch = sample(each(0..sketch_count))
  expect_true_totals(open_with(sketch), sketch)
}

test "the canvas marks just the services in circles, the shared tables and the split operations" {
  sketch = sample(each(0..sketch_count))
  (tab, homes) = (open_with(sketch), model.homes_in(sketch))
  chains = model.chains(sketch, homes)
  circled = sketch.services.filter((a, _) => {
    homes.any((_, b) => a != b and chains.has((a, b)) and chains.has((b, a)))
  })

  marked = tab.texts(css(".region-label:has(.circle), .service-card:has(.circle) .name"))
  expect marked.sorted() == circled.map((_, service) => "{service.name}").sorted()

  shown = sketch.boxes.filter((_, box) => sketch.services.get(box.home)?.is_collapsed != true)
  badges = shown.filter_map((id, box) => {
    count = model.writers(sketch, homes, id).size
    if count > 1 { ["{box.name}", "{count} writers"].list() } else { none }
  })

  split = sketch.operations.filter((_, it) => Set.of(it.members.map(id => homes[id])).size > 1)
  torn = shown.filter((id, _) => split.any((_, it) => it.members.has(id)))
  expect tab.texts(css(".tile:has(.writers) text")) == badges.flatten()
  expect tab.texts(css(".tile:has(.split) .name")) == torn.map((_, box) => "{box.name}")
}

test "the Cuts tab lists just the shared tables and the split operations" {
  sketch = sample(each(0..sketch_count))
  (tab, homes) = (open_with(sketch), model.homes_in(sketch))
  shared = sketch.boxes.filter_map((id, box) => {
    writers = model.writers(sketch, homes, id).map(it => name_of(sketch, it)).sorted()
    if writers.size > 1 { ("{box.name}", writers) } else { none }
  })

  split = sketch.operations.filter_map((_, operation) => {
    services = Set.of(operation.members.map(id => name_of(sketch, homes[id]))).keys().sorted()
    if services.size > 1 { ("{operation.name}", services) } else { none }
  })

  expect findings(tab.texts(css("#shared li"))) == shared.sorted()
  expect findings(tab.texts(css("#operations li:has(.danger)"))) == split.sorted()
  expect tab.count(css("#operations .success")) == sketch.operations.size - split.size

  plan = downloaded_plan(tab)
  expect findings(section(plan, "Tables with several writers")) == shared.sorted()
  expect findings(section(plan, "Split operations")) == split.sorted()
}

// What each row is about, and the services that it names.
fn findings(rows: [Text]) -> List<(Text, List<Text>)> {
  rows.map(row => ("{row.replace(",", "").cut(' ').0}", services_in(row))).sorted()
}

// The items under a heading, without their bullets or numbers, or the lists beneath them.
fn section(plan: Str, title: Str) -> List<Text> {
  rest = plan.cut_text("## {title}\n\n").1 else panic("the plan has no {title}")
  items = rest.cut_text("\n\n").0.lines().filter(line => not line.starts_with(" "))
  items.filter_map(line => line.cut(' ').1.map(item => "{item}"))
}

test "the Order tab and the plan list each circle together, after all that it depends on" {
  sketch = sample(each(0..sketch_count))
  (tab, homes) = (open_with(sketch), model.homes_in(sketch))
  circles = tab.texts(css("#circles li")).map(row => services_in(row))
  show_order(tab)
  steps = tab.texts(css(".steps .tags")).map(row => services_in(row))
  expect circles == steps.filter(step => step.size > 1)
  expect section(downloaded_plan(tab), "Order of extraction")
      .map(row => services_in(row.cut(':').0))
    == steps

  (services, chains) = (Set.of(homes.values()), model.chains(sketch, homes))
  expect steps.flatten().sorted() == services.map(id => name_of(sketch, id)).sorted()
  step_of = Map.of(
    services.keys(),
    id => (id, steps.find_where(it => it.has(name_of(sketch, id))) else panic("it's listed")),
  )
  for a in services {
    for b in services.filter(id => id != a) {
      expect (step_of[a] == step_of[b]) == (chains.has((a, b)) and chains.has((b, a)))
      expect step_of[b] <= step_of[a] or not chains.has((a, b))
      if b == monolith { expect step_of[a] < step_of[b] or chains.has((a, b)) }
    }
  }
}

test "each event and copy that crosses a boundary is listed at the first step that cuts it" {
  sketch = sample(each(16..sketch_count))
  (tab, homes) = (open_with(sketch), model.homes_in(sketch))
  show_order(tab)
  steps = tab.texts(css(".steps .tags")).map(row => services_in(row))
  var work = steps.map(_ => List<Text>())
  for wire in sketch.wires.sorted_by(it => -it.rate) {
    (from, to) = (wire.route.from, wire.route.to)
    if wire.plan != :decoupled or homes[from] == homes[to] { continue }
    leavers = [homes[from], homes[to]].filter(id => id != monolith).map(id => name_of(sketch, id))
    first = steps.find_where(step => leavers.any(name => step.has(name))) else panic("it's listed")
    remedy = if wire.route.kind == :read { "a copy" } else { "an event" }
    work[first].push("{title_of(sketch, wire)}, {wire.rate.with_commas()}/min, as {remedy}")
  }

  plan = downloaded_plan(tab)
  for at, lines in work {
    expect tab.texts(css(".steps > :nth-child({at + 1}) .work li")) == lines
    expect listed_under(plan, at + 1, "To do before this step") == lines
  }
}

test "each circle's suggestion is in the Markdown too, and Apply does just what it says" {
  set_time_limit(120s)
  sketch = sample(each(16..sketch_count))
  tab = open_with(sketch)
  show_order(tab)
  plan = downloaded_plan(tab)
  for at, names in tab.texts(css(".steps .tags")).map(row => services_in(row)) {
    step = ".steps > :nth-child({at + 1})"
    services = (sketch.services.keys() + [monolith]).filter(id => names.has(name_of(sketch, id)))
    (rows, fixed) = (tab.texts(css("{step} .remedies li span")), tab.texts(css("{step} .fixed li")))
    expect listed_under(plan, at + 1, "Suggested") == rows
    expect listed_under(plan, at + 1, "Fixed") == fixed
    expect fixed.map(row => "{row.cut(':').0}")
      == model.knotted_wires(sketch, services).map(wire => title_of(sketch, wire))
    expect rows.is_empty() == model.opens(sketch, services, [])
    if rows.is_empty() { continue }

    promise = tab.texts(css("{step} .remedies small"))[0].replace("/min", "").words()
    tab.click(css("{step} .remedies header button"))
    next = stored(tab)
    changed = sketch.wires.filter(wire => not next.wires.has(wire))
    expect rows.map(row => "{row.cut(',').0}") == changed.map(wire => title_of(sketch, wire))
    expect model.opens(next, services, [])
    expect promise.map(word => "{word}").filter(word => word[0].is_digit()) == figures_for(next)
    tab.click("Undo")
    expect stored(tab) == sketch
    wait(1s)
  }
}

test "a circle's step lists the traffic between its services, with the lightest first" {
  sketch = sample(each(0..sketch_count))
  (tab, homes) = (open_with(sketch), model.homes_in(sketch))
  chains = model.chains(sketch, homes)
  var strands = Map<Text, Int>()
  for wire in sketch.wires {
    (from, to) = (homes[wire.route.from], homes[wire.route.to])
    if wire.plan != :decoupled and from != to and chains.has((to, from)) {
      strands.get_or_insert("{name_of(sketch, from)} → {name_of(sketch, to)}", 0) += wire.rate
    }
  }

  show_order(tab)
  expect tab.texts(css(".strands li")).sorted()
    == strands.map((ends, rate) => "{ends} {rate.with_commas()}/min").sorted()
  for step in 1..=tab.count(css(".steps > li")) {
    rates = tab.texts(css(".steps > :nth-child({step}) .strands span")).map(ends => strands[ends])
    expect rates == rates.sorted()
  }
}

test "every helpful move is offered, and Apply makes it without shifting a pin or splitting anything" {
  set_time_limit(120s)
  sketch = sample(each(0..sketch_count))
  (tab, helpful) = (open_with(sketch), model.helpful_moves(sketch))
  tab.click(role(:tab, "Moves"))
  count = tab.count(css(".move"))
  expect count == Set.of(helpful.map(it => it.boxes)).size
  for row in 1..=count {
    title = tab.texts(css(".move:nth-child({row}) h3"))[0]
    tags = tab.texts(css(".move:nth-child({row}) .service-tag"))
    tab.click(css(".move:nth-child({row}) button"))
    next = stored(tab)
    moved = sketch.boxes.filter((id, box) => next.boxes[id] != box).keys()
    (from, to) = (sketch.boxes[moved[0]].home, next.boxes[moved[0]].home)
    expect boxes_in(sketch, title) == moved and tags == [name_of(sketch, from), name_of(sketch, to)]
    expect helpful.has(model.Outcome {
      boxes: moved,
      to,
      figures: model.figures(next, model.homes_in(next)),
    })

    expect_true_totals(tab, next)
    tab.click("Undo")
    wait(1s)
  }
}

fn boxes_in(sketch: Sketch, title: Str) -> List<BoxId> {
  words = title.replace(",", "").words().map(word => "{word}")
  sketch.boxes.filter((_, box) => words.has(box.name)).keys()
}
