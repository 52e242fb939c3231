part of plan

spec fn is_spared(sketch: Sketch, earlier: [order.Step], wire: Wire) -> Bool {
  every step in earlier { not order.is_cut_by(sketch, step, wire) }
}

spec fn is_first_cut(sketch: Sketch, earlier: [order.Step], step: [ServiceId], wire: Wire) -> Bool {
  order.is_cut_by(sketch, step, wire) and is_spared(sketch, earlier, wire)
}

// The uncut wires that touch a step have the rate that it was chosen by.
proof fn cuts_at_its_rate(
  sketch: Sketch,
  crossing: [Wire],
  earlier: [order.Step],
  step: order.Step,
  leaving: [ServiceId],
) {
  spec unsorted = sketch.wires.filter(it => sketch.home(it.route.from) != sketch.home(it.route.to))

  require is_permutation(crossing, unsorted)
  require every id: ServiceId { leaving.has(id) == (id != monolith and step.has(id)) }

  spec uncut = crossing.filter(it => is_spared(sketch, earlier, it))
  claim uncut.filter(it => touches(sketch, it, leaving)).sum(it => Int(it.rate))
    == order.rate_after(sketch, earlier, step)

  proof order.filter_twice(
    crossing,
    it => is_spared(sketch, earlier, it),
    it => touches(sketch, it, leaving),
    it => is_first_cut(sketch, earlier, step, it),
  )
  proof permutation_filter(crossing, unsorted, it => is_first_cut(sketch, earlier, step, it))
  proof permutation_sum(
    crossing.filter(it => is_first_cut(sketch, earlier, step, it)),
    unsorted.filter(it => is_first_cut(sketch, earlier, step, it)),
    it => Int(it.rate),
  )
  proof order.filter_twice(
    sketch.wires,
    it => sketch.home(it.route.from) != sketch.home(it.route.to),
    it => is_first_cut(sketch, earlier, step, it),
    it => is_first_cut(sketch, earlier, step, it),
  )
}

// Those that don't touch it stay uncut.
proof fn leaves_the_rest(
  sketch: Sketch,
  crossing: [Wire],
  before: [order.Step],
  after: [order.Step],
  leaving: [ServiceId],
) {
  require after.size == before.size + 1, identical(after[..before.size], before)
  require every it in crossing { sketch.home(it.route.from) != sketch.home(it.route.to) }
  require every id: ServiceId {
    leaving.has(id) == (id != monolith and after[before.size].has(id))
  }

  claim identical(
    crossing
      .filter(it => is_spared(sketch, before, it))
      .filter(it => not touches(sketch, it, leaving)),
    crossing.filter(it => is_spared(sketch, after, it)),
  )

  proof order.filter_twice(
    crossing,
    it => is_spared(sketch, before, it),
    it => not touches(sketch, it, leaving),
    it => is_spared(sketch, after, it),
  )
}
