part of reach

proof fn reaches_back(
  these: List<Dependency>,
  those: List<Dependency>,
  ahead: List<ServiceId>,
  from: ServiceId,
  to: ServiceId,
) {
  require are_opposite(these, those), ahead.has(from), needs_no_other(these, ahead)
  claim if reaches(these, from, to) { reaches(those, to, from) }

  prove every group: List<ServiceId> {
    if group.has(to) and needs_no_other(those, group) and not group.has(from) {
      not reaches(these, from, to)
    }
  } by {
    stays_within(these, ahead.filter(id => not group.has(id)))
  }
}

pub proof fn depends_on_another(edges: [Dependency], id: ServiceId) {
  require is_in_circle(edges, id)
  claim any edge in edges { edge.from == id }

  if every edge in edges { edge.from != id } { stays_within(edges, [id]) }
}

proof fn stays_within(edges: [Dependency], group: List<ServiceId>) {
  require needs_no_other(edges, group)
  claim every from in group {
    every to: ServiceId {
      if reaches(edges, from, to) { group.has(to) }
    }
  }
}

pub proof fn stays_in_circle(these: [Dependency], those: [Dependency], id: ServiceId) {
  require are_among(these, those), is_in_circle(these, id)
  claim is_in_circle(those, id)
}

pub proof fn reaches_with_more(
  these: [Dependency],
  those: [Dependency],
  from: ServiceId,
  to: ServiceId,
) {
  require are_among(these, those), reaches(these, from, to)
  claim reaches(those, from, to)
}
