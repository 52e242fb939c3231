// Lines up groups of services so that few wires run backward. Without those, there's no circle.

// What it takes to cut some wires. Fixed ones count the most, then the others, and then the
// traffic.
pub data Cost { fixed: Int = 0, wires: Int = 0, traffic: Int = 0 }

pub fn Cost.plus(self, other: Cost) -> Cost {
  Cost {
    fixed: @fixed + other.fixed,
    wires: @wires + other.wires,
    traffic: @traffic + other.traffic,
  }
}

pub fn Cost.rank(self) -> (Int, Int, Int) { (@fixed, @wires, @traffic) }

// The groups are numbered from 0, and `costs[from][to]` is for the wires from one to another.
pub type Costs = List<List<Cost>>

data Line { groups: List<Int>, backward: Cost }

// The line whose backward wires cost the least. It finds the best for every set of groups, from
// those for the sets that have one fewer, so each group more doubles its time.
pub fn best(costs: Costs) -> List<Int> {
  var lines: List<Line> = [Line { groups: [], backward: Cost {} }]
  for bits in 1..1 << costs.size {
    groups = List.filled_by(costs.size, group => group).filter(group => (bits >> group) & 1 == 1)
    endings = groups.map(last => {
      start = lines[bits - (1 << last)]
      var backward = start.backward
      for earlier in start.groups { backward = backward.plus(costs[last][earlier]) }
      Line { groups: copy start.groups + [last], backward }
    })

    lines.push(endings.min_by(line => line.backward.rank()) else panic("the set has a group"))
  }

  lines[lines.size - 1].groups
}

// A good line, for groups that are too many to search. Next comes a group that no wire from the
// rest leads to, or else the one that sends them the most wires for those that it gets.
pub fn quick(costs: Costs) -> List<Int> {
  var rest = List.filled_by(costs.size, group => group), line = List<Int>()
  var sent = rest.map(from => rest.sum(to => costs[from][to].wires))
  var received = rest.map(to => rest.sum(from => costs[from][to].wires))
  while copy rest.min_by(it => (received[it] > 0, received[it] - sent[it])) is some(next) {
    line.push(next)
    rest.retain(group => group != next)
    for group in rest {
      sent[group] -= costs[group][next].wires
      received[group] -= costs[next][group].wires
    }
  }

  line
}
